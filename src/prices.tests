// The rules that must hold of a load's own price for being late.
import ./depot { Depot }
import ./depot_file { DepotFile, Penalties }
import ./plain
import ./planner
import ./report
import ./samples
import ./traffic { Traffic }
import ./trial { Rated, Trial }

fn rate_all(file: DepotFile, trial: Trial) -> List<Rated> {
  depot = Depot(file)
  trial.run(depot, planner.candidates(depot))
}

// The nights are told by the plain version, so this doesn't rely on which tally is whose.
test "a price is charged for the nights that its load is late, and for nothing else" (seed: u64) {
  file = samples.any_file_with_windows(seed, unit: 5, most_loads: 2)
  depot = Depot(file)
  trial = Trial { seed, nights: 4, cores: 2 }
  nights = List.filled_by(trial.nights, i => Traffic(depot, seed).night(i + 1))
  free = rate_all(samples.with_prices(file, _ => 0), trial)
  for load in depot.loads {
    priced = samples.with_prices(file, name => if name == load.name { 4000 } else { 0 })
    for i, rated in rate_all(priced, trial) {
      late_nights = nights.count(night => plain.play(depot, night, rated.trip).any(story => {
        depot.load_id(story.departure) == load.id and story.outcome.load_arrives > load.due
      }))

      expect rated.points == free[i].points + 1000 * late_nights
    }
  }
}

// What `plan` prints, and `compare` for each pair.
fn reports(file: DepotFile, trial: Trial) -> Text {
  depot = Depot(file)
  plan = planner.best_plan(depot, trial)
  usual = planner.best_plan(depot.leaving_at(depot.usual_times()), trial)
  var text = report.plan(depot, trial, plan, planner.candidate_count(depot))
  text += report.totals(plan, usual)
  for outbound in 0..depot.outbound_count {
    for inbound in depot.outbound_count..depot.loads.size {
      text += report.comparison(depot, trial, planner.compare(depot, trial, outbound, inbound))
    }
  }

  text
}

test "the same price for every load is as good as that price for the depot" (seed: u64) {
  file = samples.any_file_with_windows(seed, unit: 5)
  price = [0, 7, 10_000, 1_000_000][Int(seed % 4)]
  for_depot = DepotFile {
    ..samples.with_prices(file, _ => none),
    penalties: Penalties { ..file.penalties, load_late: price },
  }

  trial = Trial { seed, nights: 5, cores: 2 }
  expect reports(samples.with_prices(file, _ => price), trial) == reports(for_depot, trial)
}

test "no price changes a trip's times or chances" (seed: u64, is_plain: Bool) {
  file = samples.any_file_with_windows(seed, unit: 5)
  trial = Trial { seed, nights: 5, cores: 2, is_plain }
  expect rate_all(file, trial).map(rated => rated.tallies)
    == rate_all(samples.with_prices(file, _ => none), trial).map(rated => rated.tallies)
}
