// A dispatcher who tries every time by hand, by writing it into a file that has no windows. This is
// written from the rules for windows and prices, and doesn't use the code that applies them.
import ./clock { Time }
import ./depot { Depot }
import ./depot_file { DepotFile, LoadEntry }
import ./planner
import ./samples
import ./tally { Tallies, Tally }
import ./trial { Rated, Trial }
import ./trip { Relay, Trip }

// A trip as a dispatcher would write it down. The loads are positions in the file.
data Attempt { loads: List<Size>, yard: Size?, times: List<Int>, tallies: Tallies, points: Int }

fn choices(entry: LoadEntry, step: Int) -> List<Int> {
  (first, last) = entry.window else (entry.leaves, entry.leaves)
  List
    .filled_by(49, i => entry.leaves.minute + (i - 24) * step)
    .filter(minute => first.minute <= minute <= last.minute)
}

fn minutes_moved(file: DepotFile, loads: [Size], times: [Int]) -> List<Int> {
  entries = file.outbound + file.inbound
  List.filled_by(loads.size, i => (times[i] - entries[loads[i]].leaves.minute).abs())
}

// Writes a file with just those loads at those times, and plays their trip.
fn attempt(file: DepotFile, trial: Trial, loads: [Size], yard: Size?, times: [Int]) -> Attempt {
  entries = file.outbound + file.inbound
  written = List.filled_by(loads.size, i => {
    LoadEntry { ..entries[loads[i]], leaves: Time { minute: times[i] }, window: none }
  })

  rewritten = Depot(DepotFile { ..file, outbound: copy written[..1], inbound: copy written[1..] })
  chosen: Trip = if yard is some(id) {
    :relay(Relay { outbound: 0, inbound: 1, yard: id })
  } else {
    :alone(0)
  }

  tallies = Trial { ..trial, is_plain: true }.run(rewritten, [chosen])[0].tallies
  sum = List.filled_by(loads.size, i => points_of(file, written[i], tallies[i])).sum()
  charge =
    minutes_moved(file, loads, times).sum(minutes => (minutes * file.penalties.moved + 59) / 60)
  Attempt { loads, yard, times, tallies, points: (sum + trial.nights / 2) / trial.nights + charge }
}

// For a load and its driver, over all the nights.
fn points_of(file: DepotFile, entry: LoadEntry, tally: Tally) -> Int {
  price = match entry.load_late {
    some(some(own)) => own
    else => file.penalties.load_late
  }

  tally.driver_minutes
    + tally.stranded * file.penalties.stranded
    + tally.home_late * file.penalties.home_late
    + tally.load_late * price
}

fn best_first(file: DepotFile, attempts: [Attempt]) -> List<Attempt> {
  attempts.sorted_by(each => {
    (each.points, minutes_moved(file, each.loads, each.times).sum(), each.yard else 0, each.times)
  })
}

fn best_alone(file: DepotFile, trial: Trial, load: Size) -> Attempt {
  times = choices((file.outbound + file.inbound)[load], file.window_step)
  best_first(file, times.map(time => attempt(file, trial, [load], none, [time])))[0]
}

// The best times at each yard, best first.
fn best_relays(file: DepotFile, trial: Trial, outbound: Size, inbound: Size) -> List<Attempt> {
  entries = file.outbound + file.inbound
  var best = List<Attempt>()
  for id, yard in file.yards {
    if yard.place == entries[outbound].to or yard.place == entries[inbound].to { continue }
    var all = List<Attempt>()
    for one in choices(entries[outbound], file.window_step) {
      for other in choices(entries[inbound], file.window_step) {
        all.push(attempt(file, trial, [outbound, inbound], id, [one, other]))
      }
    }

    best.push(best_first(file, all)[0])
  }

  best_first(file, best)
}

fn points_and_minutes(file: DepotFile, plan: [Attempt]) -> (Int, Int) {
  minutes = plan.sum(each => minutes_moved(file, each.loads, each.times).sum())
  (plan.sum(each => each.points), minutes)
}

// The fewest points that move all the loads in `left`, and then the fewest minutes moved, by trying
// every way.
fn fewest(file: DepotFile, attempts: [Attempt], left: [Size]) -> (Int, Int) {
  first = left.first() else return (0, 0)
  attempts
      .filter(each => each.loads.has(first) and each.loads.all(load => left.has(load)))
      .map(each => {
        own = points_and_minutes(file, [each])
        rest = fewest(file, attempts, left.filter(load => not each.loads.has(load)))
        (own.0 + rest.0, own.1 + rest.1)
      })
      .min()
    else panic("a load can always go alone")
}

fn written_down(depot: Depot, rated: Rated) -> Attempt {
  Attempt {
    loads: rated.trip.loads(depot),
    yard: if rated.trip is :relay(relay) { relay.yard } else { none },
    times: rated.trip.departures().map(id => Int(depot.departures[id].leaves)),
    tallies: rated.tallies,
    points: rated.points,
  }
}

fn plan_of(depot: Depot, trial: Trial) -> List<Attempt> {
  planner.best_plan(depot, trial).map(rated => written_down(depot, rated))
}

test "plan and compare find what trying every time by hand does, ties included" (seed: u64) {
  file = samples.any_file_with_windows(seed, unit: samples.any_unit(seed))
  depot = Depot(file)
  trial = Trial { seed, nights: 3, cores: 2 }
  loads = List.filled_by(depot.loads.size, load => Size(load))
  alone = loads.map(load => best_alone(file, trial, load))
  var best = copy alone
  for outbound in 0..file.outbound.size {
    for inbound in file.outbound.size..loads.size {
      relays = best_relays(file, trial, outbound, inbound)
      expect planner.compare(depot, trial, outbound, inbound)
          .map(rated => written_down(depot, rated))
        == relays + [alone[outbound], alone[inbound]]
      if relays.first() is some(relay)
          and relay.points < alone[outbound].points + alone[inbound].points {
        best.push(relay)
      }
    }
  }

  plan = plan_of(depot, trial)
  expect plan.all(each => best.has(each))
  expect plan.flat_map(each => each.loads).sorted() == loads
  expect points_and_minutes(file, plan) == fewest(file, best, loads)
}

test "the plan at the usual times is that of the file without its windows" (seed: u64) {
  var file = samples.any_file_with_windows(seed, unit: 5, most_loads: 5)
  depot = Depot(file)
  for edit entry in file.outbound { entry.window = none }
  for edit entry in file.inbound { entry.window = none }
  trial = Trial { seed, nights: 5, cores: 2 }
  expect plan_of(depot.leaving_at(depot.usual_times()), trial) == plan_of(Depot(file), trial)
}

test "widening a window never makes the total worse" (seed: u64) {
  var file = samples.any_file_with_windows(seed, unit: 5, most_loads: 5)
  trial = Trial { seed, nights: 5, cores: 2 }
  var total = plan_of(Depot(file), trial).sum(each => each.points)
  for i in 0..file.outbound.size {
    entry = file.outbound[i]
    (first, last) = entry.window else (entry.leaves, entry.leaves)
    file.outbound[i].window = (
      Time { minute: max(first.minute - 7, 0) },
      Time { minute: min(last.minute + 7, min(entry.due.minute, entry.home_by.minute) - 1) },
    )
    wider = plan_of(Depot(file), trial).sum(each => each.points)
    expect wider <= total
    total = wider
  }
}
