import random
import ./depot_file { DepotFile, Penalties }
import ./planner
import ./samples

// Returns how many trips were played out.
fn expect_same_plan(depot: Depot, trial: Trial) -> Size {
  all = trial.run(depot, planner.candidates(depot))
  some_of_them = shortlist(depot, trial, tier_step: 4)
  expect all.filter(rated => some_of_them.has(rated)) == some_of_them
  expect planner.choose(depot, some_of_them) == planner.choose(depot, all)
  some_of_them.size
}

// Each of the two tests below gets its own share of generated inputs, so they aren't one test.
fn expect_same_plan_on_few_nights(depot: Depot, seed: u64, nights: u8) {
  _ = expect_same_plan(depot, Trial { seed, nights: 1 + nights % 20, cores: 2 })
}

test "an awkward depot gets the plan that playing every trip gives" (seed: u64, nights: u8) {
  depot = samples.any_depot(seed, unit: samples.any_unit(seed), most_loads: 7)
  expect_same_plan_on_few_nights(depot, seed, nights)
}

test "a depot with windows gets the plan that playing every trip gives" (seed: u64, nights: u8) {
  file = samples.any_file_with_windows(seed, unit: samples.any_unit(seed), most_loads: 4)
  expect_same_plan_on_few_nights(Depot(file), seed, nights)
}

// The usual ones, none at all, and some that are far apart.
const some_penalties = [
  Penalties {},
  Penalties { stranded: 0, home_late: 0, load_late: 0 },
  Penalties { stranded: 5, home_late: 1_000_000, load_late: 1_000_000 },
]

test "a busy depot gets the plan that playing every trip gives, whatever its prices" (
  seed: u64,
  outbound: u8,
  inbound: u8,
) {
  var rng = random.new(~seed)
  usual = samples.busy_file(seed, outbound % 14, inbound % 14)
  file = each(
    DepotFile { ..usual, penalties: some_penalties[Int(seed % 3)] },
    samples.with_prices(usual, _ => samples.any_price(edit rng)),
    samples.busy_file_with_windows(
      seed,
      outbound % 7,
      inbound % 7,
      moved: each(0, 30, 1_000_000),
      most_steps: 1,
    ),
  )
  _ = expect_same_plan(Depot(file), Trial { seed, nights: 24, cores: 2 })
}

// Fewer than one trip in `one_in` is played out.
fn expect_few_played(file: DepotFile, one_in: Size) {
  depot = Depot(file)
  played = expect_same_plan(depot, Trial { seed: 1, nights: 64, cores: 2 })
  expect one_in * played < planner.candidate_count(depot)
}

test "few of a large depot's relays are played out" {
  expect_few_played(samples.busy_file(1, 30, 30), one_in: 5)
}

test "few of the times in a depot with windows are played out" {
  expect_few_played(samples.busy_file_with_windows(1, 8, 8, moved: 30, most_steps: 4), one_in: 10)
}

test "few relays are played out on a long haul, where most drivers rest away from home" {
  expect_few_played(samples.corridor(1, minutes: 44, loads_each_way: 30), one_in: 3)
}

// How many relays that have no dear load are opened in a whole search.
fn cheap_relays_opened(file: DepotFile) -> Size {
  depot = Depot(file)
  var search = Search(depot, Trial { seed: 1, nights: 256, cores: 2 }, tier_step: 64)
  search.run()
  search.opened.count(each => {
    [each.slot.outbound, each.slot.inbound].all(id => depot.departures[id].load.late_price == 1000)
  })
}

test "a few dear loads don't get more of the other loads' relays opened" {
  file = samples.busy_file(1, 40, 40)
  dear = samples.with_prices(file, name => if name.ends_with("0") { 1_000_000 } else { none })
  expect cheap_relays_opened(dear) <= cheap_relays_opened(file)
}

// Comparing plans isn't enough, since a floor that's too high mostly drops a relay that would lose.
fn expect_floors_at_every_step(depot: Depot, trial: Trial) {
  var search = Search(depot, trial, tier_step: 4)
  no_ceilings = search.lowest_rough.map(_ => Int.max_value())
  search.open(search.unopened_under(no_ceilings).sorted_by(slot => (slot.outbound, slot.inbound)))
  rated = trial.run(depot, planner.candidates(depot))
  relays = rated[depot.departures.size..]
  expect search.opened.map(each => Trip.relay(each.slot.relay())) == relays.map(each => each.trip)
  for tier in 0..search.tiers.size {
    for i, each in search.opened { expect max(each.rough, each.least) <= relays[i].points }
    _ = search.play(tier, no_ceilings)
  }

  expect search.alone + search.played_out() == rated
}

test "a relay's floor is under its points before each tier" (seed: u64, nights: u8) {
  depot = samples.any_depot(seed, unit: samples.any_unit(seed))
  expect_floors_at_every_step(depot, Trial { seed, nights: 1 + nights % 80, cores: 2 })
}

test "the floor of a relay whose drivers are moved is under its points before each tier" (
  seed: u64,
  nights: u8,
) {
  depot = Depot(samples.any_file_with_windows(seed, unit: samples.any_unit(seed), most_loads: 2))
  expect_floors_at_every_step(depot, Trial { seed, nights: 1 + nights % 40, cores: 2 })
}
