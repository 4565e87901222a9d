import random
import ./clock { Time }
import ./depot_file { DepotFile, LoadEntry, Penalties }
import ./planner
import ./samples

const example: [u8] = embed "../examples/tomei.json"

// Returns how many trips were played out.
fn expect_same_plan(depot: Depot, trial: Trial) -> Size {
  all = trial.run(depot, planner.candidates(depot))
  some_of_them = shortlist(depot, trial, tier_step: 4)
  expect all.filter(rated => some_of_them.has(rated)) == some_of_them
  expect planner.choose(depot, some_of_them) == planner.choose(depot, all)
  some_of_them.size
}

// The example's roads and jams, with other loads. They leave on the hour, so some are twins and
// tie.
fn busy_depot(seed: u64, outbound: Size, inbound: Size, penalties: Penalties) -> Depot {
  Depot(busy_file(seed, outbound, inbound, penalties))
}

fn busy_file(seed: u64, outbound: Size, inbound: Size, penalties: Penalties) -> DepotFile {
  file = depot_file.parse(example)
  var rng = random.new(seed)
  DepotFile {
    ..file,
    outbound: List.filled_by(outbound, i => load_like(file.outbound, "out{i}", edit rng)),
    inbound: List.filled_by(inbound, i => load_like(file.inbound, "in{i}", edit rng)),
    penalties,
  }
}

// Each load has up to `most_steps` choices on either side of its usual time.
fn busy_depot_with_windows(
  seed: u64,
  outbound: Size,
  inbound: Size,
  moved: Int,
  most_steps: Size,
) -> Depot {
  file = busy_file(seed, outbound, inbound, Penalties { moved })
  var rng = random.new(~seed)
  Depot(DepotFile {
    ..file,
    outbound: file.outbound.map(entry => with_window(entry, most_steps, edit rng)),
    inbound: file.inbound.map(entry => with_window(entry, most_steps, edit rng)),
    window_step: 30,
  })
}

fn with_window(entry: LoadEntry, most_steps: Size, edit rng: random.Rng) -> LoadEntry {
  first = Time { minute: entry.leaves.minute - 30 * rng.between(0, most_steps) }
  last = Time { minute: entry.leaves.minute + 30 * rng.between(0, most_steps) }
  LoadEntry { ..entry, window: (first, last) }
}

fn load_like(models: [LoadEntry], name: Str, edit rng: random.Rng) -> LoadEntry {
  model = models[rng.below(models.size)]
  leaves = Time { minute: model.leaves.minute + 60 * rng.between(-1, 1) }
  LoadEntry { ..model, load: name, driver: name, to: models[rng.below(models.size)].to, leaves }
}

test "awkward depots get the plan that playing every trip gives" (seed: u64, nights: u8) {
  depot = samples.any_depot(seed, unit: samples.any_unit(seed), most_loads: 7)
  _ = expect_same_plan(depot, Trial { seed, nights: 1 + nights % 20, cores: 2 })
}

test "busy depots do too, whatever the penalties" (seed: u64, outbound: u8, inbound: u8) {
  penalties = [
    Penalties {},
    Penalties { stranded: 0, home_late: 0, load_late: 0 },
    Penalties { stranded: 5, home_late: 1_000_000, load_late: 1_000_000 },
  ][Int(seed % 3)]
  depot = busy_depot(seed, outbound % 14, inbound % 14, penalties)
  _ = expect_same_plan(depot, Trial { seed, nights: 24, cores: 2 })
}

test "and whatever each load's price for being late" (seed: u64, outbound: u8, inbound: u8) {
  var rng = random.new(~seed)
  file = busy_file(seed, outbound % 14, inbound % 14, Penalties {})
  depot = Depot(samples.with_prices(file, _ => samples.any_price(edit rng)))
  _ = expect_same_plan(depot, Trial { seed, nights: 24, cores: 2 })
}

test "awkward depots with windows do too" (seed: u64, nights: u8) {
  depot = Depot(samples.any_file_with_windows(seed, unit: samples.any_unit(seed), most_loads: 4))
  _ = expect_same_plan(depot, Trial { seed, nights: 1 + nights % 20, cores: 2 })
}

test "and busy ones with windows, whatever moving costs" (seed: u64, outbound: u8, inbound: u8) {
  moved = [0, 30, 1_000_000][Int(seed % 3)]
  depot = busy_depot_with_windows(seed, outbound % 7, inbound % 7, moved, most_steps: 1)
  _ = expect_same_plan(depot, Trial { seed, nights: 24, cores: 2 })
}

test "few of the times in a depot with windows are played out" {
  depot = busy_depot_with_windows(1, 8, 8, moved: 30, most_steps: 4)
  played = expect_same_plan(depot, Trial { seed: 1, nights: 64, cores: 2 })
  expect 10 * played < planner.candidate_count(depot)
}

test "few of a large depot's relays are played out" {
  depot = busy_depot(1, 30, 30, Penalties {})
  played = expect_same_plan(depot, Trial { seed: 1, nights: 64, cores: 2 })
  expect 5 * played < planner.candidate_count(depot)
}

test "and few of a long-haul depot's, where most drivers rest away from home" {
  depot = Depot(samples.corridor(1, minutes: 44, loads_each_way: 30))
  played = expect_same_plan(depot, Trial { seed: 1, nights: 64, cores: 2 })
  expect 3 * played < planner.candidate_count(depot)
}

// How many relays that have no dear load are opened in a whole search.
fn cheap_relays_opened(file: DepotFile) -> Size {
  depot = Depot(file)
  var search = Search(depot, Trial { seed: 1, nights: 256, cores: 2 }, tier_step: 64)
  search.run()
  search.opened.count(each => {
    [each.slot.outbound, each.slot.inbound].all(id => depot.departures[id].load.late_price == 1000)
  })
}

test "a few dear loads don't get more of the other loads' relays opened" {
  file = busy_file(1, 40, 40, Penalties {})
  dear = samples.with_prices(file, name => if name.ends_with("0") { 1_000_000 } else { none })
  expect cheap_relays_opened(dear) <= cheap_relays_opened(file)
}

// Comparing plans isn't enough, since a floor that's too high mostly drops a relay that would lose.
fn expect_floors_at_every_step(depot: Depot, trial: Trial) {
  var search = Search(depot, trial, tier_step: 4)
  no_ceilings = search.lowest_rough.map(_ => Int.max_value())
  search.open(search.unopened_under(no_ceilings).sorted_by(slot => (slot.outbound, slot.inbound)))
  rated = trial.run(depot, planner.candidates(depot))
  relays = rated[depot.departures.size..]
  expect search.opened.map(each => Trip.relay(each.slot.relay())) == relays.map(each => each.trip)
  for tier in 0..search.tiers.size {
    for i, each in search.opened { expect max(each.rough, each.least) <= relays[i].points }
    _ = search.play(tier, no_ceilings)
  }

  expect search.alone + search.played_out() == rated
}

test "a relay's floor is under its points before each tier" (seed: u64, nights: u8) {
  depot = samples.any_depot(seed, unit: samples.any_unit(seed))
  expect_floors_at_every_step(depot, Trial { seed, nights: 1 + nights % 80, cores: 2 })
}

test "so is that of a relay whose drivers are moved" (seed: u64, nights: u8) {
  depot = Depot(samples.any_file_with_windows(seed, unit: samples.any_unit(seed), most_loads: 2))
  expect_floors_at_every_step(depot, Trial { seed, nights: 1 + nights % 40, cores: 2 })
}
