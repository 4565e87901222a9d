// Depots for other modules' tests. They come in three kinds:
//  - The awkward ones, such as `any_depot`, are small, with tight limits and frequent jams.
//  - The busy ones put many loads on the example's roads.
//  - A corridor is one long road with no jams, for hauls of any length.
import random { Rng }
import ./clock { Time }
import ./depot { Depot }
import ./depot_file {
  DepotFile, JamEntry, Limits, LoadEntry, Penalties, Penalty, Percent, RoadEntry, YardEntry,
}
import ./trip { Relay, Trip }

// Every time in these depots is a few units, and at most 20. Each size of unit finds other faults:
//  - At 1 minute, limits are often met to the minute, and many trips tie.
//  - At 5, a night's draws fall between the round numbers, so limits are just missed or just passed.
//  - At 300, times reach the largest that a file allows, and trips outlast the 16-bit lanes.
pub fn any_unit(seed: u64) -> Int { [1, 5, 300][Int(seed % 3)] }

pub fn any_depot(seed: u64, unit: Int, most_loads: Size = 3) -> Depot {
  Depot(any_file(seed, unit, most_loads))
}

// Most loads get a window of up to four choices. Moving is often free, so that many trips tie.
pub fn any_file_with_windows(seed: u64, unit: Int, most_loads: Size = 3) -> DepotFile {
  var file = any_file(seed, unit, most_loads), rng = random.new(~seed)
  step = rng.between(1, 2) * unit
  file.window_step = step
  file.penalties.moved = [0, 0, 7, 30, 1_000_000][rng.below(5)]
  for edit entry in file.outbound { add_window(edit rng, edit entry, step) }
  for edit entry in file.inbound { add_window(edit rng, edit entry, step) }
  file
}

fn add_window(edit rng: Rng, edit entry: LoadEntry, step: Int) {
  if rng.chance(0.2) { return }
  first = max(entry.leaves.minute - rng.below(3 * step), 0)
  last =
    min(entry.leaves.minute + rng.below(2 * step), min(entry.due.minute, entry.home_by.minute) - 1)
  entry.window = (Time { minute: first }, Time { minute: last })
}

fn any_file(seed: u64, unit: Int, most_loads: Size) -> DepotFile {
  var rng = random.new(seed)
  place_count = rng.between(2, 8)
  break_minutes = rng.between(1, 4) * unit
  limits = Limits {
    driving_before_break: rng.between(4, 10) * unit,
    break_minutes,
    driving_per_shift: rng.between(4, 20) * unit,
    shift: rng.between(4, 20) * unit,
    rest: break_minutes + rng.between(0, 16) * unit,
  }

  // Each place hangs off one of the two before it, so there are long routes and side roads.
  var roads = List<RoadEntry>()
  for to in 1..place_count {
    roads.push(RoadEntry {
      from: "P{rng.between(max(to - 2, 0), to - 1)}",
      to: "P{to}",
      minutes: rng.between(1, 3) * unit,
      spread: rng.between(0, 1) * unit,
    })
  }

  var yards = List<YardEntry>()
  for place in 0..place_count {
    if rng.chance(0.4) {
      yards.push(YardEntry { place: "P{place}", swap: rng.below(3) * unit })
    }
  }

  jams = List.filled_by(rng.below(6), i => any_jam(edit rng, i, roads, unit))
  outbound =
    List.filled_by(rng.below(most_loads + 1), i => any_load(edit rng, "out{i}", place_count, unit))
  inbound =
    List.filled_by(rng.below(most_loads + 1), i => any_load(edit rng, "in{i}", place_count, unit))
  file = DepotFile { limits, roads, yards, jams, outbound, inbound }
  if rng.chance(0.3) { return file }
  with_prices(file, _ => any_price(edit rng))
}

// Half are none, for a load that uses the depot's.
pub fn any_price(edit rng: Rng) -> Penalty? {
  if rng.chance(0.5) { none } else { [0, 7, 10_000, 1_000_000][rng.below(4)] }
}

// Gives each load the price for being late that goes with its name, or none of its own.
pub fn with_prices(take file: DepotFile, price_of: fn(Str) -> Penalty?) -> DepotFile {
  for edit entry in file.outbound { set_price(edit entry, price_of(entry.load)) }
  for edit entry in file.inbound { set_price(edit entry, price_of(entry.load)) }
  file
}

fn set_price(edit entry: LoadEntry, price: Penalty?) {
  entry.load_late = if price is none { none } else { some(price) }
}

fn any_jam(edit rng: Rng, number: Int, roads: [RoadEntry], unit: Int) -> JamEntry {
  road = roads[rng.below(roads.size)]
  starts = any_range(edit rng, unit)
  JamEntry {
    name: "jam{number}",
    along: [road.from, road.to],
    both_ways: rng.chance(0.5),
    percent: Percent.units(rng.between(1, 4) * 2500),
    starts: (Time { minute: starts.0 }, Time { minute: starts.1 }),
    lasts: any_range(edit rng, unit),
    delay: any_range(edit rng, unit),
  }
}

fn any_range(edit rng: Rng, unit: Int) -> (Int, Int) {
  least = rng.between(0, 10)
  (least * unit, rng.between(least, 20) * unit)
}

fn any_load(edit rng: Rng, name: Str, place_count: Int, unit: Int) -> LoadEntry {
  from = rng.below(place_count)
  leaves = rng.below(10)
  LoadEntry {
    load: name,
    driver: "driver of {name}",
    from: "P{from}",
    to: "P{(from + rng.between(1, place_count - 1)) % place_count}",
    leaves: Time { minute: leaves * unit },
    due: Time { minute: rng.between(leaves + 1, 20) * unit },
    home_by: Time { minute: rng.between(leaves + 1, 20) * unit },
  }
}

const example: [u8] = embed "../examples/tomei.json"

// The example's roads and jams, with other loads. They leave on the hour, so some are twins and
// tie.
pub fn busy_file(
  seed: u64,
  outbound: Size,
  inbound: Size,
  penalties: Penalties = Penalties {},
) -> DepotFile {
  file = depot_file.parse(example)
  var rng = random.new(seed)
  DepotFile {
    ..file,
    outbound: List.filled_by(outbound, i => load_like(file.outbound, "out{i}", edit rng)),
    inbound: List.filled_by(inbound, i => load_like(file.inbound, "in{i}", edit rng)),
    penalties,
  }
}

fn load_like(models: [LoadEntry], name: Str, edit rng: Rng) -> LoadEntry {
  model = models[rng.below(models.size)]
  leaves = Time { minute: model.leaves.minute + 60 * rng.between(-1, 1) }
  LoadEntry { ..model, load: name, driver: name, to: models[rng.below(models.size)].to, leaves }
}

// Each load has up to `most_steps` choices on either side of its usual time.
pub fn busy_file_with_windows(
  seed: u64,
  outbound: Size,
  inbound: Size,
  moved: Int,
  most_steps: Size,
) -> DepotFile {
  file = busy_file(seed, outbound, inbound, Penalties { moved })
  var rng = random.new(~seed)
  DepotFile {
    ..file,
    outbound: file.outbound.map(entry => with_window(entry, most_steps, edit rng)),
    inbound: file.inbound.map(entry => with_window(entry, most_steps, edit rng)),
    window_step: 30,
  }
}

fn with_window(entry: LoadEntry, most_steps: Size, edit rng: Rng) -> LoadEntry {
  first = Time { minute: entry.leaves.minute - 30 * rng.between(0, most_steps) }
  last = Time { minute: entry.leaves.minute + 30 * rng.between(0, most_steps) }
  LoadEntry { ..entry, window: (first, last) }
}

// A row of 20 roads with no jams, which each take `minutes` and up to 2 more. The loads go from
// near one end to near the other, so many drivers pass their own homes on the way to deliver. Their
// deadlines leave time for the usual breaks and rests.
pub fn corridor(seed: u64, minutes: Int, loads_each_way: Size) -> DepotFile {
  var rng = random.new(seed)
  driving = 20 * minutes
  allowed = driving + driving / 540 * 540 + 180
  DepotFile {
    limits: Limits {
      driving_before_break: 240,
      break_minutes: 30,
      driving_per_shift: 540,
      shift: 780,
      rest: 540,
    },
    roads: List.filled_by(20, i => RoadEntry { from: "P{i}", to: "P{i + 1}", minutes, spread: 2 }),
    yards: List.filled_by(4, i => YardEntry { place: "P{8 + i}", swap: rng.between(10, 25) }),
    outbound: List.filled_by(
      loads_each_way,
      i => corridor_load(edit rng, "out{i}", 0, 18, allowed),
    ),
    inbound: List.filled_by(loads_each_way, i => corridor_load(edit rng, "in{i}", 18, 0, allowed)),
  }
}

pub const dear_stranding = 1_000_000

// Nobody can drive to a yard and back in one shift.
pub fn all_stranded(seed: u64) -> Depot {
  var file = corridor(seed, minutes: 46 + Int(seed % 40), loads_each_way: 3)
  file.penalties.stranded = dear_stranding
  Depot(file)
}

fn corridor_load(edit rng: Rng, name: Str, from: Int, to: Int, allowed: Int) -> LoadEntry {
  leaves = rng.between(420, 660)
  LoadEntry {
    load: name,
    driver: name,
    from: "P{from + rng.below(3)}",
    to: "P{to + rng.below(3)}",
    leaves: Time { minute: leaves },
    due: Time { minute: leaves + allowed },
    home_by: Time { minute: leaves + allowed },
  }
}

pub fn every_trip(depot: Depot) -> List<Trip> {
  var trips = List.filled_by(depot.departures.size, id => Trip.alone(id))
  for outbound in 0..depot.outbound_departures {
    for inbound in depot.outbound_departures..depot.departures.size {
      for yard in 0..depot.yards.size { trips.push(:relay(Relay { outbound, inbound, yard })) }
    }
  }

  trips
}

pub fn possible_relays(depot: Depot) -> List<Relay> {
  every_trip(depot).filter_map(trip => {
    if trip is :relay(relay) and relay.is_possible(depot) { relay } else { none }
  })
}
