import random
import ./samples
import ./tally { Tally }

const example: [u8] = embed "../examples/tomei.json"
const with_windows: [u8] = embed "../examples/windows.json"

fn points_and_minutes(depot: Depot, plan: [Rated]) -> (Int, Int) {
  departures = plan.flat_map(each => each.trip.departures()).map(id => depot.departures[id])
  (
    plan.sum(each => each.points),
    departures.sum(each => (each.leaves - each.load.window.usual).abs()),
  )
}

// The fewest points that move all the loads in `left`, and then the fewest minutes moved, by trying
// every way.
fn fewest(depot: Depot, rated: [Rated], left: [Size]) -> (Int, Int) {
  first = left.first() else return (0, 0)
  options = rated.filter(each => {
    each.trip.loads(depot).has(first) and each.trip.loads(depot).all(load => left.has(load))
  })

  options
      .map(each => {
        own = points_and_minutes(depot, [each])
        rest = fewest(depot, rated, left.filter(load => not each.trip.loads(depot).has(load)))
        (own.0 + rest.0, own.1 + rest.1)
      })
      .min()
    else panic("a load can always go alone")
}

fn rate(trip: Trip, points: Size) -> Rated { Rated { trip, tallies: [Tally {}; 2], points } }

test "no other plan has fewer points" (seed: u64, has_ties: Bool) {
  depot = samples.any_depot(seed, unit: 1)
  var rng = random.new(seed)
  rated = candidates(depot).map(trip => {
    rate(trip, rng.below(if has_ties { 3 } else { 1000 }) * trip.departures().size)
  })

  plan = choose(depot, rated)
  loads = List.filled_by(depot.loads.size, load => Size(load))
  expect plan.all(each => rated.has(each))
  expect plan.sum(each => each.points) == fewest(depot, rated, loads).0
}

test "of the plans with the fewest points, none moves fewer minutes" (seed: u64) {
  var rng = random.new(seed)
  for _ in 0..10 {
    file = samples.any_file_with_windows(rng.next(), unit: [1, 300][rng.below(2)], most_loads: 4)
    depot = Depot(file)

    // A single point has to outweigh any move, and so do the most that a trip can have.
    scale = [1, 400_000_000][rng.below(2)]
    alone = List.filled_by(depot.departures.size, id => rate(:alone(id), rng.between(2, 4) * scale))
    relays = samples.possible_relays(depot)
      .filter(_ => rng.chance(0.1))
      .map(relay => rate(:relay(relay), rng.between(2, 5) * scale))

    loads = List.filled_by(depot.loads.size, load => Size(load))
    allowed =
      alone + relays.filter(each => each.points < fewest(depot, alone, each.trip.loads(depot)).0)
    plan = choose(depot, alone + relays)
    expect plan.all(each => allowed.has(each))
    expect points_and_minutes(depot, plan) == fewest(depot, allowed, loads)
  }
}

test "the first of two yards wins a tie, and so does going alone" {
  depot = Depot.read(example)
  alone = List.filled_by(depot.loads.size, load => rate(:alone(load), 10))
  at = [0, 1].map(yard => Trip.relay(Relay { outbound: 0, inbound: 4, yard }))
  expect choose(depot, alone + at.map(relay => rate(relay, 19)))[0].trip == at[0]

  relays = candidates(depot)[alone.size..].map(relay => rate(relay, 20))
  expect choose(depot, alone + relays) == alone
}

// Parcels and sake, at a yard, with each driver moved by some minutes.
fn moved_relay(depot: Depot, yard: Size, outbound: Int, inbound: Int) -> Trip {
  :relay(Relay { outbound: moved(depot, 0, outbound), inbound: moved(depot, 4, inbound), yard })
}

fn moved(depot: Depot, load: LoadId, minutes: Int) -> DepartureId {
  leaves = depot.loads[load].window.usual + minutes
  depot.departures_of(load).first_where(id => depot.departures[id].leaves == leaves)
    else panic("that's one of its choices")
}

test "a tie goes to the least moved, the first yard, the earlier outbound, and the earlier inbound" {
  depot = Depot.read(with_windows)
  alone = List.filled_by(depot.departures.size, id => rate(:alone(id), 10))
  best_first = [
    (1, 0, 0),
    (0, -30, 0),
    (0, 0, -30),
    (0, 0, 30),
    (0, 30, 0),
    (1, -30, 0),
    (0, -60, 0),
    (0, -30, 30),
    (0, 0, -60),
  ].map(((yard, outbound, inbound)) => rate(moved_relay(depot, yard, outbound, inbound), 19))
  for i, best in best_first {
    left = copy best_first[i..]
    expect choose(depot, alone + left)[0] == best
    expect choose(depot, alone + left.reversed())[0] == best
  }
}

test "every trip is a candidate, unless its yard is where one of its loads is bound" (seed: u64) {
  depot =
    each(samples.any_depot(seed, unit: 1), Depot(samples.any_file_with_windows(seed, unit: 1)))
  possible = samples.every_trip(depot).filter(trip => {
    :relay(relay) = trip else return true
    trip.departures()
      .all(id => depot.departures[id].load.to.place != depot.yards[relay.yard].site.place)
  })

  expect candidate_count(depot) == possible.size
  expect candidates(depot)
    == possible.sorted_by(trip => if trip is :relay(relay) { relay.yard } else { -1 })
}

test "the check of a plan's loads finds one that's lost, repeated or unknown" {
  depot = Depot.read(example)
  relay = rate(:relay(Relay { outbound: 0, inbound: 2, yard: 0 }), 0)
  expect moves_each_load_once(depot, [relay, rate(:alone(1), 0)], 3)
  expect not moves_each_load_once(depot, [relay], 3)
  expect not moves_each_load_once(depot, [relay, rate(:alone(each(0, 2, 3)), 0)], 3)
}

test "the check of a plan's loads finds one that's sent out at two times" {
  depot = Depot.read(with_windows)
  plan = [rate(:alone(0), 0), rate(:alone(depot.departures_of(1)[0]), 0)]
  expect moves_each_load_once(depot, plan, 2)
  expect not moves_each_load_once(depot, [plan[0], rate(:alone(1), 0)], 2)
}

test "the check of the points finds a plan that a relay would beat" {
  depot = Depot.read(example)
  alone = [rate(:alone(0), 10), rate(:alone(1), 10)]
  relay = rate(:relay(Relay { outbound: 0, inbound: 1, yard: 0 }), 19)
  rated = [alone[0], alone[1], relay]
  expect is_cheapest(depot, [relay], rated, [9, 10])
  expect not is_cheapest(depot, alone, rated, [each(9, 10, 11), each(9, 10)])
}
