// Chooses who meets whom, and where, for the fewest points in all.
import ./assignment
import ./depot { Depot }
import ./search
import ./trial { Rated, Trial }
import ./trip { Relay, Trip }

// Each load alone, in order, and then every possible relay. Those go yard by yard, since the
// sweep's branches are easier to predict when one trip is much like the last.
pub fn candidates(depot: Depot) -> List<Trip> {
  var trips = List.filled_by(depot.loads.size, load => Trip.alone(load))
  for yard in 0..depot.yards.size {
    for outbound in 0..depot.outbound_count {
      for inbound in depot.outbound_count..depot.loads.size {
        relay = Relay { outbound, inbound, yard }
        if relay.is_possible(depot) { trips.push(:relay(relay)) }
      }
    }
  }

  trips
}

// How many `candidates` there are, without listing them.
pub fn candidate_count(depot: Depot) -> Size {
  depot.loads.size + depot.yards.sum(yard => {
    outbound = depot.loads[..depot.outbound_count].count(load => load.to != yard.site)
    outbound * depot.loads[depot.outbound_count..].count(load => load.to != yard.site)
  })
}

// A search goes through the nights several times. With up to this many candidates for each load,
// it's quicker to play them all.
const few_for_each_load = 16

// Rates all the candidates, or just those that have a say in the plan.
pub fn rate_candidates(depot: Depot, trial: Trial) -> List<Rated> {
  if trial.is_plain or candidate_count(depot) <= few_for_each_load * depot.loads.size {
    trial.run(depot, candidates(depot))
  } else {
    search.shortlist(depot, trial)
  }
}

// Takes what `rate_candidates` returns. Returns the chosen relays, and then the loads that go
// alone.
pub fn choose(depot: Depot, rated: [Rated]) -> List<Rated> {
  claim moves_each_load_once(result, depot.loads.size)
  claim every each in result { rated.has(each) }

  // No other plan of those trips has fewer points.
  claim every other: List<Rated> {
    if is_plan(other, depot.loads.size) and every each in other { rated.has(each) } {
      total_points(result) <= total_points(other)
    }
  }

  (relays, shares) = best_relays(depot, rated)
  var plan = relays
  paired = Set.of(plan.flat_map(relay => relay.trip.departures()))
  for load in 0..depot.loads.size {
    if not paired.has(load) { plan.push(rated[load]) }
  }

  if not moves_each_load_once(plan, depot.loads.size) { panic("a plan lost or repeated a load") }
  if not is_cheapest(plan, rated, shares) { panic("a plan with fewer points may have been missed") }
  prove every other: List<Rated> {
    if is_plan(other, depot.loads.size) and every each in other { rated.has(each) } {
      shares.sum() <= total_points(other)
    }
  } by {
    shares_add_up(other, shares)
  }

  plan
}

fn moves_each_load_once(plan: [Rated], load_count: Size) -> Bool {
  plan.flat_map(each => each.trip.departures()).sorted() == List.filled_by(load_count, load => load)
}

spec fn total_points(plan: [Rated]) -> Int { plan.sum(each => each.points) }

spec fn times_moved(trip: Trip, load: Int) -> Int {
  match trip {
    :alone(id) => Int(id == load)
    :relay(relay) => Int(relay.outbound == load) + Int(relay.inbound == load)
  }
}

spec fn is_plan(plan: [Rated], load_count: Int) -> Bool {
  every load in 0..load_count { plan.sum(each => times_moved(each.trip, load)) == 1 }
}

// The plan's points are shared out among the loads, and no trip moves its loads for less than their
// shares. Then no plan can.
fn is_cheapest(plan: [Rated], rated: [Rated], shares: [Int]) -> Bool {
  claim if result {
    total_points(plan) == shares.sum()
      and every each in rated { share_of(each.trip, shares) <= each.points }
  }

  plan.sum(each => each.points) == shares.sum() and rated.all(each => match each.trip {
    :alone(load) => shares[load] <= each.points
    :relay(relay) => shares[relay.outbound] + shares[relay.inbound] <= each.points
  })
}

spec fn share_of(trip: Trip, shares: [Int]) -> Int {
  match trip {
    :alone(load) => shares.get(load) else 0
    :relay(relay) => (shares.get(relay.outbound) else 0) + (shares.get(relay.inbound) else 0)
  }
}

proof fn shares_add_up(plan: [Rated], shares: [Int]) {
  require is_plan(plan, shares.size)
  claim plan.sum(each => share_of(each.trip, shares)) == shares.sum()

  if shares.last() is some(share) {
    load = shares.size - 1
    shares_add_up(plan, shares[..load])
    prove every end in 0..plan.size + 1 {
      plan[..end].sum(each => share_of(each.trip, shares))
        == plan[..end].sum(each => share_of(each.trip, shares[..load]))
          + share * plan[..end].sum(each => times_moved(each.trip, load))
    }
  }
}

// A pair's best relay so far, and the points that it saves on both drivers going alone.
data Saving { points: Size = 0, candidate: Size? = none }

// Trips don't affect each other. So each pair takes its best yard, and choosing the pairs is an
// assignment problem, which is solved exactly. Also returns each load's share of the points.
fn best_relays(depot: Depot, rated: [Rated]) -> (List<Rated>, List<Int>) {
  claim result.1.size == depot.loads.size
  claim every each in result.0 { rated.has(each) }

  rows = depot.outbound_count
  columns = depot.loads.size - rows
  var savings = List.filled(rows * columns, Saving {})
  for candidate, each in rated {
    :relay(relay) = each.trip else continue
    points = rated[relay.outbound].points + rated[relay.inbound].points - each.points
    edit best = savings[relay.outbound * columns + (relay.inbound - rows)]
    if points > best.points { best = Saving { points, candidate } }
  }

  solution = assignment.solve(rows, columns, savings.map(saving => -saving.points))
  var relays = List<Rated>()
  for row, assigned in solution.columns {
    column = assigned else continue
    if savings[row * columns + column].candidate is some(candidate) {
      relays.push(rated[candidate])
    }
  }

  prices = solution.prices.rows + solution.prices.columns
  (relays, List.filled_by(depot.loads.size, load => rated[load].points + prices[load]))
}
