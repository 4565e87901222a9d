// Chooses who meets whom, and where, for the fewest points in all.
import ./assignment
import ./depot { Depot }
import ./search
import ./trial { Rated, Trial }
import ./trip { Relay, Trip }

// Each load alone, in order, and then every possible relay. Those go yard by yard, since the
// sweep's branches are easier to predict when one trip is much like the last.
pub fn candidates(depot: Depot) -> List<Trip> {
  var trips = List.filled_by(depot.loads.size, load => Trip.alone(load))
  for yard in 0..depot.yards.size {
    for outbound in 0..depot.outbound_count {
      for inbound in depot.outbound_count..depot.loads.size {
        relay = Relay { outbound, inbound, yard }
        if relay.is_possible(depot) { trips.push(:relay(relay)) }
      }
    }
  }

  trips
}

// How many `candidates` there are, without listing them.
pub fn candidate_count(depot: Depot) -> Size {
  depot.loads.size + depot.yards.sum(yard => {
    outbound = depot.loads[..depot.outbound_count].count(load => load.to != yard.site)
    outbound * depot.loads[depot.outbound_count..].count(load => load.to != yard.site)
  })
}

// A search goes through the nights several times. With up to this many candidates for each load,
// it's quicker to play them all.
const few_for_each_load = 16

// Rates all the candidates, or just those that have a say in the plan.
pub fn rate_candidates(depot: Depot, trial: Trial) -> List<Rated> {
  if trial.is_plain or candidate_count(depot) <= few_for_each_load * depot.loads.size {
    trial.run(depot, candidates(depot))
  } else {
    search.shortlist(depot, trial)
  }
}

// Takes what `rate_candidates` returns. Returns the chosen relays, and then the loads that go
// alone.
pub fn choose(depot: Depot, rated: [Rated]) -> List<Rated> {
  claim moves_each_load_once(result, depot.loads.size)

  var plan = best_relays(depot, rated)
  paired = Set.of(plan.flat_map(relay => relay.trip.loads()))
  for load in 0..depot.loads.size {
    if not paired.has(load) { plan.push(rated[load]) }
  }

  if not moves_each_load_once(plan, depot.loads.size) { panic("a plan lost or repeated a load") }
  plan
}

fn moves_each_load_once(plan: [Rated], load_count: Size) -> Bool {
  plan.flat_map(each => each.trip.loads()).sorted() == List.filled_by(load_count, load => load)
}

// A pair's best relay so far, and the points that it saves on both drivers going alone.
data Saving { points: Size = 0, candidate: Size? = none }

// Trips don't affect each other. So each pair takes its best yard, and choosing the pairs is an
// assignment problem, which is solved exactly.
fn best_relays(depot: Depot, rated: [Rated]) -> List<Rated> {
  rows = depot.outbound_count
  columns = depot.loads.size - rows
  var savings = List.filled(rows * columns, Saving {})
  for candidate, each in rated {
    :relay(relay) = each.trip else continue
    points = rated[relay.outbound].points + rated[relay.inbound].points - each.points
    edit best = savings[relay.outbound * columns + (relay.inbound - rows)]
    if points > best.points { best = Saving { points, candidate } }
  }

  solution = assignment.solve(rows, columns, savings.map(saving => -saving.points))
  var relays = List<Rated>()
  for row, assigned in solution.columns {
    column = assigned else continue
    if savings[row * columns + column].candidate is some(candidate) {
      relays.push(rated[candidate])
    }
  }

  relays
}
