// Chooses who meets whom, where, and when each leaves, for the fewest points in all.
import ./assignment { Prices, Solution }
import ./depot { DepartureId, Depot, LoadId }
import ./search
import ./trial { Rated, Trial, best_alone }
import ./trip { Relay, Trip }

// Each departure alone, in order, and then every possible relay. Those go yard by yard, since the
// sweep's branches are easier to predict when one trip is much like the last.
pub fn candidates(depot: Depot) -> List<Trip> {
  claim every id in 0..depot.departures.size { result.has(:alone(id)) }
  claim every relay: Relay {
    if is_allowed(depot, relay) { result.has(:relay(relay)) }
  }

  var trips = List.filled_by(depot.departures.size, id => Trip.alone(id))
  for yard in 0..depot.yards.size {
    for outbound in 0..depot.outbound_departures {
      for inbound in depot.outbound_departures..depot.departures.size {
        invariant has_relays_before(depot, trips, yard, outbound, inbound)

        relay = Relay { outbound, inbound, yard }
        if relay.is_possible(depot) { trips.push(:relay(relay)) }
      }
    }
  }

  trips
}

spec fn is_allowed(depot: Depot, relay: Relay) -> Bool {
  relay.outbound < depot.outbound_departures <= relay.inbound
    and depot.yards.get(relay.yard) is some(yard)
    and depot.departures.get(relay.outbound) is some(outbound)
    and depot.departures.get(relay.inbound) is some(inbound)
    and yard.site != outbound.load.to
    and yard.site != inbound.load.to
}

spec fn has_relays_before(
  depot: Depot,
  trips: [Trip],
  yard: Int,
  outbound: Int,
  inbound: Int,
) -> Bool {
  every relay: Relay {
    is_before =
      (Int(relay.yard), Int(relay.outbound), Int(relay.inbound)) < (yard, outbound, inbound)
    if is_before and is_allowed(depot, relay) { trips.has(:relay(relay)) }
  }
}

// How many `candidates` there are, without listing them.
pub fn candidate_count(depot: Depot) -> Size {
  outbound = depot.departures[..depot.outbound_departures]
  inbound = depot.departures[depot.outbound_departures..]
  depot.departures.size + depot.yards.sum(yard => {
    outbound.count(departure => departure.load.to != yard.site)
      * inbound.count(departure => departure.load.to != yard.site)
  })
}

// A search goes through the nights several times. With up to this many candidates for each
// departure, it's quicker to play them all.
const few_for_each_departure = 16

// Rates all the candidates, or just those that have a say in the plan.
pub fn rate_candidates(depot: Depot, trial: Trial) -> List<Rated> {
  if trial.is_plain or candidate_count(depot) <= few_for_each_departure * depot.departures.size {
    trial.run(depot, candidates(depot))
  } else {
    search.shortlist(depot, trial)
  }
}

pub fn best_plan(depot: Depot, trial: Trial) -> List<Rated> {
  choose(depot, rate_candidates(depot, trial))
}

// The pair's best trip at each yard, best first, and then each driver's best trip alone.
pub fn compare(depot: Depot, trial: Trial, outbound: LoadId, inbound: LoadId) -> List<Rated> {
  relays = List.filled_by(depot.yards.size, yard => trip.relays(depot, outbound, inbound, yard))
  alone = [outbound, inbound].map(load => depot.departures_of(load).map(id => Trip.alone(id)))
  best_of_each(depot, trial, relays).sorted_by(each => each.rank(depot))
    + best_of_each(depot, trial, alone)
}

// Leaves out a group that has no trips. They're all played at once, to draw the nights only once.
fn best_of_each(depot: Depot, trial: Trial, groups: [List<Trip>]) -> List<Rated> {
  rated = trial.run(depot, groups.flat_map(group => group))
  var best = List<Rated>(), start: Size = 0
  for group in groups {
    if rated[start..start + group.size].min_by(each => each.rank(depot)) is some(found) {
      best.push(found)
    }

    start += group.size
  }

  best
}

// Takes what `rate_candidates` returns. Returns the chosen relays, and then the loads that go
// alone.
pub fn choose(depot: Depot, rated: [Rated]) -> List<Rated> {
  claim moves_each_load_once(depot, result, depot.loads.size)
  claim every each in result { rated.has(each) }

  // No other plan of those trips has fewer points.
  claim every other: List<Rated> {
    if is_plan(depot, other, depot.loads.size) and every each in other { rated.has(each) } {
      total_points(result) <= total_points(other)
    }
  }

  // Trips don't affect each other. So each pair takes its best yard and times, and choosing the
  // pairs is an assignment problem, which is solved exactly.
  alone = List.filled_by(depot.loads.size, load => best_alone(depot, rated, load))
  offers = best_offers(depot, rated, alone)
  solution = choose_pairs(depot, offers)
  var plan = chosen_relays(depot, rated, offers, solution)
  paired = Set.of(plan.flat_map(relay => relay.trip.loads(depot)))
  for load in 0..depot.loads.size {
    if not paired.has(load) { plan.push(alone[load]) }
  }

  if not moves_each_load_once(depot, plan, depot.loads.size) {
    panic("a plan lost or repeated a load")
  }

  shares = share_points(alone, solution.prices)
  if not is_cheapest(depot, plan, rated, shares) {
    panic("a plan with fewer points may have been missed")
  }

  prove every other: List<Rated> {
    if is_plan(depot, other, depot.loads.size) and every each in other { rated.has(each) } {
      shares.sum() <= total_points(other)
    }
  } by {
    shares_add_up(depot, other, shares)
  }

  plan
}

// A pair's best relay, as a position in the rated trips, and how it compares with both drivers
// going alone. Its extra points are below 0, since a pair whose relays save nothing has none to
// offer.
data Offer { relay: Size? = none, extra_points: Int = 0, extra_minutes_moved: Int = 0 }

// Returns an offer for each of the depot's `load_pairs`. `alone` has each load's best trip alone.
fn best_offers(depot: Depot, rated: [Rated], alone: [Rated]) -> List<Offer> {
  pairs = depot.load_pairs()
  var offers = List.filled(pairs.size(), Offer {})
  for position, each in rated {
    :relay(relay) = each.trip else continue
    (outbound, inbound) = (depot.load_id(relay.outbound), depot.load_id(relay.inbound))
    extra_points = each.points - alone[outbound].points - alone[inbound].points
    edit best = offers[pairs.position(outbound, inbound)]
    is_better = if best.relay is some(other) {
      each.rank(depot) < rated[other].rank(depot)
    } else {
      extra_points < 0
    }

    if not is_better { continue }
    moved_alone =
      alone[outbound].trip.minutes_moved(depot) + alone[inbound].trip.minutes_moved(depot)
    extra_minutes_moved = each.trip.minutes_moved(depot) - moved_alone
    best = Offer { relay: position, extra_points, extra_minutes_moved }
  }

  offers
}

// The fewest points win, and then the fewest minutes moved.
fn choose_pairs(depot: Depot, offers: [Offer]) -> Solution {
  pairs = depot.load_pairs()
  costs = offers.map(offer => offer.extra_points)
  var solution = assignment.solve(pairs.rows, pairs.columns, costs)

  // Without windows nobody is moved, so breaking ties would take a second assignment for nothing.
  if depot.has_windows {
    solution.break_ties(costs, offers.map(offer => offer.extra_minutes_moved))
  }

  solution
}

// The assignment also pairs loads that have no relay to offer. Those go alone.
fn chosen_relays(depot: Depot, rated: [Rated], offers: [Offer], solution: Solution) -> List<Rated> {
  claim every each in result { rated.has(each) }

  var relays = List<Rated>()
  for row, assigned in solution.columns {
    column = assigned else continue
    if offers[depot.load_pairs().at(row, column)].relay is some(position) {
      relays.push(rated[position])
    }
  }

  relays
}

// Each load's share of the plan's points, for `is_cheapest` to check.
fn share_points(alone: [Rated], prices: Prices) -> List<Int> {
  claim result.size == alone.size

  by_load = prices.rows + prices.columns
  List.filled_by(alone.size, load => alone[load].points + by_load[load])
}

fn moves_each_load_once(depot: Depot, plan: [Rated], load_count: Size) -> Bool {
  departures = plan.flat_map(each => each.trip.departures())
  departures.all(id => id < depot.departures.size)
    and departures.map(id => depot.load_id(id)).sorted() == List.filled_by(load_count, load => load)
}

spec fn total_points(plan: [Rated]) -> Int { plan.sum(each => each.points) }

spec fn load_of(depot: Depot, id: DepartureId) -> Int {
  if depot.departures.get(id) is some(departure) { departure.load.id } else { -1 }
}

spec fn times_moved(depot: Depot, trip: Trip, load: Int) -> Int {
  match trip {
    :alone(id) => Int(load_of(depot, id) == load)
    :relay(relay) =>
      Int(load_of(depot, relay.outbound) == load) + Int(load_of(depot, relay.inbound) == load)
  }
}

spec fn is_plan(depot: Depot, plan: [Rated], load_count: Int) -> Bool {
  every load in 0..load_count { plan.sum(each => times_moved(depot, each.trip, load)) == 1 }
}

// The plan's points are shared out among the loads, and no trip moves its loads for less than their
// shares. Then no plan can.
fn is_cheapest(depot: Depot, plan: [Rated], rated: [Rated], shares: [Int]) -> Bool {
  claim if result {
    total_points(plan) == shares.sum()
      and every each in rated { share_of(depot, each.trip, shares) <= each.points }
  }

  plan.sum(each => each.points) == shares.sum() and rated.all(each => match each.trip {
    :alone(id) => shares[depot.load_id(id)] <= each.points
    :relay(relay) =>
      shares[depot.load_id(relay.outbound)] + shares[depot.load_id(relay.inbound)] <= each.points
  })
}

spec fn share_of(depot: Depot, trip: Trip, shares: [Int]) -> Int {
  match trip {
    :alone(id) => shares.get(load_of(depot, id)) else 0
    :relay(relay) => (shares.get(load_of(depot, relay.outbound)) else 0)
      + (shares.get(load_of(depot, relay.inbound)) else 0)
  }
}

proof fn shares_add_up(depot: Depot, plan: [Rated], shares: [Int]) {
  require is_plan(depot, plan, shares.size)
  claim plan.sum(each => share_of(depot, each.trip, shares)) == shares.sum()

  if shares.last() is some(share) {
    load = shares.size - 1
    shares_add_up(depot, plan, shares[..load])
    prove every end in 0..plan.size + 1 {
      plan[..end].sum(each => share_of(depot, each.trip, shares))
        == plan[..end].sum(each => share_of(depot, each.trip, shares[..load]))
          + share * plan[..end].sum(each => times_moved(depot, each.trip, load))
    }
  }
}
