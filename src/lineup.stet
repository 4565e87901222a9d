// The trips of one sweep, and the first legs that they start with. A first leg doesn't depend on
// the partner, so it's played once for all of its trips.
import ./depot { DepartureId, Depot, Site, YardId }
import ./roads { RoadId }
import ./trip { Trip }

// A driver's way from home to a yard, or to the load's own end. Its first `shared` roads are also
// the first of the way that the same driver's earlier legs have left off on.
pub data Leg {
  departure: DepartureId,
  end: Site,
  shared: Size,
  leaves_off_on: ProofOnly<List<RoadId>>,
}

// The way that the driver of leg `i` has left off on before it.
pub spec fn way_before(legs: [Leg], i: Int, departure: DepartureId) -> [RoadId] {
  if legs.get(i - 1) is some(last) and last.departure == departure {
    last.leaves_off_on
  } else {
    []
  }
}

pub spec fn Leg.branches_off(self, depot: Depot, way: [RoadId]) -> Bool {
  departure = depot.departures.get(@departure) else return false
  route = depot.way(departure.load.home, @end)
  @shared <= min(route.size, way.size)
    and route[..@shared] == way[..@shared]
    and @leaves_off_on == if @shared < route.size { route } else { way }
}

pub type Lineup {
  pub readonly legs: List<Leg>,  // departure by departure
  pub readonly most_roads: Size,
  ends_per_departure: Size,
  positions: List<u32>,  // in `legs`, for each departure at each yard and then at its own end
}

pub spec fn Lineup.is_for(self, depot: Depot) -> Bool {
  opaque

  @ends_per_departure == depot.yards.size + 1
    and are_branches(depot, @legs)
    and are_positions(depot, @legs, @positions)
}

pub spec fn are_branches(depot: Depot, legs: [Leg]) -> Bool {
  every i, leg in legs { leg.branches_off(depot, way_before(legs, i, leg.departure)) }
}

spec fn are_positions(depot: Depot, legs: [Leg], positions: [u32]) -> Bool {
  legs.size <= no_leg and every i, position in positions {
    position == no_leg or (legs.get(position) is some(leg) and leg.belongs_at(depot, i))
  }
}

spec fn Leg.belongs_at(self, depot: Depot, i: Int) -> Bool {
  column = i - @departure * (depot.yards.size + 1)
  if column == depot.yards.size {
    depot.departures.get(@departure)?.load.to == @end
  } else {
    depot.yards.get(column)?.site == @end
  }
}

const no_leg = u32.max_value()

pub fn Lineup.of(depot: Depot, trips: [Trip]) -> Lineup {
  claim result.is_for(depot)

  ends_per_departure = depot.yards.size + 1
  var is_needed = List.filled(depot.departures.size * ends_per_departure, false)
  for trip in trips {
    match trip {
      :alone(id) => is_needed[id * ends_per_departure + depot.yards.size] = true
      :relay(relay) => {
        is_needed[relay.outbound * ends_per_departure + relay.yard] = true
        is_needed[relay.inbound * ends_per_departure + relay.yard] = true
      }
    }
  }

  Lineup(depot, is_needed)
}

// For any trip of some departures in a row.
pub fn Lineup.every_leg(depot: Depot, first: DepartureId, count: Size) -> Lineup {
  claim result.is_for(depot)

  ends_per_departure = depot.yards.size + 1
  var is_needed = List.filled(depot.departures.size * ends_per_departure, false)
  is_needed[first * ends_per_departure..(first + count) * ends_per_departure].fill(true)
  Lineup(depot, is_needed)
}

fn Lineup.new(depot: Depot, is_needed: [Bool]) -> Lineup {
  claim result.is_for(depot)

  ends_per_departure = depot.yards.size + 1
  var legs = List<Leg>(), positions = List.filled(is_needed.size, no_leg)
  var most_roads: Size = 0
  for id, departure in depot.departures {
    invariant are_branches(depot, legs), are_positions(depot, legs, positions)

    var way: [RoadId] = []
    for column in 0..ends_per_departure {
      invariant are_branches(depot, legs), are_positions(depot, legs, positions)
      invariant way == way_before(legs, legs.size, id), every leg in legs { leg.departure <= id }

      if not is_needed[id * ends_per_departure + column] { continue }
      end = if column < depot.yards.size { depot.yards[column].site } else { departure.load.to }
      route = depot.route(departure.load.home, end)
      shared = common_start(route, way)
      if shared < route.size { way = route }
      most_roads = max(most_roads, route.size)

      legs.push(Leg { departure: id, end, shared, leaves_off_on: proof_only(way) })
      positions[id * ends_per_departure + column] = u32(legs.size) - 1
    }
  }

  Lineup { legs, most_roads, ends_per_departure, positions }
}

fn common_start(one: [RoadId], other: [RoadId]) -> Size {
  claim result <= min(one.size, other.size) and one[..result] == other[..result]

  var count: Size = 0
  while count < one.size and count < other.size and one[count] == other[count] { count += 1 }
  count
}

expect common_start([4, 2, 7], [4, 2, 8, 7]) == 2 and common_start([4, 2], [4]) == 1

// These give a position in `legs`, for a trip that's in the lineup.
pub inline fn Lineup.leg_to_yard(self, id: DepartureId, yard: YardId) -> Size {
  claim every depot: Depot {
    if @is_for(depot) and yard < depot.yards.size and @legs.get(result) is some(leg) {
      leg.departure == id and leg.end == depot.yards[yard].site
    }
  }

  @positions[id * @ends_per_departure + yard]
}

pub inline fn Lineup.leg_alone(self, id: DepartureId) -> Size {
  claim every depot: Depot {
    if @is_for(depot) and @legs.get(result) is some(leg) {
      leg.departure == id and leg.end == depot.departures.get(id)?.load.to
    }
  }

  @positions[(id + 1) * @ends_per_departure - 1]
}
