// The trips of one sweep, and the first legs that they start with. A first leg doesn't depend on
// the partner, so it's played once for all of its trips.
import ./depot { Depot, LoadId, Site, YardId }
import ./roads { RoadId }
import ./trip { Trip }

// A driver's way from home to a yard, or to the load's own end. Its first `shared` roads are also
// the first of the way that the same driver's earlier legs have left off on.
pub data Leg { load: LoadId, end: Site, shared: Size }

pub type Lineup {
  pub readonly legs: List<Leg>,  // load by load
  pub readonly most_roads: Size,
  ends_per_load: Size,
  positions: List<u32>,  // in `legs`, for each load at each yard and then at its own end
}

pub fn Lineup.of(depot: Depot, trips: [Trip]) -> Lineup {
  ends_per_load = depot.yards.size + 1
  var is_needed = List.filled(depot.loads.size * ends_per_load, false)
  for trip in trips {
    match trip {
      :alone(load) => is_needed[load * ends_per_load + depot.yards.size] = true
      :relay(relay) => {
        is_needed[relay.outbound * ends_per_load + relay.yard] = true
        is_needed[relay.inbound * ends_per_load + relay.yard] = true
      }
    }
  }

  Lineup(depot, is_needed)
}

// For any trip of the drivers of some loads in a row.
pub fn Lineup.every_leg(depot: Depot, first: LoadId, count: Size) -> Lineup {
  ends_per_load = depot.yards.size + 1
  var is_needed = List.filled(depot.loads.size * ends_per_load, false)
  is_needed[first * ends_per_load..(first + count) * ends_per_load].fill(true)
  Lineup(depot, is_needed)
}

fn Lineup.new(depot: Depot, is_needed: [Bool]) -> Lineup {
  ends_per_load = depot.yards.size + 1
  var legs = List<Leg>(), positions = List.filled(is_needed.size, u32.max_value())
  var most_roads: Size = 0
  for id, load in depot.loads {
    var farthest = load.home
    for column in 0..ends_per_load {
      if not is_needed[id * ends_per_load + column] { continue }
      end = if column < depot.yards.size { depot.yards[column].site } else { load.to }
      route = depot.route(load.home, end)
      shared = common_start(route, depot.route(load.home, farthest))
      if shared < route.size { farthest = end }
      most_roads = max(most_roads, route.size)

      positions[id * ends_per_load + column] = u32(legs.size)
      legs.push(Leg { load: id, end, shared })
    }
  }

  Lineup { legs, most_roads, ends_per_load, positions }
}

fn common_start(one: [RoadId], other: [RoadId]) -> Size {
  var count: Size = 0
  while count < one.size and count < other.size and one[count] == other[count] { count += 1 }
  count
}

expect common_start([4, 2, 7], [4, 2, 8, 7]) == 2 and common_start([4, 2], [4]) == 1

// These give a position in `legs`, for a trip that's in the lineup.
pub inline fn Lineup.leg_to_yard(self, load: LoadId, yard: YardId) -> Size {
  @positions[load * @ends_per_load + yard]
}

pub inline fn Lineup.leg_alone(self, load: LoadId) -> Size {
  @positions[(load + 1) * @ends_per_load - 1]
}
