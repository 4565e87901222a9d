// The road map: named places where a truck can stop, and the roads between them.
import graph
import ./clock { Minutes, PositiveMinutes, max_minutes }

// Positions in a RoadMap's lists.
pub type PlaceId = Size
pub type RoadId = Size

// One direction of a road, with nowhere to stop along it.
pub data Road {
  from: PlaceId,
  to: PlaceId,
  minutes: PositiveMinutes,  // on an empty road
  spread: Minutes,           // the most that ordinary traffic adds
} where minutes + spread <= max_minutes

// The roads to drive, in order.
pub type Route = List<RoadId>

// Each road starts where the one before it ended, and the route only gets to `end` as it finishes.
pub spec fn leads(roads: [Road], route: [RoadId], start: PlaceId, end: PlaceId) -> Bool {
  id = route.first() else return start == end
  roads.get(id) is some(road)
    and road.from == start
    and start != end
    and leads(roads, route[1..], road.to, end)
}

fn is_route(roads: [Road], route: [RoadId], start: PlaceId, end: PlaceId) -> Bool {
  claim result == leads(roads, route, start, end)

  var place = start
  for id in route {
    if roads[id].from != place or place == end { return false }
    place = roads[id].to
  }

  place == end
}

pub type RoadMap {
  pub readonly places: List<Text> = [],
  pub readonly roads: List<Road> = [],
  place_ids: Map<Text, PlaceId> = Map(),
  road_ids: Map<(PlaceId, PlaceId), RoadId> = Map(),
}
  claim every _, place in @place_ids { place < @places.size }
  claim every road in @roads { road.from < @places.size and road.to < @places.size }

pub fn RoadMap.new() -> RoadMap { RoadMap {} }

pub fn RoadMap.find_place(self, name: Str) -> PlaceId? { @place_ids.get(name) }

pub fn RoadMap.find_road(self, from: PlaceId, to: PlaceId) -> RoadId? { @road_ids.get((from, to)) }

fn RoadMap.add_place(edit self, name: Str) -> PlaceId {
  if @find_place(name) is some(place) { return place }
  place = @places.size
  @places.push(name)
  @place_ids[name] = place
  place
}

// Adds a road in both directions. Returns false if a road already joins the two places.
pub fn RoadMap.join(
  edit self,
  one: Str,
  other: Str,
  minutes: PositiveMinutes,
  spread: Minutes,
) -> Bool {
  a = @add_place(one)
  b = @add_place(other)
  if @find_road(a, b) is not none { return false }

  for (from, to) in [(a, b), (b, a)] {
    @road_ids[(from, to)] = @roads.size
    @roads.push(Road { from, to, minutes, spread })
  }

  true
}

// The quickest route on empty roads from `start` to each of `ends`, or none where there's no way.
pub fn RoadMap.routes(self, start: PlaceId, ends: [PlaceId]) -> List<Route?> {
  claim result.size == ends.size
  claim every i, found in result {
    if found is some(route) { leads(@roads, route, start, ends[i]) }
  }

  network = graph.Network.from_edges(@places.size, @roads.map(road => (road.from, road.to)))
    else panic("roads only join the map's own places")

  // allow(slow-guard): the list that it checks has one item.
  paths = network.shortest_paths([start], @roads.map(road => u32(road.minutes)))
  ends.map(end => {
    route = (try paths.path(end)).edges.map(edge => RoadId(edge))

    // The library doesn't claim that a path's edges join up.
    if not is_route(@roads, route, start, end) { panic("a route doesn't lead to its end") }
    route
  })
}
