import random

// A, B and C form a triangle whose longest side is A to C. X and Y are on an island.
fn triangle() -> RoadMap {
  var map = RoadMap()
  for (one, other, minutes) in [("A", "B", 30), ("C", "B", 40), ("A", "C", 71), ("X", "Y", 5)] {
    _ = map.join(one, other, minutes, 0)
  }

  map
}

// The places that the quickest route reaches, in order.
fn places_on_the_way(from: Str, to: Str) -> Text? {
  map = triangle()
  routes = map.routes(try map.find_place(from), [try map.find_place(to)])
  route = try routes[0]
  route.map(road => map.places[map.roads[road].to]).join(" ")
}

test "a route is the quickest way, in either direction" {
  expect places_on_the_way("A", "C") == "B C"
  expect places_on_the_way("C", "A") == "B A"
  expect places_on_the_way("A", "A") == ""
  expect places_on_the_way("A", "Y") is none
}

test "two places are joined only once" {
  var map = triangle()
  expect not map.join("B", "A", 10, 0)
  expect map.roads.size == 8
}

test "the check of a route finds a gap, a wrong end, and a way past the end" {
  roads = triangle().roads
  (a, b, c) = (0, 1, 2)
  (a_to_b, c_to_b, b_to_c) = (0, 2, 3)
  expect is_route(roads, [a_to_b, b_to_c], a, c)
  expect not is_route(roads, [b_to_c], a, c)
  expect not is_route(roads, [a_to_b], a, c)
  expect not is_route(roads, [a_to_b, b_to_c, c_to_b], a, b)
}

test "on any map, no way is quicker on empty roads than the route" (seed: u64) {
  var rng = random.new(seed), map = RoadMap()
  for _ in 0..rng.between(1, 16) {
    one = rng.below(8)
    other = (one + rng.between(1, 7)) % 8
    _ = map.join("P{one}", "P{other}", rng.between(1, 20), spread: rng.below(40))
  }

  places = List.filled_by(map.places.size, place => PlaceId(place))
  minutes = map.routes(0, places)
    .map(found => found.map(route => route.sum(id => Int(map.roads[id].minutes))))

  // No road is a short cut to its end, or leads to a place that has no route.
  expect minutes[0] == 0
  for road in map.roads {
    before = minutes[road.from] else continue
    expect minutes[road.to] is some(after) and after <= before + road.minutes
  }
}
