// What may be a slip in a depot's file, but is no reason to refuse it.
import ./depot { Depot, JamId }
import ./roads { PlaceId }

// Each warning is one line.
pub fn of(depot: Depot) -> List<Text> {
  var found = List<Text>()
  places = unused_dead_ends(depot).map(name => "\"{name}\"").join(", ")
  if not places.is_empty() {
    found.push("check the spelling of {places}: on only one road, with no yard or load there")
  }

  found + missing_stops(depot)
}

// A misspelled end of a road is one of these, but so is a customer with no load tonight.
fn unused_dead_ends(depot: Depot) -> List<Text> {
  var roads_out = List.filled(depot.map.places.size, 0)
  for road in depot.map.roads { roads_out[road.from] += 1 }

  var used = Set.of(depot.yards.map(yard => yard.site.place))
  for load in depot.loads { used.extend([load.home.place, load.to.place]) }

  var names = List<Text>()
  for place, name in depot.map.places {
    if roads_out[place] == 1 and not used.has(place) { names.push(name) }
  }

  names
}

// Nobody enters a road whose end is out of reach, so a small delay can close it until the jam is
// over. A delay that's longer than the road itself is taken to be meant as a closure.
fn missing_stops(depot: Depot) -> List<Text> {
  reach = depot.limits.reach()
  var found = List<Text>(), seen = Set<(JamId, PlaceId, PlaceId)>()
  for road_id, road in depot.map.roads {
    for jam_id in depot.jams_by_road[road_id] {
      jam = depot.jams[jam_id]
      longest = road.minutes + road.spread + jam.delay.1
      if longest <= reach or jam.delay.1 > road.minutes { continue }

      // A road's two directions share one warning.
      if not seen.add((jam_id, min(road.from, road.to), max(road.from, road.to))) { continue }
      name = "the road between {depot.place_name(road.from)} and {depot.place_name(road.to)}"
      found.push(
        "in the jam {jam.name}, {name} can take {longest} minutes, but a driver has to stop after {reach}: add a stop along it"
      )
    }
  }

  found
}
