// What may be a slip in a depot's file, but is no reason to refuse it.
import ./depot { Depot }

// Each warning is one line.
pub fn of(depot: Depot) -> List<Text> {
  places = unused_dead_ends(depot).map(name => "\"{name}\"").join(", ")
  if places.is_empty() { return [] }
  ["check the spelling of {places}: on only one road, with no yard or load there"]
}

// A misspelled end of a road is one of these, but so is a customer with no load tonight.
fn unused_dead_ends(depot: Depot) -> List<Text> {
  var roads_out = List.filled(depot.map.places.size, 0)
  for road in depot.map.roads { roads_out[road.from] += 1 }

  var used = Set.of(depot.yards.map(yard => yard.site.place))
  for load in depot.loads { used.extend([load.home.place, load.to.place]) }

  var names = List<Text>()
  for place, name in depot.map.places {
    if roads_out[place] == 1 and not used.has(place) { names.push(name) }
  }

  names
}
