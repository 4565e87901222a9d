// A trip at chosen times fares just as it would with those times written into the file. Like the
// model, this is only for claims.
import ./depot { Depot, Load, Site }
import ./duty { Duty }
import ./model { State }
import ./roads { PlaceId, RoadId }
import ./tally { Tallies, Tally, are_true }
import ./traffic { Night, Traffic }
import ./trip { Trip }

// The two depots may have any loads, windows and penalties.
pub spec fn have_same_roads(one: Depot, other: Depot) -> Bool {
  one.limits == other.limits
    and one.map.roads == other.map.roads
    and one.jams_by_road == other.jams_by_road
    and every from: Site, to: Site { one.way(from, to) == other.way(from, to) }
}

// Their windows and usual times may differ.
spec fn are_loads_alike(one: Load, other: Load) -> Bool {
  one.home == other.home
    and one.to == other.to
    and one.leaves == other.leaves
    and one.due == other.due
    and one.home_by == other.home_by
}

spec fn are_duties_alike(one: Duty, other: Duty) -> Bool {
  have_same_roads(one.depot, other.depot)
    and identical(one.traffic, other.traffic)
    and one.yard == other.yard
    and are_loads_alike(one.own, other.own)
    and are_loads_alike(one.hauled, other.hauled)
}

pub proof fn windows_change_no_figure(
  tallies: Tallies,
  depot: Depot,
  trip: Trip,
  rewritten: Depot,
  same_trip: Trip,
  traffic: Traffic,
  numbers: [Size],
) {
  require (trip is :alone(_)) == (same_trip is :alone(_))
  require every which in 0..2 {
    Duty.of(depot, traffic, trip, which) is some(one)
      and Duty.of(rewritten, traffic, same_trip, which) is some(other)
      and are_duties_alike(one, other)
  }

  claim are_true(tallies, depot, traffic, trip, numbers)
    == are_true(tallies, rewritten, traffic, same_trip, numbers)

  if Duty.of(depot, traffic, trip, 0) is some(first)
      and Duty.of(depot, traffic, trip, 1) is some(second)
      and Duty.of(rewritten, traffic, same_trip, 0) is some(same_first)
      and Duty.of(rewritten, traffic, same_trip, 1) is some(same_second) {
    same_tally(tallies[0], first, second, same_first, same_second, numbers)
    same_tally(tallies[1], second, first, same_second, same_first, numbers)
  }
}

proof fn same_tally(
  total: Tally,
  driver: Duty,
  hauler: Duty,
  same_driver: Duty,
  same_hauler: Duty,
  numbers: [Size],
) {
  require are_duties_alike(driver, same_driver), are_duties_alike(hauler, same_hauler)
  claim total.is_of(driver, hauler, numbers) == total.is_of(same_driver, same_hauler, numbers)

  same_ending(driver, same_driver, total.worst_night)
  prove every number in numbers {
    driver.ending(number) == same_driver.ending(number)
      and hauler.ending(number) == same_hauler.ending(number)
  } by {
    same_ending(driver, same_driver, number)
    same_ending(hauler, same_hauler, number)
  }
}

proof fn same_ending(one: Duty, other: Duty, number: Size) {
  require are_duties_alike(one, other)
  claim one.ending(number) == other.ending(number)

  night = one.traffic.night(number)
  prove every state: State, from: Site, to: Site, home: PlaceId {
    state.drive(one.depot, night, one.depot.way(from, to), home)
      == state.drive(other.depot, night, other.depot.way(from, to), home)
  } by {
    same_drive(one.depot, other.depot, night, state, one.depot.way(from, to), home)
  }
}

proof fn same_drive(
  one: Depot,
  other: Depot,
  night: Night,
  state: State,
  route: [RoadId],
  home: PlaceId,
) {
  require have_same_roads(one, other)
  claim state.drive(one, night, route, home) == state.drive(other, night, route, home)

  if route.last() is some(id) {
    earlier = route[..route.size - 1]
    same_drive(one, other, night, state, earlier, home)
    if state.drive(one, night, earlier, home) is some(before) {
      same_road(one, other, night, before, id, home)
    }
  }
}

proof fn same_road(
  one: Depot,
  other: Depot,
  night: Night,
  state: State,
  id: RoadId,
  home: PlaceId,
) {
  require have_same_roads(one, other)
  decreases max(model.end_of_time + 1 - state.now, 0)
  claim state.drive_road(one, night, id, home) == state.drive_road(other, night, id, home)

  arrives = state.now + night.true_minutes(one, id, state.now)
  if one.map.roads.get(id) is some(road) and state.now <= model.end_of_time {
    stopped = state.stop(one.limits, arrives, night.clear_minutes(id), road.from != home)
    same_road(one, other, night, stopped, id, home)
  }
}
