// A trip at chosen times fares just as it would with those times written into the file, and
// whatever the prices. Like the model, this is only for claims.
import ./depot { Departure, Depot, Site }
import ./duty { Duty }
import ./tally { Tallies, Tally, are_true }
import ./traffic { Traffic }
import ./trip { Trip }

// The two depots may have any loads, windows and penalties.
pub spec fn have_same_roads(one: Depot, other: Depot) -> Bool {
  one.limits == other.limits
    and one.map.roads == other.map.roads
    and one.jams_by_road == other.jams_by_road
    and every from: Site, to: Site { one.way(from, to) == other.way(from, to) }
}

// Their windows, usual times and prices for being late may differ.
spec fn are_departures_alike(one: Departure, other: Departure) -> Bool {
  one.load.home == other.load.home
    and one.load.to == other.load.to
    and one.leaves == other.leaves
    and one.load.due == other.load.due
    and one.load.home_by == other.load.home_by
}

spec fn are_duties_alike(one: Duty, other: Duty) -> Bool {
  have_same_roads(one.depot, other.depot)
    and identical(one.traffic, other.traffic)
    and one.yard == other.yard
    and are_departures_alike(one.own, other.own)
    and are_departures_alike(one.hauled, other.hauled)
}

pub proof fn windows_change_no_figure(
  tallies: Tallies,
  depot: Depot,
  trip: Trip,
  rewritten: Depot,
  same_trip: Trip,
  traffic: Traffic,
  numbers: [Size],
) {
  require (trip is :alone(_)) == (same_trip is :alone(_))
  require every which in 0..2 {
    Duty.of(depot, traffic, trip, which) is some(one)
      and Duty.of(rewritten, traffic, same_trip, which) is some(other)
      and are_duties_alike(one, other)
  }

  claim are_true(tallies, depot, traffic, trip, numbers)
    == are_true(tallies, rewritten, traffic, same_trip, numbers)

  if Duty.of(depot, traffic, trip, 0) is some(first)
      and Duty.of(depot, traffic, trip, 1) is some(second)
      and Duty.of(rewritten, traffic, same_trip, 0) is some(same_first)
      and Duty.of(rewritten, traffic, same_trip, 1) is some(same_second) {
    same_tally(tallies[0], first, second, same_first, same_second, numbers)
    same_tally(tallies[1], second, first, same_second, same_first, numbers)
  }
}

// Of all the prices for being late, the depot's included, only that of the load that a driver
// delivers is in the driver's points, and only for the nights on which that load is late.
pub proof fn a_price_is_only_for_its_load(one: Duty, other: Duty, numbers: [Size]) {
  require are_duties_alike(one, other)
  require one.depot.penalties.stranded == other.depot.penalties.stranded,
    one.depot.penalties.home_late == other.depot.penalties.home_late
  claim one.points(numbers) - other.points(numbers)
    == numbers.count(number => one.ending(number).delivers > one.hauled.load.due)
      * (one.hauled.load.late_price - other.hauled.load.late_price)

  prove every number in numbers { one.ending(number) == other.ending(number) } by {
    same_ending(one, other, number)
  }
}

proof fn same_tally(
  total: Tally,
  driver: Duty,
  hauler: Duty,
  same_driver: Duty,
  same_hauler: Duty,
  numbers: [Size],
) {
  require are_duties_alike(driver, same_driver), are_duties_alike(hauler, same_hauler)
  claim total.is_of(driver, hauler, numbers) == total.is_of(same_driver, same_hauler, numbers)

  same_ending(driver, same_driver, total.worst_night)
  prove every number in numbers {
    driver.ending(number) == same_driver.ending(number)
      and hauler.ending(number) == same_hauler.ending(number)
  } by {
    same_ending(driver, same_driver, number)
    same_ending(hauler, same_hauler, number)
  }
}

proof fn same_ending(one: Duty, other: Duty, number: Size) {
  require are_duties_alike(one, other)
  claim one.ending(number) == other.ending(number)
}
