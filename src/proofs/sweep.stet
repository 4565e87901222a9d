// The terms and lemmas that sweep.stet's proofs use.
part of sweep

spec fn adds_nights(
  before: Tallies,
  after: Tallies,
  depot: Depot,
  traffic: Traffic,
  trip: Trip,
  numbers: [Size],
) -> Bool {
  every earlier: Played {
    if are_true(before, depot, traffic, trip, earlier.numbers) {
      are_true(after, depot, traffic, trip, earlier.numbers + numbers)
    }
  }
}

spec fn are_nights(drawn: [Night], traffic: Traffic, numbers: [Size]) -> Bool {
  drawn.size == numbers.size and every k, night in drawn { night == traffic.night(numbers[k]) }
}

spec fn shows(
  rows: OutcomeRows,
  departure: Departure,
  driver: Duty,
  hauler: Duty,
  nights: BlockNights,
) -> Bool {
  driver.own == departure and hauler.hauled == departure and every k, number in nights.counted() {
    rows.driver_home[k] == driver.ending(number).home
      and (rows.stranded[k] != 0) == driver.ending(number).is_stranded
      and rows.load_arrives[k] == hauler.ending(number).delivers
  }
}

spec fn has_lane(total: Tally, home: Row, numbers: NightNumbers) -> Bool {
  any k in 0..width {
    total.latest_home == home[k] and total.worst_night == numbers[k]
  }
}
