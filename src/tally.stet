// Adds up what happens to trips over many nights, with the plain version.
import ./depot { Departure, Depot }
import ./depot_file { Penalties }
import ./duty { Duty, Played }
import ./nights { numbered }
import ./plain
import ./traffic { Night, Traffic }
import ./trip { Outcome, Trip }

// For one load, and the driver who sets out with it.
pub data Tally {
  // How many nights each thing went wrong.
  stranded: Size = 0,
  home_late: Size = 0,
  load_late: Size = 0,
  // Sums of the minutes from leaving until getting home, and until the load arrives.
  driver_minutes: Size = 0,
  load_minutes: Size = 0,
  // The latest that the driver got home, and the first night on which that happened.
  latest_home: Size = 0,
  worst_night: Size = 0,
}

// A tally for each of a trip's loads. A driver who goes alone leaves the second one empty.
pub type Tallies = [Tally; 2]

// The tally has the model's figures for those nights. `hauler` is whoever delivers the load.
pub spec fn Tally.is_of(self, driver: Duty, hauler: Duty, numbers: [Size]) -> Bool {
  opaque

  @stranded == driver.stranded(numbers)
    and @home_late == driver.home_late(numbers)
    and @load_late == hauler.load_late(numbers)
    and @driver_minutes == driver.driver_minutes(numbers)
    and @load_minutes == hauler.load_minutes(numbers)
    and @has_worst_of(driver, numbers)
}

pub spec fn Tally.has_worst_of(self, driver: Duty, numbers: [Size]) -> Bool {
  is_blank = @latest_home == 0 and @worst_night == 0
  (is_blank or (numbers.has(@worst_night) and driver.ending(@worst_night).home == @latest_home))
    and not @is_beaten_by(0, 0)
    and every number in numbers { not @is_beaten_by(driver.ending(number).home, number) }
}

pub spec fn Tally.is_beaten_by(self, minute: Int, number: Size) -> Bool {
  minute > @latest_home or (minute == @latest_home and number < @worst_night)
}

pub spec fn are_true(
  tallies: Tallies,
  depot: Depot,
  traffic: Traffic,
  trip: Trip,
  numbers: [Size],
) -> Bool {
  opaque

  first = Duty.of(depot, traffic, trip, 0) else return tallies == [Tally {}; 2]
  second = Duty.of(depot, traffic, trip, 1) else return false
  tallies[0].is_of(first, second, numbers)
    and if trip is :alone(_) {
      tallies[1] == Tally {}
    } else {
      tallies[1].is_of(second, first, numbers)
    }
}

pub spec fn are_all_true(
  all: [Tallies],
  depot: Depot,
  traffic: Traffic,
  trips: [Trip],
  numbers: [Size],
) -> Bool {
  all.size == trips.size
    and every i, trip in trips { are_true(all[i], depot, traffic, trip, numbers) }
}

pub proof fn order_is_ignored(
  tallies: Tallies,
  depot: Depot,
  traffic: Traffic,
  trip: Trip,
  one: [Size],
  other: [Size],
) {
  about are_true(tallies, depot, traffic, trip, one), is_permutation(one, other)

  require are_true(tallies, depot, traffic, trip, one), is_permutation(one, other)

  claim are_true(tallies, depot, traffic, trip, other)

  prove every tally: Tally, driver: Duty, hauler: Duty {
    if tally.is_of(driver, hauler, one) { tally.is_of(driver, hauler, other) }
  } by {
    duty.any_order(driver, one, other)
    duty.any_order(hauler, one, other)
  }
}

// So two versions whose tallies are both true agree.
pub proof fn only_one_is_true(
  one: Tallies,
  other: Tallies,
  depot: Depot,
  traffic: Traffic,
  trip: Trip,
  numbers: [Size],
) {
  require are_true(one, depot, traffic, trip, numbers),
    are_true(other, depot, traffic, trip, numbers)
  claim one == other
}

pub fn Tally.add(edit self, departure: Departure, night_number: Size, outcome: Outcome) {
  claim every driver: Duty, hauler: Duty, earlier: Played {
    is_true = driver.own == departure
      and hauler.hauled == departure
      and outcome.driver_home == driver.ending(night_number).home
      and outcome.is_stranded == driver.ending(night_number).is_stranded
      and outcome.load_arrives == hauler.ending(night_number).delivers
    if is_true and (old self).is_of(driver, hauler, earlier.numbers) {
      @is_of(driver, hauler, earlier.numbers + [night_number])
    }
  }

  @stranded += Int(outcome.is_stranded)
  @home_late += Int(outcome.driver_home > departure.load.home_by)
  @load_late += Int(outcome.load_arrives > departure.load.due)
  @driver_minutes += outcome.driver_home - departure.leaves
  @load_minutes += outcome.load_arrives - departure.leaves
  @note_home(outcome.driver_home, night_number)
}

// The nights may come in any order.
pub fn Tally.note_home(edit self, minute: Size, night_number: Size) {
  if minute > @latest_home or (minute == @latest_home and night_number < @worst_night) {
    @latest_home = minute
    @worst_night = night_number
  }
}

// Adds in a trip's tallies from other nights.
pub fn join(edit tallies: Tallies, more: Tallies) {
  claim every depot: Depot, traffic: Traffic, trip: Trip, earlier: Played, later: Played {
    if are_true(old tallies, depot, traffic, trip, earlier.numbers)
        and are_true(more, depot, traffic, trip, later.numbers) {
      are_true(tallies, depot, traffic, trip, earlier.numbers + later.numbers)
    }
  }

  tallies[0].join(more[0])
  tallies[1].join(more[1])
}

pub fn join_all(edit all: [Tallies], more: [Tallies]) {
  claim every depot: Depot, traffic: Traffic, trips: List<Trip>, earlier: Played, later: Played {
    if are_all_true(old all, depot, traffic, trips, earlier.numbers)
        and are_all_true(more, depot, traffic, trips, later.numbers) {
      are_all_true(all, depot, traffic, trips, earlier.numbers + later.numbers)
    }
  }

  for i, tallies in more { join(edit all[i], tallies) }
}

fn Tally.join(edit self, other: Tally) {
  claim every driver: Duty, hauler: Duty, earlier: Played, later: Played {
    if (old self).is_of(driver, hauler, earlier.numbers)
        and other.is_of(driver, hauler, later.numbers) {
      @is_of(driver, hauler, earlier.numbers + later.numbers)
    }
  }

  @stranded += other.stranded
  @home_late += other.home_late
  @load_late += other.load_late
  @driver_minutes += other.driver_minutes
  @load_minutes += other.load_minutes
  @note_home(other.latest_home, other.worst_night)
}

// The sum of a trip's points over all its nights.
pub fn total_points(tallies: Tallies, depot: Depot, trip: Trip) -> Size {
  claim every traffic: Traffic, played: Played {
    if are_true(tallies, depot, traffic, trip, played.numbers) {
      result == duty.trip_points(depot, traffic, trip, played.numbers)
    }
  }

  match trip {
    :alone(id) => tallies[0].points(depot.penalties, depot.departures[id])
    :relay(relay) => tallies[0].points(depot.penalties, depot.departures[relay.outbound])
      + tallies[1].points(depot.penalties, depot.departures[relay.inbound])
  }
}

fn Tally.points(self, penalties: Penalties, departure: Departure) -> Size {
  penalties.driver_points(@driver_minutes, @stranded, @home_late)
    + @load_late * departure.load.late_price
}

pub fn add_night(edit tallies: Tallies, depot: Depot, trip: Trip, night: Night, number: Size) {
  claim every traffic: Traffic, earlier: Played {
    if night == traffic.night(number)
        and are_true(old tallies, depot, traffic, trip, earlier.numbers) {
      are_true(tallies, depot, traffic, trip, earlier.numbers + [number])
    }
  }

  stories = plain.play(depot, night, trip)
  prove stories.size == trip.departures().size,
    every i, story in stories { story.departure == trip.departures()[i] }
  tallies[0].add(depot.departures[stories[0].departure], number, stories[0].outcome)
  if stories.get(1) is some(story) {
    tallies[1].add(depot.departures[story.departure], number, story.outcome)
  }
}

// Plays every trip on the same nights, which are numbered from 1.
pub fn play_all(depot: Depot, traffic: Traffic, trips: [Trip], nights: Size) -> List<Tallies> {
  claim are_all_true(result, depot, traffic, trips, numbered(1, nights))

  var all = List.filled(trips.size, [Tally {}; 2])
  for done in 0..nights {
    invariant are_all_true(all, depot, traffic, trips, numbered(1, done))

    number = done + 1
    night = traffic.night(number)
    for i, trip in trips {
      invariant all.size == trips.size and every j, each in trips {
        are_true(all[j], depot, traffic, each, numbered(1, if j < i { number } else { done }))
      }

      add_night(edit all[i], depot, trip, night, number)
    }
  }

  all
}
