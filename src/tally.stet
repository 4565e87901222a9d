// Adds up what happens to trips over many nights, with the plain version.
import ./depot { Depot, Load }
import ./depot_file { Penalties }
import ./plain
import ./traffic { Night, Traffic }
import ./trip { Outcome, Trip }

// For one load, and the driver who sets out with it.
pub data Tally {
  // How many nights each thing went wrong.
  stranded: Size = 0,
  home_late: Size = 0,
  load_late: Size = 0,
  // Sums of the minutes from leaving until getting home, and until the load arrives.
  driver_minutes: Size = 0,
  load_minutes: Size = 0,
  // The latest that the driver got home, and the first night on which that happened.
  latest_home: Size = 0,
  worst_night: Size = 0,
}

// A tally for each of a trip's loads. A driver who goes alone leaves the second one empty.
pub type Tallies = [Tally; 2]

pub fn Tally.add(edit self, load: Load, night_number: Size, outcome: Outcome) {
  @stranded += Int(outcome.is_stranded)
  @home_late += Int(outcome.driver_home > load.home_by)
  @load_late += Int(outcome.load_arrives > load.due)
  @driver_minutes += outcome.driver_home - load.leaves
  @load_minutes += outcome.load_arrives - load.leaves
  @note_home(outcome.driver_home, night_number)
}

// The nights may come in any order.
pub fn Tally.note_home(edit self, minute: Size, night_number: Size) {
  if minute > @latest_home or (minute == @latest_home and night_number < @worst_night) {
    @latest_home = minute
    @worst_night = night_number
  }
}

// Adds in a trip's tallies from other nights.
pub fn join(edit tallies: Tallies, more: Tallies) {
  for i, other in more {
    edit total = tallies[i]
    total.stranded += other.stranded
    total.home_late += other.home_late
    total.load_late += other.load_late
    total.driver_minutes += other.driver_minutes
    total.load_minutes += other.load_minutes
    total.note_home(other.latest_home, other.worst_night)
  }
}

// The sum of a trip's points over all its nights.
pub fn total_points(tallies: Tallies, penalties: Penalties) -> Size {
  tallies.sum(each => {
    penalties.points(each.driver_minutes, each.stranded, each.home_late, each.load_late)
  })
}

pub fn add_night(edit tallies: Tallies, depot: Depot, trip: Trip, night: Night, number: Size) {
  for i, story in plain.play(depot, night, trip) {
    tallies[i].add(depot.loads[story.load], number, story.outcome)
  }
}

// Plays every trip on the same nights, which are numbered from 1.
pub fn play_all(depot: Depot, traffic: Traffic, trips: [Trip], nights: Size) -> List<Tallies> {
  var all = List.filled(trips.size, [Tally {}; 2])
  for number in 1..=nights {
    night = traffic.night(number)
    for i, trip in trips { add_night(edit all[i], depot, trip, night, number) }
  }

  all
}
