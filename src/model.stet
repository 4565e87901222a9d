// Every time in a trip, in exact arithmetic. None of this is ever run. The plain version and the
// lanes are each proved to give these times, and the floors to be under them.
import ./depot { Departure, Depot, Site, Yard }
import ./depot_file { Limits }
import ./roads { PlaceId, RoadId }
import ./traffic { Night }
import ./trip { Outcome, Trip }

// Each limit is the minute at which a driver who never stopped would reach it.
pub spec data State {
  now: Int,
  stop_by: Int,   // the earliest of the next break and the two below
  drive_by: Int,  // the end of the shift's driving
  shift_by: Int,
  is_stranded: Bool,
}

pub spec fn State.is_within(self, limits: Limits) -> Bool {
  @now <= @stop_by <= min(@now + limits.driving_before_break, min(@drive_by, @shift_by))
    and @drive_by <= @now + limits.driving_per_shift
    and @shift_by <= @now + limits.shift
}

pub spec fn new_shift(limits: Limits, now: Int, is_stranded: Bool) -> State {
  drive_by = now + limits.driving_per_shift
  shift_by = now + limits.shift
  stop_by = min(now + limits.driving_before_break, min(drive_by, shift_by))
  State { now, stop_by, drive_by, shift_by, is_stranded }
}

// Stands still, within the shift.
spec fn State.idle(self, limits: Limits, minutes: Int, is_break: Bool) -> State {
  now = @now + minutes
  drive_by = @drive_by + minutes
  break_by = if is_break { now + limits.driving_before_break } else { @stop_by + minutes }
  State { ..self, now, drive_by, stop_by: min(break_by, min(drive_by, @shift_by)) }
}

// Takes a break or a rest, before a road whose end is out of reach.
pub spec fn State.stop(self, limits: Limits, arrives: Int, clear: Int, is_away: Bool) -> State {
  soonest = @now + clear
  if soonest <= @drive_by and max(arrives, soonest + limits.break_minutes) <= @shift_by {
    @idle(limits, limits.break_minutes, is_break: true)
  } else {
    new_shift(limits, @now + limits.rest, @is_stranded or is_away)
  }
}

// Waits for the partner's trailer, and hitches it up.
pub spec fn State.collect(self, limits: Limits, dropped: Int, swap: Int, is_away: Bool) -> State {
  wait = max(dropped - @now, 0)
  ready = if @now + wait + swap <= @shift_by {
    @idle(limits, wait, is_break: wait >= limits.break_minutes)
  } else {
    new_shift(limits, max(@now + limits.rest, dropped), @is_stranded or is_away)
  }

  ready.idle(limits, swap, is_break: false)
}

// No clock in the program gets past this.
pub const end_of_time = 1 << 56

// This and the functions below return none if the driver would be held at a stop for ever.
pub spec fn State.drive_road(
  self,
  depot: Depot,
  night: Night,
  id: RoadId,
  home: PlaceId,
) -> State? {
  decreases max(end_of_time + 1 - @now, 0)

  road = try depot.map.roads.get(id)
  arrives = @now + night.true_minutes(depot, id, @now)
  if arrives <= @stop_by { return State { ..self, now: arrives } }
  if @now > end_of_time { return none }
  @stop(depot.limits, arrives, night.clear_minutes(id), road.from != home)
    .drive_road(depot, night, id, home)
}

pub spec fn State.drive(
  self,
  depot: Depot,
  night: Night,
  route: [RoadId],
  home: PlaceId,
) -> State? {
  last = route.last() else return self
  before = try @drive(depot, night, route[..route.size - 1], home)
  before.drive_road(depot, night, last, home)
}

// A driver who has set out with the load, and driven those roads.
pub spec fn set_out(depot: Depot, night: Night, departure: Departure, route: [RoadId]) -> State? {
  new_shift(depot.limits, departure.leaves, false)
    .drive(depot, night, route, departure.load.home.place)
}

pub spec fn first_leg(depot: Depot, night: Night, departure: Departure, end: Site) -> State? {
  set_out(depot, night, departure, depot.way(departure.load.home, end))
}

// How a driver's night ends. In a relay, it's the partner's load that the driver delivers.
pub spec data Ending { delivers: Int, home: Int, is_stranded: Bool }

// Hauls a trailer between two sites, and then drives home.
pub spec fn State.finish(
  self,
  depot: Depot,
  night: Night,
  from: Site,
  to: Site,
  home: Site,
) -> Ending? {
  delivered = try @drive(depot, night, depot.way(from, to), home.place)
  back = try delivered.drive(depot, night, depot.way(to, home), home.place)
  Ending { delivers: delivered.now, home: back.now, is_stranded: back.is_stranded }
}

pub spec fn alone(depot: Depot, night: Night, departure: Departure) -> Ending? {
  new_shift(depot.limits, departure.leaves, false)
    .finish(depot, night, departure.load.home, departure.load.to, departure.load.home)
}

// The part in a relay of the driver who sets out with `own`.
pub spec fn half(
  depot: Depot,
  night: Night,
  own: Departure,
  other: Departure,
  yard: Yard,
) -> Ending? {
  arrived = try first_leg(depot, night, own, yard.site)
  partner = try first_leg(depot, night, other, yard.site)
  arrived.collect(depot.limits, partner.now, yard.swap, yard.site.place != own.load.home.place)
    .finish(depot, night, yard.site, other.load.to, own.load.home)
}

// For the driver of the trip's first load, or of its second.
pub spec fn ending(depot: Depot, night: Night, trip: Trip, which: Int) -> Ending? {
  match trip {
    :alone(id) => alone(depot, night, try depot.departures.get(id))
    :relay(relay) => {
      outbound = try depot.departures.get(relay.outbound)
      inbound = try depot.departures.get(relay.inbound)
      yard = try depot.yards.get(relay.yard)
      if which == 0 {
        half(depot, night, outbound, inbound, yard)
      } else {
        half(depot, night, inbound, outbound, yard)
      }
    }
  }
}

// This fixes every field of the outcome, so two versions that both meet it agree.
pub spec fn is_outcome(
  depot: Depot,
  night: Night,
  trip: Trip,
  which: Int,
  outcome: Outcome,
) -> Bool {
  ending(depot, night, trip, which) is some(own)
    and ending(depot, night, trip, 1 - which) is some(partner)
    and outcome.load_arrives == partner.delivers
    and outcome.driver_home == own.home
    and outcome.is_stranded == own.is_stranded
}
