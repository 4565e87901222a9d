// The stops that no traffic could spare a driver. Both kinds of floor rest on these, so a change to
// the driving rules that would put a floor too high breaks a proof here.
import ./depot { Departure, Depot, Site, Yard }
import ./depot_file { Limits }
import ./duty { Duty }
import ./model { Ending, State }
import ./roads { PlaceId, Road, RoadId, leads }
import ./traffic { Night, Traffic }

// The breaks that it takes to drive `over` minutes past the next one's time, counting up to three.
spec fn least_breaks(limits: Limits, over: Int) -> Int {
  stretch = limits.driving_before_break
  count = Int(over > 0) + Int(over > stretch) + Int(over > 2 * stretch)
  count * limits.break_minutes
}

// Whether there's room for that much driving by `minute`, with the breaks and the rests it takes. A
// rest stands in for one of the breaks.
pub spec fn could_drive(
  limits: Limits,
  from: State,
  driving: Int,
  minute: Int,
  may_rest: Bool,
) -> Bool {
  nonstop = from.now + driving
  idle = minute - nonstop
  spare = idle - least_breaks(limits, nonstop - from.stop_by)
  longer = limits.rest - limits.break_minutes
  spare >= 0
    and ((nonstop <= from.drive_by and minute <= from.shift_by)
      or (may_rest and idle >= limits.rest and spare >= longer))
    and (nonstop <= from.drive_by + limits.driving_per_shift or spare >= 2 * longer)
}

// What's known of a driver who has just reached a yard. `delivery` and `way_home` are floors under
// the minutes of driving that are left, and `minutes_away` under those before the driver is next at
// home.
pub spec data Prospect {
  arrived: State,
  dropped: Int,
  swap: Int,
  minutes_away: Int,
  delivery: Int,
  way_home: Int,
}

// Home is out of reach in this shift, so the driver's next rest is a stranding.
pub spec fn Prospect.is_rest_away(self) -> Bool {
  shift_left = @arrived.shift_by - max(@arrived.now, @dropped) - @swap
  @minutes_away > max(min(@arrived.drive_by - @arrived.now, shift_left), 0)
}

pub spec fn Prospect.allows(self, limits: Limits, end: Ending) -> Bool {
  hitched = @arrived.collect(limits, @dropped, @swap, @is_rest_away())
  could_drive(limits, hitched, @delivery, end.delivers, may_rest: true)
    and could_drive(
      limits,
      hitched,
      @delivery + @way_home,
      end.home,
      end.is_stranded or not @is_rest_away(),
    )
    and (end.is_stranded or not hitched.is_stranded)
}

pub spec fn clear_total(night: Night, route: [RoadId]) -> Int {
  claim result >= 0

  route.sum(road => night.clear_minutes(road))
}

pub spec fn avoids(roads: [Road], route: [RoadId], place: PlaceId) -> Bool {
  every id in route { roads.get(id)?.from != place }
}

// On empty roads, the way from the yard to the load's end doesn't pass home in under `minutes`.
pub spec fn stays_away(depot: Depot, yard: Site, to: Site, home: Site, minutes: Int) -> Bool {
  route = depot.way(yard, to)
  (yard.place != home.place or minutes <= 0) and every i, id in route {
    depot.map.roads.get(id)?.from != home.place or minutes <= depot.empty_minutes(route[..i])
  }
}

// The route doesn't pass home in under `minutes` of that night's driving.
spec fn is_away_for(
  depot: Depot,
  night: Night,
  route: [RoadId],
  home: PlaceId,
  minutes: Int,
) -> Bool {
  every i, id in route {
    depot.map.roads.get(id)?.from != home or minutes <= clear_total(night, route[..i])
  }
}

spec fn Prospect.is_of(
  self,
  depot: Depot,
  night: Night,
  own: Departure,
  other: Departure,
  yard: Yard,
) -> Bool {
  model.first_leg(depot, night, own, yard.site) == @arrived
    and model.first_leg(depot, night, other, yard.site)?.now == @dropped
    and @swap == yard.swap
    and (yard.site.place != own.load.home.place or @minutes_away <= 0)
    and is_away_for(
      depot,
      night,
      depot.way(yard.site, other.load.to),
      own.load.home.place,
      @minutes_away,
    )
    and @delivery <= clear_total(night, depot.way(yard.site, other.load.to))
    and @way_home <= clear_total(night, depot.way(other.load.to, own.load.home))
}

proof fn no_stop_is_spared(
  depot: Depot,
  night: Night,
  own: Departure,
  other: Departure,
  yard: Yard,
  prospect: Prospect,
) {
  require depot.has_site(other.load.to),
    depot.has_site(own.load.home),
    yard.swap <= depot.limits.shift
  require prospect.is_of(depot, night, own, other, yard)
  claim if model.half(depot, night, own, other, yard) is some(end) {
    prospect.allows(depot.limits, end)
  }

  (limits, home) = (depot.limits, own.load.home.place)
  first_leg_ends(depot, night, own, yard.site)

  is_away = prospect.is_rest_away()
  hitched = prospect.arrived.collect(limits, prospect.dropped, yard.swap, yard.site.place != home)
  (delivery, way_home) =
    (depot.way(yard.site, other.load.to), depot.way(other.load.to, own.load.home))
  along_route(depot, night, delivery, home, hitched, hitched, 0, is_away)
  if hitched.drive(depot, night, delivery, home) is some(delivered) {
    end_comes_last(depot.map.roads, way_home, other.load.to.place, home)
    along_route(
      depot,
      night,
      way_home,
      home,
      hitched,
      delivered,
      clear_total(night, delivery),
      is_away,
    )
  }
}

// A driver who never gets to the site counts as being there from the start.
pub spec fn arrival(
  depot: Depot,
  traffic: Traffic,
  departure: Departure,
  site: Site,
  number: Size,
) -> State {
  model.first_leg(depot, traffic.night(number), departure, site)
    else model.new_shift(depot.limits, departure.leaves, false)
}

pub spec fn Prospect.of(
  duty: Duty,
  number: Size,
  minutes_away: Int,
  delivery: Int,
  way_home: Int,
) -> Prospect {
  Prospect {
    arrived: arrival(duty.depot, duty.traffic, duty.own, duty.drop_site(), number),
    dropped: arrival(duty.depot, duty.traffic, duty.hauled, duty.drop_site(), number).now,
    swap: duty.yard?.swap else 0,
    minutes_away,
    delivery,
    way_home,
  }
}

// The same for a numbered night, on which the driver may never get home.
pub proof fn on_any_night(
  duty: Duty,
  number: Size,
  minutes_away: Size,
  delivery: Size,
  way_home: Size,
) {
  require duty.is_relay()
  require stays_away(
    duty.depot,
    duty.drop_site(),
    duty.hauled.load.to,
    duty.own.load.home,
    minutes_away,
  )
  require is_under_driving(duty, number, delivery, way_home)

  spec prospect = Prospect.of(duty, number, minutes_away, delivery, way_home)
  claim prospect.arrived.is_within(duty.depot.limits) and prospect.arrived.now >= duty.own.leaves
  claim prospect.allows(duty.depot.limits, duty.ending(number))

  (depot, night) = (duty.depot, duty.traffic.night(number))
  first_leg_ends(depot, night, duty.own, duty.drop_site())
  route = depot.way(duty.drop_site(), duty.hauled.load.to)
  prove every i in 0..route.size {
    depot.empty_minutes(route[..i]) <= clear_total(night, route[..i])
  } by {
    empty_roads_are_quickest(depot, duty.traffic, number, route[..i])
  }

  if duty.yard is some(yard) and model.half(depot, night, duty.own, duty.hauled, yard) is not none {
    no_stop_is_spared(depot, night, duty.own, duty.hauled, yard, prospect)
  }
}

pub spec fn is_under_driving(duty: Duty, number: Size, delivery: Int, way_home: Int) -> Bool {
  night = duty.traffic.night(number)
  delivery <= clear_total(night, duty.depot.way(duty.drop_site(), duty.hauled.load.to))
    and way_home <= clear_total(night, duty.depot.way(duty.hauled.load.to, duty.own.load.home))
}

// So 0 is a floor too.
pub proof fn time_runs_forward(duty: Duty, numbers: [Size]) {
  require duty.is_relay()
  claim duty.points(numbers) >= 0

  prove every number in numbers { duty.ending(number).home >= duty.own.leaves } by {
    on_any_night(duty, number, 0, 0, 0)
  }
}

pub proof fn empty_roads_are_quickest(
  depot: Depot,
  traffic: Traffic,
  number: Size,
  route: [RoadId],
) {
  require traffic.is_for(depot)
  claim depot.empty_minutes(route) <= clear_total(traffic.night(number), route)
}

pub proof fn first_leg_ends(depot: Depot, night: Night, departure: Departure, site: Site) {
  claim if model.first_leg(depot, night, departure, site) is some(end) {
    end.is_within(depot.limits) and departure.leaves <= end.now <= 2 * model.end_of_time
  }

  rested = model.new_shift(depot.limits, departure.leaves, false)
  along_route(
    depot,
    night,
    depot.way(departure.load.home, site),
    departure.load.home.place,
    rested,
    rested,
    0,
    false,
  )
}

proof fn end_comes_last(roads: [Road], route: [RoadId], start: PlaceId, end: PlaceId) {
  require leads(roads, route, start, end)
  claim avoids(roads, route, end)

  if route.first() is some(id) { end_comes_last(roads, route[1..], roads[id].to, end) }
}

// What stays true of a driver who has done at least that much driving since `start`.
spec fn has_come(limits: Limits, start: State, state: State, driving: Int, is_away: Bool) -> Bool {
  idle = state.now - start.now - driving
  spare = idle - least_breaks(limits, state.stop_by - start.stop_by - idle)
  longer = limits.rest - limits.break_minutes
  more_driving = state.drive_by - start.drive_by - idle
  is_same_shift = state.shift_by == start.shift_by and more_driving <= 0
  has_rested = idle >= limits.rest and spare >= longer and (state.is_stranded or not is_away)
  state.is_within(limits)
    and state.shift_by <= max(start.shift_by, 2 * model.end_of_time)
    and spare >= 0
    and (is_same_shift or has_rested)
    and (more_driving <= limits.driving_per_shift or spare >= 2 * longer)
    and (state.is_stranded or not start.is_stranded)
}

// Once the driver has done this much driving since `start`, a rest at home is too late to help.
spec fn too_far(start: State) -> Int {
  if start.is_stranded { 0 } else { min(start.drive_by, start.shift_by) - start.now + 1 }
}

proof fn along_route(
  depot: Depot,
  night: Night,
  route: [RoadId],
  home: PlaceId,
  start: State,
  state: State,
  driving: Int,
  is_away: Bool,
) {
  require has_come(depot.limits, start, state, driving, is_away)
  require not is_away or is_away_for(depot, night, route, home, too_far(start) - driving)
  claim if state.drive(depot, night, route, home) is some(end) {
    has_come(depot.limits, start, end, driving + clear_total(night, route), is_away)
  }

  if route.last() is some(id) {
    earlier = route[..route.size - 1]
    along_route(depot, night, earlier, home, start, state, driving, is_away)
    if state.drive(depot, night, earlier, home) is some(before) {
      along_road(
        depot,
        night,
        id,
        home,
        start,
        before,
        driving + clear_total(night, earlier),
        is_away,
      )
    }
  }
}

proof fn along_road(
  depot: Depot,
  night: Night,
  id: RoadId,
  home: PlaceId,
  start: State,
  state: State,
  driving: Int,
  is_away: Bool,
) {
  require has_come(depot.limits, start, state, driving, is_away)
  require not is_away or depot.map.roads.get(id)?.from != home or driving >= too_far(start)
  decreases max(model.end_of_time + 1 - state.now, 0)
  claim if state.drive_road(depot, night, id, home) is some(end) {
    has_come(depot.limits, start, end, driving + night.clear_minutes(id), is_away)
  }

  arrives = state.now + night.true_minutes(depot, id, state.now)
  if depot.map.roads.get(id) is some(road) and state.now <= model.end_of_time {
    stopped = state.stop(depot.limits, arrives, night.clear_minutes(id), road.from != home)
    along_road(depot, night, id, home, start, stopped, driving, is_away)
  }
}
