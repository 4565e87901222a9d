// One driver on one night, who keeps a diary. These are the rules that lanes.stet has to match.
import ./clock { max_minutes }
import ./depot { Departure, Depot, Site, max_route_roads }
import ./diary { Activity, Entry, inspect, is_at }
import ./model { State }
import ./roads { PlaceId, RoadId, leads }
import ./shift { Shift }
import ./traffic { Night, all_clear }

// Once the jams are over, a road or a swap takes at most one stop and its own time.
pub const longest_step = 2 * max_minutes

pub type Driver {
  pub readonly depot: read Depot,
  pub readonly night: read Night,
  pub readonly departure: read Departure,  // the load that the driver set out with, and when
  pub readonly place: PlaceId,
  pub readonly shift: Shift,
  pub readonly is_stranded: Bool = false,
  pub readonly diary: List<Entry> = [],
}
  claim @shift.limits == @depot.limits
  // The diary passes its inspection, and the driver's place and clock are what it makes them.
  claim inspect(@depot, @night, @departure, @diary) is some(found)
    and found.now == @shift.now
    and found.place == @place
    and found.on_duty == @shift.now - @shift.started
    and found.driven == @shift.driven
    and found.driven_since_break == @shift.driven_since_break
    and found.is_stranded == @is_stranded
  claim every method { @follows(old self) }

// This is the same driver, later on the same night.
pub spec fn Driver.follows(self, earlier: Driver) -> Bool {
  identical(@depot, earlier.depot)
    and identical(@night, earlier.night)
    and @departure == earlier.departure
    and @shift.now >= earlier.shift.now
    and earlier.diary.is_prefix_of(@diary)
}

pub spec fn Driver.was_at(self, minute: Int, place: PlaceId) -> Bool {
  is_at(@depot, @night, @departure, @diary, minute, place)
}

pub spec fn Driver.state(self) -> State {
  break_by = @shift.now + @depot.limits.driving_before_break - @shift.driven_since_break
  drive_by = @shift.now + @depot.limits.driving_per_shift - @shift.driven
  shift_by = @shift.started + @depot.limits.shift
  stop_by = min(break_by, min(drive_by, shift_by))
  State { now: @shift.now, stop_by, drive_by, shift_by, is_stranded: @is_stranded }
}

pub fn Driver.new(depot: Depot, night: Night, departure: Departure) -> Driver {
  Driver {
    depot,
    night,
    departure,
    place: departure.load.home.place,
    shift: Shift(depot.limits, departure.leaves),
  }
}

pub fn Driver.now(self) -> Size { @shift.now }

pub fn Driver.home(self) -> Site { @departure.load.home }

pub fn Driver.drive(edit self, from: Site, to: Site) {
  proved require @place == from.place, @depot.has_site(from), @depot.has_site(to)
  claim @place == to.place
  claim @now() <= max((old self).now(), all_clear) + max_route_roads * longest_step
  claim (old self).state().drive(@depot, @night, @depot.way(from, to), @home().place) == @state()

  depot = @depot
  route = depot.route(from, to)
  for i, road in route {
    invariant leads(@depot.map.roads, route[i..], @place, to.place)
    invariant @now() <= max((old self).now(), all_clear) + i * longest_step
    invariant (old self).state().drive(@depot, @night, route[..i], @home().place) == @state()

    @drive_road(road)
  }
}

// Stays at this stop until the next one is in reach, so a break is always at the last reachable
// stop. Nothing here looks at when the load is due.
fn Driver.drive_road(edit self, id: RoadId) {
  proved require @depot.map.roads.get(id) is some(road) and road.from == @place
  require Shift(@depot.limits, 0).can_drive(@night.clear[id])
  claim @place == @depot.map.roads[id].to
  claim @now() <= max((old self).now(), all_clear) + longest_step
  claim (old self).state().drive_road(@depot, @night, id, @home().place) == @state()

  spec whole = @state().drive_road(@depot, @night, id, @home().place)
  spec leaves_by = max(@now(), all_clear) + max_minutes
  loop {
    invariant @state().drive_road(@depot, @night, id, @home().place) == whole

    // After any stop, only a jam can keep the next one out of reach.
    invariant @now() == (old self).now() or @shift.can_drive(@night.clear[id])
    invariant @now() <= leaves_by
    decreases leaves_by - @now()

    from = @now()
    minutes = @night.road_minutes(@depot, id, from)
    if @shift.can_drive(minutes) {
      @shift.drive(minutes)
      note(edit @diary, from, @shift.now, @place, :drive(id))
      @place = @depot.map.roads[id].to
      return
    }

    if @shift.is_break_worthwhile(minutes, @night.clear[id]) {
      @shift.pause(@shift.limits.break_minutes)
      note(edit @diary, from, @shift.now, @place, :take_break)
    } else {
      @rest(not_before: from)
    }
  }
}

// Waits in a yard for the partner's trailer, which is left there at `dropped`, and hitches it up.
// A driver whose shift would end before that's done starts the rest at once.
pub fn Driver.collect(edit self, dropped: Size, swap: Size) {
  require swap <= @shift.limits.shift
  claim @now() >= max((old self).now(), dropped) + swap
  claim @now() <= max((old self).now(), dropped) + longest_step
  claim @state()
    == (old self).state().collect(@depot.limits, dropped, swap, @place != @home().place)

  arrived = @now()
  wait = max(dropped - arrived, 0)
  if @shift.has_time_for(wait + swap) {
    @shift.pause(wait)
    note(edit @diary, arrived, @shift.now, @place, :wait)
  } else {
    @rest(not_before: dropped)
  }

  from = @now()
  @shift.work(swap)
  note(edit @diary, from, @shift.now, @place, :hitch)
}

fn Driver.rest(edit self, not_before: Size) {
  (from, is_away) = (@now(), @place != @home().place)
  @shift.rest(not_before)
  note(edit @diary, from, @shift.now, @place, :rest)
  if is_away { @is_stranded = true }
}

fn note(edit diary: List<Entry>, from: Size, until: Size, place: PlaceId, activity: Activity) {
  if until > from { diary.push(Entry { from, until, place, activity }) }
}
