// One driver on one night, who keeps a diary. These are the rules that lanes.stet has to match.
import ./depot { Depot, Load, Site }
import ./roads { PlaceId, RoadId }
import ./shift { Shift }
import ./traffic { Night }

pub type Activity = drive(RoadId) | take_break | rest | wait | hitch

// `place` is where the activity began.
pub data Entry { from: Size, until: Size, place: PlaceId, activity: Activity }

pub type Driver {
  home: Site,
  site: Site,
  pub readonly shift: Shift,
  pub readonly is_stranded: Bool = false,
  pub readonly diary: List<Entry> = [],
}

pub fn Driver.new(depot: Depot, load: Load) -> Driver {
  Driver { home: load.home, site: load.home, shift: Shift(depot.limits, load.leaves) }
}

pub fn Driver.now(self) -> Size { @shift.now }

pub fn Driver.drive_to(edit self, depot: Depot, night: Night, end: Site) {
  claim @now() >= (old self).now()

  for road in depot.route(@site, end) { @drive_road(depot, night, road) }
  @site = end
}

// Stays at this stop until the next one is in reach, so a break is always at the last reachable
// stop. Nothing here knows when the load is due.
fn Driver.drive_road(edit self, depot: Depot, night: Night, road: RoadId) {
  claim @now() >= (old self).now()

  stop = depot.map.roads[road].from
  loop {
    from = @now()
    minutes = night.road_minutes(depot, road, from)
    if @shift.can_drive(minutes) {
      @shift.drive(minutes)
      return @note(from, stop, :drive(road))
    }

    if @shift.is_break_worthwhile(minutes, night.clear[road]) {
      @shift.pause(@shift.limits.break_minutes)
      @note(from, stop, :take_break)
    } else {
      @rest(stop, not_before: from)
    }
  }
}

// Waits in a yard for the partner's trailer, which is left there at `dropped`, and hitches it up.
// A driver whose shift would end before that's done starts the rest at once.
pub fn Driver.collect(edit self, dropped: Size, swap: Size) {
  require swap <= @shift.limits.shift
  claim @now() >= max((old self).now(), dropped) + swap

  arrived = @now()
  wait = max(dropped - arrived, 0)
  if @shift.has_time_for(wait + swap) {
    @shift.pause(wait)
    @note(arrived, @site.place, :wait)
  } else {
    @rest(@site.place, not_before: dropped)
  }

  from = @now()
  @shift.work(swap)
  @note(from, @site.place, :hitch)
}

fn Driver.rest(edit self, place: PlaceId, not_before: Size) {
  from = @now()
  @shift.rest(not_before)
  @note(from, place, :rest)
  if place != @home.place { @is_stranded = true }
}

fn Driver.note(edit self, from: Size, place: PlaceId, activity: Activity) {
  if @now() > from { @diary.push(Entry { from, until: @now(), place, activity }) }
}
