// The vector version of driver.stet: one driver on 32 nights at once, a night in each lane.
//
// Times are 16-bit, and the arithmetic uses the wrapping operators only to leave out overflow
// guards. Nothing does wrap. Every length of time in a depot is at most 6,000 minutes, and play
// stops as soon as a shift starts after `horizon`. So a driver's time is at most 26,000, the end of
// a rest at most 32,000, and a road's time or a jam's end at most 12,000.
import ./depot { Depot }
import ./depot_file { Limits }
import ./roads { PlaceId, RoadId }
import ./traffic { Night }

pub const width = 32
pub type Row = [i16; width]

// A bit for each lane.
pub type Mask = u32

pub inline fn bit(lane: Int, is_set: Bool) -> Mask {
  if is_set { Mask(1) << lane } else { 0 }
}

pub inline fn has_lane(mask: Mask, lane: Int) -> Bool { ((mask >> lane) & 1) != 0 }

// About two weeks. Only an absurd trip gets that far, and it's left to the plain version.
const horizon = 20_000

// A night without the jam has zeros in its lane.
data JamRows { start: Row, end: Row, delay: Row }

data RoadRows { clear: Row, from: PlaceId, jams: List<JamRows> }

// The traffic of `width` nights, turned so that each number is a row.
pub type TrafficRows { roads: List<RoadRows> }

pub fn TrafficRows.new(depot: Depot, nights: [Night]) -> TrafficRows {
  require nights.size == width

  jams = List.filled_by(depot.jams.size, id => jam_rows(nights, id))
  TrafficRows {
    roads: List.filled_by(depot.map.roads.size, road => {
      var clear: Row = [0; width]
      for k in 0..width { clear[k] = i16(nights[k].clear[road]) }
      RoadRows {
        clear,
        from: depot.map.roads[road].from,
        jams: depot.jams_by_road[road].filter_map(id => jams[id]),
      }
    }),
  }
}

// Returns none if the jam happens on none of the nights.
fn jam_rows(nights: [Night], id: Size) -> JamRows? {
  if nights.all(night => night.jams[id] is none) { return none }
  var rows = JamRows { start: [0; width], end: [0; width], delay: [0; width] }
  for k, night in nights {
    jam = night.jams[id] else continue
    rows.start[k] = i16(jam.start)
    rows.end[k] = i16(jam.start + jam.lasts)
    rows.delay[k] = i16(jam.delay)
  }

  rows
}

// Each limit is kept as the minutes that are left of it.
pub data DriverRows {
  now: Row,
  until_break: Row,
  driving_left: Row,
  shift_left: Row,
  stranded: Mask,
}

pub inline fn DriverRows.new(limits: Limits, leaves: i16) -> DriverRows {
  DriverRows {
    now: [leaves; width],
    until_break: [i16(limits.driving_before_break); width],
    driving_left: [i16(limits.driving_per_shift); width],
    shift_left: [i16(limits.shift); width],
    stranded: 0,
  }
}

// Returns false if a lane has passed the horizon. The rows are then of no use.
pub inline fn DriverRows.drive(
  edit self,
  limits: Limits,
  traffic: TrafficRows,
  route: [RoadId],
  home: PlaceId,
) -> Bool {
  for id in route {
    road = traffic.roads[id]
    loop {
      minutes = road.minutes(@now)
      var held: Mask = 0
      for k in 0..width { held |= bit(k, minutes[k] > @reach(k)) }

      // The lanes leave together. One that could go already is unchanged by the others' stops.
      if held == 0 {
        @spend(minutes)
        break
      }

      if not @stop(limits, minutes, road.clear, road.from != home) { return false }
    }
  }

  true
}

inline fn RoadRows.minutes(self, now: Row) -> Row {
  var minutes: Row = [0; width]
  for jam in @jams {
    for k in 0..width {
      delay = if now[k] >= jam.start[k] { min(jam.delay[k], jam.end[k] -% now[k]) } else { 0 }
      minutes[k] = max(minutes[k], delay)  // This also drops the negative delay of a past jam.
    }
  }

  for k in 0..width { minutes[k] +%= @clear[k] }
  minutes
}

inline fn DriverRows.reach(self, k: Int) -> i16 {
  min(@until_break[k], min(@driving_left[k], @shift_left[k]))
}

inline fn DriverRows.spend(edit self, minutes: Row) {
  for k in 0..width {
    @now[k] +%= minutes[k]
    @until_break[k] -%= minutes[k]
    @driving_left[k] -%= minutes[k]
    @shift_left[k] -%= minutes[k]
  }
}

// Each lane that's held takes a break, or a rest if a break would be no use.
inline fn DriverRows.stop(
  edit self,
  limits: Limits,
  minutes: Row,
  clear: Row,
  is_away: Bool,
) -> Bool {
  break_minutes = i16(limits.break_minutes)
  var rests: Mask = 0
  for k in 0..width {
    needed = max(minutes[k], break_minutes +% clear[k])
    is_spent = (clear[k] > @driving_left[k]) | (needed > @shift_left[k])
    is_held = minutes[k] > @reach(k)
    rests |= bit(k, is_held & is_spent)

    pause = if is_held & (not is_spent) { break_minutes } else { 0 }
    @now[k] +%= pause
    @shift_left[k] -%= pause
    @until_break[k] = if is_held { i16(limits.driving_before_break) } else { @until_break[k] }
  }

  rests == 0 or @rest(limits, rests, [0; width], is_away)
}

// Ends the shift in each lane that `rests` marks. Returns false if one passes the horizon.
inline fn DriverRows.rest(
  edit self,
  limits: Limits,
  rests: Mask,
  not_before: Row,
  is_away: Bool,
) -> Bool {
  if is_away { @stranded |= rests }
  var past: Mask = 0
  for k in 0..width {
    is_resting = has_lane(rests, k)
    @now[k] = if is_resting { max(@now[k] +% i16(limits.rest), not_before[k]) } else { @now[k] }
    @until_break[k] = if is_resting { i16(limits.driving_before_break) } else { @until_break[k] }
    @driving_left[k] = if is_resting { i16(limits.driving_per_shift) } else { @driving_left[k] }
    @shift_left[k] = if is_resting { i16(limits.shift) } else { @shift_left[k] }
    past |= bit(k, @now[k] > horizon)
  }

  past == 0
}

// Waits for the partner's trailer and hitches it up. Returns false as `drive` does.
pub inline fn DriverRows.collect(
  edit self,
  limits: Limits,
  dropped: Row,
  swap: i16,
  is_away: Bool,
) -> Bool {
  var rests: Mask = 0
  for k in 0..width {
    gap = max(dropped[k] -% @now[k], 0)
    is_too_long = gap +% swap > @shift_left[k]
    rests |= bit(k, is_too_long)

    wait = if is_too_long { 0 } else { gap }
    is_break = wait >= i16(limits.break_minutes)
    @now[k] +%= wait
    @shift_left[k] -%= wait
    @until_break[k] = if is_break { i16(limits.driving_before_break) } else { @until_break[k] }
  }

  if rests != 0 and not @rest(limits, rests, dropped, is_away) { return false }
  for k in 0..width {
    @now[k] +%= swap
    @shift_left[k] -%= swap
  }

  true
}
