// The soonest that a driver can deliver and get home after a swap, in each lane.
//
// There are two floors under those times, which only differ for a driver who has to rest. The quick
// one counts that rest and nothing else, and only as a stranding if the way never passes home. The
// thorough one also counts the wait, the breaks and a second rest, and asks if home is in reach.
// Both are true on any depot.
//
// Nothing here wraps. A first leg ends by 26,000, the swap, the driving and a rest add at most four
// lengths of time, and any other stops come to at most 12,000 minutes.
import ./depot_file { Limits }
import ./lanes { DriverRows, Lane, Mask, Row, are_arrivals, are_minutes, lanes_where, width }
import ./model { Ending }
import ./stops { Prospect }
import ./way_on { whole_trip }

// A Prospect in each lane.
pub data ProspectRows {
  arrived: read DriverRows,
  dropped: read Row,
  swap: u16,
  minutes_away: u16,
  delivery: read Row,
  way_home: read Row,
}

pub spec fn ProspectRows.lane(self, k: Lane) -> Prospect {
  Prospect {
    arrived: @arrived.state(k),
    dropped: @dropped[k],
    swap: @swap,
    minutes_away: @minutes_away,
    delivery: @delivery[k],
    way_home: @way_home[k],
  }
}

pub spec fn ProspectRows.are_in_range(self, limits: Limits) -> Bool {
  @arrived.is_in_range(limits)
    and are_arrivals(@dropped)
    and @swap <= limits.shift
    and are_minutes(@delivery)
    and are_minutes(@way_home)
}

// `rests_away` has the lanes where the driver is sure to be stranded after reaching the yard.
pub data Soonest { delivers: Row, home: Row, rests_away: Mask }

// None of the first `count` lanes could end any better.
pub spec fn Soonest.is_under(self, limits: Limits, rows: ProspectRows, count: Int) -> Bool {
  every k: Lane, end: Ending {
    if k < count and rows.lane(k).allows(limits, end) {
      @delivers[k] <= end.delivers
        and rows.arrived.now[k] <= @home[k] <= end.home
        and (end.is_stranded or not has_bit(@rests_away, k))
    }
  }
}

pub inline fn Soonest.quick(limits: Limits, rows: ProspectRows) -> Soonest {
  spec fits = rows.are_in_range(limits)
  claim not fits or result.is_under(limits, rows, width)

  never_passes_home = if rows.minutes_away == whole_trip { Mask.max_value() } else { 0 }
  rests_away = must_rest(limits, rows) & never_passes_home
  var delivers: Row = [0; width], home: Row = [0; width]
  for k in 0..width {
    invariant not fits or Soonest { delivers, home, rests_away }.is_under(limits, rows, k)

    shift = OneShift(limits, rows, k)
    rested = rows.arrived.now[k] +% (rows.swap +% u16(limits.rest))
    first = rows.delivery[k]
    whole = first +% rows.way_home[k]
    unrested = add_break(limits, shift.hitched, first > shift.until_break)
    delivers[k] = first +% if first > shift.driving_left { rested } else { unrested }
    home[k] = if shift.is_too_short { max(rested, shift.hitched) +% whole } else { shift.home }
  }

  Soonest { delivers, home, rests_away }
}

pub inline fn Soonest.thorough(limits: Limits, rows: ProspectRows) -> Soonest {
  spec fits = rows.are_in_range(limits)
  claim not fits or result.is_under(limits, rows, width)

  (break_minutes, rest) = (u16(limits.break_minutes), u16(limits.rest))
  stretch = u16(limits.driving_before_break)
  rests_away = must_rest(limits, rows) & cant_get_home(rows)
  var delivers: Row = [0; width], home: Row = [0; width]
  for k in 0..width {
    invariant not fits or Soonest { delivers, home, rests_away }.is_under(limits, rows, k)

    shift = OneShift(limits, rows, k)

    // A rest at the yard overlaps the wait, and comes before any of the driving.
    rested = if shift.ends_at_yard {
      max(rows.arrived.now[k] +% (rows.swap +% rest), shift.hitched)
    } else {
      shift.hitched +% rest
    }

    // The rest stands in for the first stop.
    until_rest = if shift.ends_at_yard { 0 } else { shift.driving_left }
    until_second_stop = min(shift.until_break, until_rest) +% stretch

    first = rows.delivery[k]
    with_rest = add_break(limits, rested, first > until_second_stop)
    unrested = add_break(limits, shift.hitched, first > shift.until_break)
    delivers[k] = first +% if first > until_rest { with_rest } else { unrested }

    whole = first +% rows.way_home[k]
    rests_again = whole > until_rest +% u16(limits.driving_per_shift)
    one_rest = with_two_breaks(limits, rested, whole, until_second_stop)
    every_rest = if rests_again { one_rest +% (rest -% break_minutes) } else { one_rest }
    home[k] = if shift.is_too_short { every_rest } else { shift.home }
  }

  Soonest { delivers, home, rests_away }
}

// How one lane's trip would go on from the yard if the driver took no rest.
data OneShift {
  hitched: u16,
  until_break: u16,   // minutes of driving
  driving_left: u16,  // by the limit on a shift's driving
  home: u16,
  ends_at_yard: Bool,  // the wait and the swap don't fit in the shift
  is_too_short: Bool,  // the whole trip doesn't
}

inline fn OneShift.new(limits: Limits, rows: ProspectRows, k: Lane) -> OneShift {
  (arrived, shift_by) = (rows.arrived.now[k], rows.arrived.shift_by[k])
  hitched = max(arrived, rows.dropped[k]) +% rows.swap
  ends_at_yard = hitched > shift_by
  is_fresh = (rows.dropped[k] >= arrived +% u16(limits.break_minutes)) | ends_at_yard
  until_break = if is_fresh {
    u16(limits.driving_before_break)
  } else {
    rows.arrived.stop_by[k] -% arrived
  }

  driving_left = rows.arrived.drive_by[k] -% arrived

  whole = rows.delivery[k] +% rows.way_home[k]
  home = with_two_breaks(limits, hitched, whole, until_break)

  // One comparison covers both of the shift's limits, which is quicker than joining two masks.
  deadline = if whole > driving_left { 0 } else { shift_by }
  OneShift { hitched, until_break, driving_left, home, ends_at_yard, is_too_short: home > deadline }
}

// When some driving ends, counting no more than the first two breaks that it needs.
inline fn with_two_breaks(limits: Limits, start: u16, driving: u16, until_break: u16) -> u16 {
  once = add_break(limits, start, driving > until_break)
  driving +% add_break(limits, once, driving > until_break +% u16(limits.driving_before_break))
}

inline fn add_break(limits: Limits, minute: u16, is_needed: Bool) -> u16 {
  if is_needed { minute +% u16(limits.break_minutes) } else { minute }
}

inline fn must_rest(limits: Limits, rows: ProspectRows) -> Mask {
  lanes_where(k => OneShift(limits, rows, k).is_too_short)
}

// The lanes where the shift has no room for the driving from the yard until home.
inline fn cant_get_home(rows: ProspectRows) -> Mask {
  claim every limits: Limits {
    if rows.arrived.is_in_range(limits)
        and rows.swap <= limits.shift
        and are_arrivals(rows.dropped) {
      every k in 0..width { rows.lane(k).is_rest_away() or not has_bit(result, k) }
    }
  }

  driver = rows.arrived
  lanes_where(k => {
    hitched = max(driver.now[k], rows.dropped[k]) +% rows.swap
    shift_left = max(driver.shift_by[k], hitched) -% hitched
    rows.minutes_away > min(driver.drive_by[k] -% driver.now[k], shift_left)
  })
}
