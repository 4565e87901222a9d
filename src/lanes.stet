// The vector version of driver.stet: one driver on 64 nights at once, a night in each lane.
//
// Times are 16-bit, and the arithmetic uses the wrapping operators only to leave out overflow
// guards. Every length of time in a depot is at most 6,000 minutes, and play stops as soon as a
// driver passes `horizon` at a stop. So a shift ends by 26,000, the rest after it by 32,000, and no
// deadline or sum is more than 12,000 past that. Each lane is proved to have model.stet's times.
import masks
import ./clock { max_minutes }
import ./depot { Depot }
import ./depot_file { Limits }
import ./model { State, new_shift }
import ./roads { PlaceId, RoadId }
import ./traffic_rows { TrafficRows }

// A row fills two of the widest registers, so one half is worked on while the other waits.
pub const width = 64
pub type Lane = Int where 0 <= it < width
pub type Row = [u16; width]
pub type NightNumbers = [Size; width]

pub spec fn are_minutes(row: Row) -> Bool {
  every k in 0..width { row[k] <= max_minutes }
}

// A bit for each lane.
pub type Mask = u64

pub inline fn lanes_where(is_so: fn(Lane) -> Bool) -> Mask {
  claim every k in 0..width { has_bit(result, k) == is_so(k) }

  masks.bitmask_x64(is_so)
}

pub inline fn any_lane(is_so: fn(Lane) -> Bool) -> Bool {
  claim result == any k in 0..width { is_so(k) }

  lanes_where(is_so) != 0
}

pub inline fn first_lanes_mask(count: Size) -> Mask {
  claim every k in 0..width { has_bit(result, k) == (k < count) }

  Mask.max_value() >> (width - count)
}

// These tie a count or a sum of lanes to one of the nights that they hold.
pub proof fn count_nights(mask: Mask, numbers: [Size], is_so: fn(Size) -> Bool) {
  require numbers.size <= width
  require every k in 0..width {
    not has_bit(mask, k) or (k < numbers.size and is_so(numbers[k]))
  }

  claim mask.count_ones() <= numbers.count(is_so)
  claim if every k, number in numbers { has_bit(mask, k) == is_so(number) } {
    mask.count_ones() == numbers.count(is_so)
  }

  prove mask.count_ones() == range_list(0, 64).count(k => has_bit(mask, k))

  is_exact = every k, number in numbers { has_bit(mask, k) == is_so(number) }
  prove every end in 0..width + 1 {
    bits = range_list(0, end).count(k => has_bit(mask, k))
    nights = numbers[..min(end, numbers.size)].count(is_so)
    bits <= nights and (bits == nights or not is_exact)
  }
}

pub proof fn sum_nights(row: Row, since: Int, numbers: [Size], minutes: fn(Size) -> Int) {
  require numbers.size <= width, every k, number in numbers { row[k] - since <= minutes(number) }

  spec total = row[..numbers.size].sum() - numbers.size * since
  claim total <= numbers.sum(minutes)
  claim if every k, number in numbers { row[k] - since == minutes(number) } {
    total == numbers.sum(minutes)
  }

  if not numbers.is_empty() { sum_nights(row, since, numbers[..numbers.size - 1], minutes) }
}

// The row with zeros after its first `count` lanes.
pub inline fn first_lanes(row: Row, count: Size) -> Row {
  claim every k in 0..width {
    result[k] == if k < count { row[k] } else { 0 }
  }

  end = u16(count)
  var kept = row
  for k in 0..width {
    kept[k] = if u16(k) < end { row[k] } else { 0 }
  }

  kept
}

pub inline fn sum_first_lanes(row: Row, count: Size) -> Size {
  claim result == row[..min(count, width)].sum()

  kept = first_lanes(row, count)
  var sum: u32 = 0
  for k in 0..width {
    invariant sum == row[..min(k, count)].sum() and sum <= k * u16.max_value()

    sum +%= u32(kept[k])
  }

  sum
}

// About two weeks. Only an absurd trip gets that far, and it's left to the plain version.
const horizon = 20_000

pub spec fn are_arrivals(row: Row) -> Bool {
  every k in 0..width { row[k] <= horizon + max_minutes }
}

// Each limit is kept as the minute at which a driver who never stopped would reach it. So driving
// changes nothing but `now`.
pub data DriverRows {
  now: Row,
  stop_by: Row,   // the earliest of the next break and the two below
  drive_by: Row,  // the end of the shift's driving
  shift_by: Row,
  stranded: Row,  // 1 or 0
}

pub spec fn DriverRows.state(self, k: Lane) -> State {
  State {
    now: @now[k],
    stop_by: @stop_by[k],
    drive_by: @drive_by[k],
    shift_by: @shift_by[k],
    is_stranded: @stranded[k] != 0,
  }
}

// Every lane is within its limits, in a shift that began by the horizon. That's why nothing wraps.
pub spec fn DriverRows.is_in_range(self, limits: Limits) -> Bool {
  every k in 0..width {
    @state(k).is_within(limits) and @shift_by[k] <= horizon + max_minutes
  }
}

pub inline fn DriverRows.new(limits: Limits, leaves: u16) -> DriverRows {
  proved require leaves <= horizon
  claim result.is_in_range(limits)
  claim every k in 0..width { result.state(k) == new_shift(limits, leaves, false) }

  reach = min(limits.driving_before_break, min(limits.driving_per_shift, limits.shift))
  DriverRows {
    now: [leaves; width],
    stop_by: [leaves +% u16(reach); width],
    drive_by: [leaves +% u16(limits.driving_per_shift); width],
    shift_by: [leaves +% u16(limits.shift); width],
    stranded: [0; width],
  }
}

// Assigning a whole record goes through memory, and would keep a driver out of the registers.
pub inline fn DriverRows.set(edit self, other: DriverRows) {
  claim self == other

  for k in 0..width { @now[k] = other.now[k] }
  for k in 0..width { @stop_by[k] = other.stop_by[k] }
  for k in 0..width { @drive_by[k] = other.drive_by[k] }
  for k in 0..width { @shift_by[k] = other.shift_by[k] }
  for k in 0..width { @stranded[k] = other.stranded[k] }
}

pub inline fn DriverRows.blank() -> DriverRows {
  zeros: Row = [0; width]
  DriverRows { now: zeros, stop_by: zeros, drive_by: zeros, shift_by: zeros, stranded: zeros }
}

// A copy that can stay in the registers.
pub inline fn DriverRows.loaded(self) -> DriverRows {
  var driver = DriverRows.blank()
  driver.set(self)
  driver
}

// Returns false if a lane has passed the horizon. The rows are then of no use.
pub inline fn DriverRows.drive(
  edit self,
  depot: Depot,
  traffic: TrafficRows,
  route: [RoadId],
  home: PlaceId,
) -> Bool {
  proved require traffic.is_drawn(depot), @is_in_range(depot.limits)
  claim if result {
    @is_in_range(depot.limits) and every k in 0..width {
      (old self).state(k).drive(depot, traffic.nights[k], route, home) == @state(k)
    }
  }

  for road in route {
    if not @drive_road(depot, traffic, road, home) { return false }
  }

  true
}

pub inline fn DriverRows.drive_road(
  edit self,
  depot: Depot,
  traffic: TrafficRows,
  id: RoadId,
  home: PlaceId,
) -> Bool {
  proved require traffic.is_drawn(depot), @is_in_range(depot.limits)
  claim if result {
    @is_in_range(depot.limits) and every k in 0..width {
      (old self).state(k).drive_road(depot, traffic.nights[k], id, home) == @state(k)
    }
  }

  road = traffic.road(id)
  prove road.shows(depot, traffic.nights, id)
  loop {
    invariant @is_in_range(depot.limits) and every k in 0..width {
      @state(k).drive_road(depot, traffic.nights[k], id, home)
        == (old self).state(k).drive_road(depot, traffic.nights[k], id, home)
    }

    arrives = road.arrival(@now)

    // The lanes leave together. One that could go already is unchanged by the others' stops.
    if not any_lane(k => arrives[k] > @stop_by[k]) {
      @now = arrives
      return true
    }

    @stop(depot.limits, arrives, road.clear, u16(road.from != home))
    if @is_past_horizon() { return false }
  }
}

inline fn DriverRows.is_past_horizon(self) -> Bool { any_lane(k => @now[k] > horizon) }

// Each lane that can't arrive in time takes a break, or a rest if a break would be no use.
inline fn DriverRows.stop(edit self, limits: Limits, arrives: Row, clear: Row, away: u16) {
  proved require @is_in_range(limits), every k in 0..width { clear[k] <= max_minutes }
  claim every k in 0..width {
    before = (old self).state(k)
    is_held = arrives[k] > before.stop_by
    @state(k) == if is_held { before.stop(limits, arrives[k], clear[k], away != 0) } else { before }
  }

  break_minutes = u16(limits.break_minutes)
  for k in 0..width {
    is_held = arrives[k] > @stop_by[k]
    soonest = @now[k] +% clear[k]
    is_spent = (soonest > @drive_by[k]) | (max(arrives[k], soonest +% break_minutes) > @shift_by[k])
    rests = is_held & is_spent

    paused = if is_held { @now[k] +% break_minutes } else { @now[k] }
    now = if rests { @now[k] +% u16(limits.rest) } else { paused }
    put_off = if is_held { @drive_by[k] +% break_minutes } else { @drive_by[k] }
    drive_by = if rests { now +% u16(limits.driving_per_shift) } else { put_off }
    shift_by = if rests { now +% u16(limits.shift) } else { @shift_by[k] }
    stop_by = min(now +% u16(limits.driving_before_break), min(drive_by, shift_by))

    @now[k] = now
    @stop_by[k] = if is_held { stop_by } else { @stop_by[k] }
    @drive_by[k] = drive_by
    @shift_by[k] = shift_by
    @stranded[k] = if rests { @stranded[k] | away } else { @stranded[k] }
  }
}

// Waits for the partner's trailer and hitches it up. Returns false as `drive` does.
pub inline fn DriverRows.collect(
  edit self,
  limits: Limits,
  dropped: Row,
  swap: u16,
  away: u16,
) -> Bool {
  proved require @is_in_range(limits), swap <= limits.shift
  proved require are_arrivals(dropped)
  claim if result { @is_in_range(limits) }
  claim every k in 0..width {
    @state(k) == (old self).state(k).collect(limits, dropped[k], swap, away != 0)
  }

  for k in 0..width {
    invariant every j in 0..width {
      before = (old self).state(j)
      @state(j) == if j < k { before.collect(limits, dropped[j], swap, away != 0) } else { before }
    }

    met = max(@now[k], dropped[k])
    rests = met +% swap > @shift_by[k]
    hitches = if rests { max(@now[k] +% u16(limits.rest), met) } else { met }
    now = hitches +% swap
    idle = now -% @now[k]

    // A rest is at least as long as a break.
    had_break = hitches -% @now[k] >= u16(limits.break_minutes)
    break_by = if had_break { now +% u16(limits.driving_before_break) } else { @stop_by[k] +% idle }
    drive_by = if rests { now +% u16(limits.driving_per_shift) } else { @drive_by[k] +% idle }
    shift_by = if rests { hitches +% u16(limits.shift) } else { @shift_by[k] }

    @now[k] = now
    @stop_by[k] = min(break_by, min(drive_by, shift_by))
    @drive_by[k] = drive_by
    @shift_by[k] = shift_by
    @stranded[k] = if rests { @stranded[k] | away } else { @stranded[k] }
  }

  not @is_past_horizon()
}
