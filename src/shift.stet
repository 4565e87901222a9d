// One driver's clock, which can't be moved past a limit.
import ./depot_file { Limits }

pub type Shift {
  pub readonly limits: Limits,
  pub readonly now: Size,
  pub readonly started: Size,
  pub readonly driven: Size = 0,
  pub readonly driven_since_break: Size = 0,
}
  claim @driven_since_break <= @limits.driving_before_break
  claim @driven <= @limits.driving_per_shift
  claim @started <= @now <= @started + @limits.shift

pub fn Shift.new(limits: Limits, now: Size) -> Shift { Shift { limits, now, started: now } }

pub fn Shift.has_time_for(self, minutes: Int) -> Bool { @now + minutes <= @started + @limits.shift }

pub fn Shift.can_drive(self, minutes: Size) -> Bool {
  @driven_since_break + minutes <= @limits.driving_before_break
    and @driven + minutes <= @limits.driving_per_shift
    and @has_time_for(minutes)
}

// Whether a road that's out of reach might still be driven in this shift, after a break. It takes
// `minutes` now, and `clear` without its jams. Leaving later never gets a truck there sooner.
pub fn Shift.is_break_worthwhile(self, minutes: Size, clear: Size) -> Bool {
  @driven + clear <= @limits.driving_per_shift
    and @has_time_for(max(minutes, @limits.break_minutes + clear))
}

pub fn Shift.drive(edit self, minutes: Size) {
  proved require @can_drive(minutes)
  claim self == Shift {
    ..old self,
    now: old @now + minutes,
    driven: old @driven + minutes,
    driven_since_break: old @driven_since_break + minutes,
  }

  @now += minutes
  @driven += minutes
  @driven_since_break += minutes
}

// Stands idle, within the shift. That's a break if it's long enough.
pub fn Shift.pause(edit self, minutes: Size) {
  proved require @has_time_for(minutes)
  claim @now == old @now + minutes and @started == old @started and @driven == old @driven
  claim if minutes < @limits.break_minutes { @driven_since_break == old @driven_since_break }

  @now += minutes
  if minutes >= @limits.break_minutes { @driven_since_break = 0 }
}

// Work is neither driving nor a break.
pub fn Shift.work(edit self, minutes: Size) {
  proved require @has_time_for(minutes)
  claim self == Shift { ..old self, now: old @now + minutes }

  @now += minutes
}

// Ends the shift, and starts the next after a full rest, or at `not_before` if that's later.
pub fn Shift.rest(edit self, not_before: Size = 0) {
  claim @now >= old @now + @limits.rest and @now >= not_before

  self = Shift(@limits, max(@now + @limits.rest, not_before))
}
