// The JSON file that a depot writes. These types check each entry by itself, and depot.stet checks
// how the entries fit together.
import json { Json }
import ./clock { Minutes, PositiveMinutes, Time }

pub data DepotFile {
  limits: Limits,
  roads: List<RoadEntry>,
  yards: List<YardEntry>,
  jams: List<JamEntry> = [],
  outbound: List<LoadEntry>,
  inbound: List<LoadEntry>,
  window_step: PositiveMinutes = 15,
  penalties: Penalties = Penalties {},
}

pub type Name = Text where is_name(it), "can't be blank, or have control characters"

fn is_name(text: Str) -> Bool {
  not text.is_blank() and not text.char_list().any(c => c.is_unsafe_to_print())
}

// The depot's own driving and rest limits.
pub data Limits {
  driving_before_break: PositiveMinutes,
  break_minutes: PositiveMinutes,
  driving_per_shift: PositiveMinutes,
  shift: PositiveMinutes,  // from start to end, with breaks, waits and the swap
  rest: PositiveMinutes,   // between two shifts
} where rest >= break_minutes, "a rest can't be shorter than a break"

// The most that a rested driver may drive without a stop.
pub fn Limits.reach(self) -> PositiveMinutes {
  min(@driving_before_break, min(@driving_per_shift, @shift))
}

pub data RoadEntry { from: Name, to: Name, minutes: PositiveMinutes, spread: Minutes = 0 }
  where from != to, "a road has to join two different places"

// `swap` is how long it takes to hitch up the partner's trailer.
pub data YardEntry { place: Name, swap: Minutes }

pub type Percent = Decimal(2) where 0 <= it <= 100

// A delay pattern. Each pair gives the least and the most that a night can draw.
pub data JamEntry {
  name: Name,
  along: List<Name>,
  both_ways: Bool = false,
  percent: Percent,
  starts: (Time, Time),
  lasts: (Minutes, Minutes),
  delay: (Minutes, Minutes),
}
  where along.size >= 2, "`along` needs at least two places",
    starts.0.minute <= starts.1.minute, "`starts` needs the earlier time first",
    lasts.0 <= lasts.1, "`lasts` needs the smaller number first",
    delay.0 <= delay.1, "`delay` needs the smaller number first"

// A load, and the driver who sets out with it. `from` is that driver's home.
pub data LoadEntry {
  load: Name,
  driver: Name,
  from: Name,
  to: Name,
  leaves: Time,
  window: (Time, Time)? = none,  // the earliest and the latest that the driver could leave instead
  due: Time,
  load_late: Penalty?? = none,  // in place of the depot's. The inner none is a `null`.
  home_by: Time,
}
  where from != to, "a load has to go to another place",
    window is not some(ends) or ends.0.minute <= leaves.minute <= ends.1.minute,
    "`window` has to hold `leaves`, with the earlier time first",
    window is not some(ends) or ends.1.minute < min(due.minute, home_by.minute),
    "`window` has to end before both `due` and `home_by`",
    due.minute > leaves.minute and home_by.minute > leaves.minute,
    "`due` and `home_by` have to be after `leaves` (1 pm on the next day is 37:00)",
    load_late is not some(none), "`load_late` can't be null: leave it out to use the depot's"

// What each mishap costs, where a minute of a driver's time away from home costs one point.
pub data Penalties {
  stranded: Penalty = 10_000,
  home_late: Penalty = 3000,
  load_late: Penalty = 1000,  // for a load that has no price of its own
  moved: Penalty = 30,        // for each hour between a driver's chosen and usual times
}

// The points for some minutes away from home, and some counts of drivers' mishaps. A late load is
// charged at its own `late_price`.
pub inline fn Penalties.driver_points(
  self,
  minutes: Size,
  stranded: Size,
  home_late: Size,
) -> Size {
  minutes + stranded * @stranded + home_late * @home_late
}

pub type Penalty = Int where 0 <= it <= 1_000_000

pub DepotFile is Json
pub Limits is Json { break_minutes as "break" }

pub fn parse(source: [u8]) -> DepotFile { json.decode_strict<DepotFile>(source) }
