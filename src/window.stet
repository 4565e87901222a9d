// When a load can leave.
import ./clock { Minutes, PositiveMinutes }

pub const max_choices = 25

// Both ends are included. A load that has no window in the file starts and ends at its usual time.
pub data Window { first: Minutes, usual: Minutes, last: Minutes } where first <= usual <= last

pub fn Window.only(usual: Minutes) -> Window { Window { first: usual, usual, last: usual } }

pub fn Window.has(self, minute: Int) -> Bool { @first <= minute <= @last }

pub spec fn Window.is_choice(self, step: PositiveMinutes, minute: Int) -> Bool {
  @first <= minute <= @last and (max(minute, @usual) - min(minute, @usual)) % step == 0
}

// The times that a plan can choose from, earliest first.
pub fn Window.choices(self, step: PositiveMinutes) -> List<Minutes> {
  claim every minute in result { @is_choice(step, minute) }
  claim every minute: Minutes {
    if @is_choice(step, minute) { result.has(minute) }
  }

  var times = List<Minutes>()
  for minute in @first..@last + 1 {
    if (minute - @usual) % step == 0 { times.push(minute) }
  }

  times
}

test "the choices are whole steps from the usual time, and may be on the window's ends" {
  expect Window { first: 70, usual: 100, last: 130 }.choices(15) == [70, 85, 100, 115, 130]
  expect Window { first: 71, usual: 100, last: 129 }.choices(15) == [85, 100, 115]
  expect Window { first: 0, usual: 100, last: 6000 }.choices(6000) == [100]
  expect Window.only(100).choices(1) == [100]
}
