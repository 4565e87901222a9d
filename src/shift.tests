const limits = Limits {
  driving_before_break: 240,
  break_minutes: 30,
  driving_per_shift: 540,
  shift: 780,
  rest: 540,
}

// A shift that began at minute 0.
fn shift_at(now: Size, driven: Size, driven_since_break: Size) -> Shift {
  Shift { limits, now, started: 0, driven, driven_since_break }
}

test "each limit can be reached, but not passed" {
  shift = each(shift_at(200, 200, 200), shift_at(600, 500, 0), shift_at(740, 0, 0))
  expect shift.can_drive(40) and not shift.can_drive(41)
}

test "only a whole break counts, and work doesn't" {
  var shift = shift_at(200, 200, 200)
  shift.pause(29)
  shift.work(60)
  expect shift == shift_at(289, 200, 200)
  shift.pause(30)
  expect shift == shift_at(319, 200, 0)
}

test "a break is only worthwhile if the road can still fit in the shift" {
  expect shift_at(700, 490, 240).is_break_worthwhile(80, clear: 50)
  expect not shift_at(700, 490, 240).is_break_worthwhile(81, clear: 50)
  expect not shift_at(701, 490, 240).is_break_worthwhile(50, clear: 50)
  expect not shift_at(700, 491, 240).is_break_worthwhile(50, clear: 50)
}

test "a rest starts a new shift" {
  var shift = shift_at(700, 490, 240)
  shift.rest()
  expect shift == Shift(limits, 1240)
  shift.rest(not_before: 2000)
  expect shift == Shift(limits, 2000)
}
