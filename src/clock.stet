// Times of night. The program counts in whole minutes from the noon before the night.

const day = 24 * 60
const noon = 12 * 60

// A length of time that a depot can give, of up to 100 hours.
pub const max_minutes = 6000
pub type Minutes = Int where 0 <= it <= max_minutes
pub type PositiveMinutes = Int where 1 <= it <= max_minutes

// A time that a depot can give. A night runs from noon to noon, so "05:30" is the next morning.
// The hours may also run on past 24, as on a Japanese timetable: "29:30" is the same time, and
// "37:00" is 1 pm on the next day.
pub data Time { minute: Minutes }

pub Time is Shown {
  fn text(self) -> Text { show(@minute) }
}

pub Time is FromText {
  misfit = "must be a time from 00:00 to 99:59"

  fn read(text: Str) -> Time? {
    (hour_digits, some(minute_digits)) = text.cut(':') else return none
    if hour_digits.size > 2 or minute_digits.size != 2 { return none }
    hour = try hour_digits.parse_digits(10)
    minute = try minute_digits.parse_digits(10)
    if hour > 99 or minute > 59 { return none }

    since_noon = hour * 60 + minute - noon
    Time { minute: if since_noon < 0 { since_noon + day } else { since_noon } }
  }
}

// Shows the wall clock until the next noon, and lets the hours run on after that.
pub fn show(minute: Int) -> Text {
  require minute >= 0

  hours = minute / 60 + 12
  hour = if minute < day { hours % 24 } else { hours }
  "{hour.zero_pad(2)}:{(minute % 60).zero_pad(2)}"
}

expect Time.read("12:00") == Time { minute: 0 }
expect Time.read("21:05") == Time { minute: 545 }
expect Time.read("5:30") == Time { minute: 1050 } and Time.read("29:30") == Time.read("05:30")
expect Time.read(each("", "21", "21:5", "21:60", "100:00", "-1:00", ":30", "21:00:00")) is none
expect show(0) == "12:00" and show(720) == "00:00" and show(1439) == "11:59"
expect show(1440) == "36:00"

test "every time reads back as it's shown" {
  for minute in 0..88 * 60 { expect Time.read(show(minute)) == Time { minute } }
}
