// Nights that are small enough to work out by hand.
import ./clock
import ./traffic { Traffic }

// A to E are in a row, 100 minutes apart, with a yard in the middle. F is 20 minutes past E.
const line = `
  {
    "limits": {
      "driving_before_break": 240, "break": 30, "driving_per_shift": 540, "shift": 780, "rest": 540
    },
    "roads": [
      { "from": "A", "to": "B", "minutes": 100 }, { "from": "B", "to": "C", "minutes": 100 },
      { "from": "C", "to": "D", "minutes": 100 }, { "from": "D", "to": "E", "minutes": 100 },
      { "from": "E", "to": "F", "minutes": 20 }
    ],
    "yards": [{ "place": "C", "swap": 10 }],
    "jams": [],
    "outbound": [{ "load": "west", "driver": "Ann", "from": "A", "to": "E",
      "leaves": "20:00", "due": "23:00", "home_by": "06:00" }],
    "inbound": [{ "load": "east", "driver": "Bo", "from": "E", "to": "A",
      "leaves": "20:00", "due": "06:00", "home_by": "06:00" }]
  }
  `

const swap_at_c: Trip = :relay(Relay { outbound: 0, inbound: 1, yard: 0 })

fn with_inbound_leaving(time: Str) -> Text {
  line
    .replace(`"20:00", "due": "06:00"`, "\"{time}\", \"due\": \"90:00\"")
    .replace(`"home_by": "06:00"`, `"home_by": "90:00"`)
}

fn with_jam(from: Str, to: Str, start: Str, lasts: Int, delay: Int) -> Text {
  jam = "\"name\": \"jam\", \"along\": [\"{from}\", \"{to}\"], \"percent\": 100, "
    + "\"starts\": [\"{start}\", \"{start}\"], "
    + "\"lasts\": [{lasts}, {lasts}], \"delay\": [{delay}, {delay}]"
  line.replace(`"jams": []`, "\"jams\": [\{{jam}}]")
}

// For each load, its driver's stops and then how things ended.
fn summaries(source: Str, trip: Trip) -> List<Text> {
  depot = Depot.read(source)
  play(depot, Traffic(depot, 1).night(1), trip).map(story => {
    var parts = List<Text>()
    for entry in story.diary {
      if entry.activity is :drive(_) { continue }
      parts.push("{entry.activity} {depot.place_name(entry.place)} {entry.until - entry.from}")
    }

    parts.push("home {clock.show(story.outcome.driver_home)}")
    if story.outcome.is_stranded { parts.push("stranded") }
    parts.push("load {clock.show(story.outcome.load_arrives)}")
    parts.join(", ")
  })
}

test "a driver stops for a break even though the load is late already" {
  expect summaries(line, swap_at_c)[0] == "hitch C 10, take_break C 30, home 03:20, load 03:20"
}

test "a break is at the last stop in reach, and alone a driver is stranded" {
  expect summaries(line, :alone(0)) == [
    "take_break C 30, take_break E 30, rest D 540, take_break B 30, home 43:50, stranded, load 03:10",
  ]
}

test "a wait for a late partner counts as a break if it's as long as one" {
  expect summaries(with_inbound_leaving("20:30"), swap_at_c) == [
    "wait C 30, hitch C 10, home 03:20, load 03:50",
    "hitch C 10, take_break C 30, home 03:50, load 03:20",
  ]
  expect summaries(with_inbound_leaving("20:29"), swap_at_c)[0]
    == "wait C 29, hitch C 10, take_break C 30, home 03:49, load 03:49"
}

test "a wait uses up the shift, and can strand a driver" {
  expect summaries(with_inbound_leaving("02:10"), swap_at_c)[0]
    == "wait C 370, hitch C 10, home 09:00, load 09:30"
  expect summaries(with_inbound_leaving("02:11"), swap_at_c)[0]
    == "wait C 371, hitch C 10, rest B 540, home 42:01, stranded, load 09:31"
  expect summaries(with_inbound_leaving("06:00"), swap_at_c)[0]
    == "rest C 600, hitch C 10, home 36:50, stranded, load 37:20"
}

test "a jam moves the break to an earlier stop" {
  expect summaries(with_jam("B", "C", "21:00", 300, 40), swap_at_c)[0].starts_with("hitch C")
  expect summaries(with_jam("B", "C", "21:00", 300, 41), swap_at_c)[0].starts_with("take_break B")
}

test "a closed road is waited out at the stop before it" {
  // It opens at 01:00, so the drive takes 300 minutes at 21:40, 270 at 22:10 and 240 at 22:40.
  expect summaries(with_jam("B", "C", "21:00", 240, 240), swap_at_c)[0]
    .starts_with("take_break B 30, take_break B 30, hitch C")
}

test "a driver who rests at home isn't stranded" {
  expect summaries(with_jam("A", "B", "19:00", 750, 750), swap_at_c)[0]
    == "rest A 540, take_break A 30, take_break B 30, hitch C 10, take_break B 30, home 39:20, load 38:50"
}

test "a driver delivers the partner's load before going home" {
  expect summaries(line.replace(`"from": "E", "to": "A"`, `"from": "F", "to": "A"`), swap_at_c) == [
    "wait C 20, hitch C 10, take_break C 30, home 03:40, load 03:40",
    "hitch C 10, take_break C 30, home 04:00, load 03:40",
  ]
}
