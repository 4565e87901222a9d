// Where drivers wait and rest, and when that strands them.
import server/scenarios { CommandResult }
import ../main { refusal, run_on }
import ./fixtures { halfway, limits, tokyo_to_osaka }

const closed_all_night = "\{" + limits + `
  "roads": [{ "from": "Tokyo", "to": "Ebina", "minutes": 100 }],
  "yards": [],
  "jams": [{ "name": "Closure", "along": ["Tokyo", "Ebina"], "percent": 100,
    "starts": ["20:00", "20:00"], "lasts": [750, 750], "delay": [750, 750] }],
  "outbound": [{ "load": "rice", "driver": "Sato", "from": "Tokyo", "to": "Ebina",
    "leaves": "20:00", "due": "06:00", "home_by": "09:00" }],
  "inbound": []
  }
  `

test "a driver who rests at home until a closure ends isn't stranded" with scenarios {
  expect run_on(closed_all_night, "plan depot -n 10") == CommandResult {
    stdout: """
      0 relays and 1 driver alone, from 1 trip tried on 10 nights (seed 1)

      Yard     Driver  Stranded  Home late  Avg home  Latest (night)  Load  Late  Avg arrival  Points
      (alone)  Sato          0%       100%     36:20  36:20 (1)       rice  100%        10:10    4980

      """,
  }
}

const crash_ahead = "\{" + limits + `
  "roads": [
    { "from": "Tokyo", "to": "Shimizu", "minutes": 150 },
    { "from": "Shimizu", "to": "Nagoya", "minutes": 150 }
  ],
  "yards": [],
  "jams": [{ "name": "Crash", "along": ["Shimizu", "Nagoya"], "percent": 100,
    "starts": ["22:00", "22:00"], "lasts": [180, 180], "delay": [180, 180] }],
  "outbound": [{ "load": "rice", "driver": "Sato", "from": "Tokyo", "to": "Nagoya",
    "leaves": "20:00", "due": "03:00", "home_by": "09:00" }],
  "inbound": []
  }
  `

test "a driver enters a jam as soon as the next stop is in reach" with scenarios {
  expect run_on(crash_ahead, "replay depot rice") == CommandResult {
    stdout: """
      Jams
        22:00-01:00  Crash, up to 180 min on each road

      Sato is stranded, and gets home at 42:00, 540 min late
        20:00-22:30  drives from Tokyo to Shimizu
        22:30-23:30  waits at Shimizu for the road to clear
        23:30-03:30  drives from Shimizu to Nagoya, 90 min in a jam
        03:30-04:00  takes a break at Nagoya
        04:00-06:30  drives from Nagoya to Shimizu
        06:30-39:30  ends the shift, and rests at Shimizu
        39:30-42:00  drives from Shimizu to Tokyo

      The trailer of rice arrives at 03:30, 30 min late
        20:00-03:30  with Sato
        03:30        in the yard at Nagoya

      """,
  }
}

const ten_hours_apart = "\{" + tokyo_to_osaka + `
  "outbound": [{ "load": "rice", "driver": "Sato", "from": "Tokyo", "to": "Osaka",
    "leaves": "20:00", "due": "37:25", "home_by": "09:00" }],
  "inbound": [{ "load": "fish", "driver": "Ito", "from": "Osaka", "to": "Tokyo",
    "leaves": "06:00", "due": "36:00", "home_by": "38:00" }]
  }
  `

test "a driver whose shift has no room for the wait rests until the partner comes" with scenarios {
  expect run_on(ten_hours_apart, "replay depot rice fish Hamamatsu") == CommandResult {
    stdout: """
      No jams

      Sato is stranded, and gets home at 36:55, 235 min late
        20:00-23:20  drives from Tokyo to Hamamatsu
        23:20-09:20  ends the shift, and rests at Hamamatsu
        09:20-09:35  hitches the other trailer
        09:35-36:55  drives from Hamamatsu to Tokyo

      Ito gets home at 37:25, on time
        06:00-09:20  drives from Osaka to Hamamatsu
        09:20-09:35  hitches the other trailer
        09:35-10:05  takes a break at Hamamatsu
        10:05-37:25  drives from Hamamatsu to Osaka

      The trailer of rice arrives at 37:25, on time
        20:00-23:20  with Sato
        23:20-09:35  in the yard at Hamamatsu
        09:35-37:25  with Ito
        37:25        in the yard at Osaka

      The trailer of fish arrives at 36:55, 55 min late
        06:00-09:20  with Ito
        09:20-09:35  in the yard at Hamamatsu
        09:35-36:55  with Sato
        36:55        in the yard at Tokyo

      """,
  }
}

test "a road that a rested driver might not finish is refused" with scenarios {
  depot =
    halfway.replace(`"Hamamatsu", "minutes": 200`, `"Hamamatsu", "minutes": 230, "spread": 11`)
  expect run_on(depot, "plan depot") == refusal(
    1,
    "the road between Tokyo and Hamamatsu can take 241 minutes, but a driver has to stop after 240: add a stop along it",
  )
}
