// How `plan` and `compare` choose when drivers leave.
import server/scenarios { CommandResult }
import ../main { refusal, run_on }
import ./fixtures { late_partner, limits, tokyo_to_osaka, with_windows }

const plan_windows_report: Str = embed "../../test/expected/plan_windows.txt"
const compare_windows_report: Str = embed "../../test/expected/compare_windows.txt"

test "plan moves a driver to shorten a wait, and says what that saves" with scenarios {
  expect run_on(late_partner, "plan depot -n 10 {each("", "--plain")}") == CommandResult {
    stdout: """
      1 relay and 0 drivers alone, from 13 trips tried on 10 nights (seed 1)

      Yard       Driver  Leaves       Stranded  Home late  Avg home  Latest (night)  Load  Late  Avg arrival  Points
      Hamamatsu  Sato    20:45 (+45)        0%         0%     04:25  04:25 (1)       rice    0%        04:55     928
                 Ito     21:30              0%         0%     04:55  04:55 (1)       fish    0%        04:25

      928 points in all, against 950 at the usual times

      """,
  }
}

// At the usual times, Sato would meet Ito.
const other_pairs = "\{" + tokyo_to_osaka + `
  "window_step": 60,
  "outbound": [
    { "load": "rice", "driver": "Sato", "from": "Tokyo", "to": "Osaka",
      "leaves": "20:00", "due": "09:00", "home_by": "09:00", "window": ["20:00", "24:00"] },
    { "load": "tea", "driver": "Kato", "from": "Tokyo", "to": "Osaka",
      "leaves": "20:30", "due": "09:00", "home_by": "09:00" }
  ],
  "inbound": [
    { "load": "fish", "driver": "Ito", "from": "Osaka", "to": "Tokyo",
      "leaves": "20:00", "due": "09:00", "home_by": "09:00" },
    { "load": "sake", "driver": "Mori", "from": "Osaka", "to": "Tokyo",
      "leaves": "00:00", "due": "09:00", "home_by": "09:00" }
  ]
  }
  `

test "the plan at the usual times may have other pairs" with scenarios {
  expect run_on(other_pairs, "plan depot -n 10 {each("", "--plain")}") == CommandResult {
    stdout: """
      2 relays and 0 drivers alone, from 20 trips tried on 10 nights (seed 1)

      Yard       Driver  Leaves        Stranded  Home late  Avg home  Latest (night)  Load  Late  Avg arrival  Points
      Hamamatsu  Sato    23:00 (+180)        0%         0%     06:55  06:55 (1)       rice    0%        07:25    1010
                 Mori    00:00               0%         0%     07:25  07:25 (1)       sake    0%        06:55

      Hamamatsu  Kato    20:30               0%         0%     03:55  03:55 (1)       tea     0%        03:25     890
                 Ito     20:00               0%         0%     03:25  03:25 (1)       fish    0%        03:55

      1900 points in all, against 1960 at the usual times

      """,
  }
}

test "plan chooses the times of the example with windows" with scenarios {
  expect run_on(with_windows, "plan depot -n 200") == CommandResult { stdout: plan_windows_report }
}

test "compare shows each yard at its own best times" with scenarios {
  dear_moves =
    with_windows.replace(`"window_step": 30`, `"window_step": 25, "penalties": { "moved": 50 }`)
  expect run_on(dear_moves, "compare depot medicine parcels -n 200 {each("", "--plain")}")
    == CommandResult { stdout: compare_windows_report }
}

test "a window with one choice still brings the Leaves column and the totals" with scenarios {
  one_choice = late_partner.replace(`["19:30", "20:55"]`, `["20:00", "20:14"]`)
  text = run_on(one_choice, "plan depot -n 1").stdout
  expect text.contains("Driver  Leaves  Stranded")
  expect text.ends_with("\n\n950 points in all, against 950 at the usual times\n")
}

test "a window with too many choices is refused" with scenarios {
  too_wide = late_partner.replace(`["19:30", "20:55"]`, `["17:00", "23:15"]`)
  expect run_on(too_wide, "plan depot") == refusal(
    1,
    "the window of rice gives 26 choices, but the most is 25: narrow it, or raise `window_step`",
  )
}

// Most of these drivers have to rest away from home, whenever they leave.
const long_haul = "\{" + limits + `
  "window_step": 30,
  "roads": [
    { "from": "Sendai", "to": "Koriyama", "minutes": 85, "spread": 8 },
    { "from": "Koriyama", "to": "Utsunomiya", "minutes": 80, "spread": 8 },
    { "from": "Utsunomiya", "to": "Tokyo", "minutes": 90, "spread": 8 },
    { "from": "Tokyo", "to": "Shimizu", "minutes": 105, "spread": 8 },
    { "from": "Shimizu", "to": "Hamamatsu", "minutes": 60, "spread": 8 },
    { "from": "Hamamatsu", "to": "Nagoya", "minutes": 75, "spread": 8 },
    { "from": "Nagoya", "to": "Kyoto", "minutes": 90, "spread": 8 },
    { "from": "Kyoto", "to": "Okayama", "minutes": 120, "spread": 8 },
    { "from": "Okayama", "to": "Hiroshima", "minutes": 100, "spread": 8 }
  ],
  "yards": [
    { "place": "Tokyo", "swap": 20 },
    { "place": "Shimizu", "swap": 15 },
    { "place": "Hamamatsu", "swap": 15 },
    { "place": "Nagoya", "swap": 25 },
    { "place": "Kyoto", "swap": 20 }
  ],
  "jams": [
    { "name": "Crash", "along": ["Tokyo", "Shimizu"], "both_ways": true, "percent": 20,
      "starts": ["22:00", "04:00"], "lasts": [60, 200], "delay": [30, 100] },
    { "name": "Snow", "along": ["Kyoto", "Nagoya"], "both_ways": true, "percent": 10,
      "starts": ["21:00", "02:00"], "lasts": [180, 420], "delay": [60, 420] }
  ],
  "outbound": [
    { "load": "rice", "driver": "Sato", "from": "Sendai", "to": "Hiroshima",
      "leaves": "20:00", "due": "45:00", "home_by": "46:00",
      "window": ["19:30", "20:30"] },
    { "load": "peaches", "driver": "Suzuki", "from": "Koriyama", "to": "Okayama",
      "leaves": "21:00", "due": "42:00", "home_by": "44:00",
      "window": ["20:30", "21:30"], "load_late": 4000 },
    { "load": "paper", "driver": "Tanaka", "from": "Utsunomiya", "to": "Hiroshima",
      "leaves": "22:00", "due": "46:00", "home_by": "47:00",
      "window": ["21:30", "22:30"] }
  ],
  "inbound": [
    { "load": "oysters", "driver": "Ito", "from": "Hiroshima", "to": "Sendai",
      "leaves": "19:00", "due": "44:00", "home_by": "45:00",
      "window": ["18:30", "19:30"] },
    { "load": "denim", "driver": "Mori", "from": "Okayama", "to": "Sendai",
      "leaves": "22:30", "due": "47:00", "home_by": "46:00",
      "window": ["22:00", "23:00"] },
    { "load": "engines", "driver": "Kato", "from": "Hiroshima", "to": "Utsunomiya",
      "leaves": "20:30", "due": "43:00", "home_by": "45:00",
      "window": ["20:00", "21:00"] }
  ]
  }
  `

test "plan chooses the times of a long haul" with scenarios {
  expect run_on(long_haul, "plan depot -n 300") == CommandResult {
    stdout: """
      3 relays and 0 drivers alone, from 423 trips tried on 300 nights (seed 1)

      Yard       Driver  Leaves       Stranded  Home late  Avg home  Latest (night)  Load     Late  Avg arrival  Points
      Shimizu    Sato    19:30 (-30)      100%       2.0%     43:19  48:30 (83)      rice     8.3%        44:56   23518
                 Ito     18:30 (-30)      100%       8.3%     44:56  58:08 (146)     oysters  8.0%        43:19

      Nagoya     Suzuki  21:00            100%       100%     50:39  61:59 (300)     peaches  5.7%        09:53   17310
                 Mori    22:00 (-30)      5.7%       0.3%     09:53  46:03 (300)     denim    100%        48:20

      Hamamatsu  Tanaka  22:00           24.3%       0.3%     10:52  47:54 (300)     paper    5.0%        44:23   15043
                 Kato    20:00 (-30)      100%       8.3%     44:23  50:55 (300)     engines  5.0%        10:52

      55871 points in all, against 57683 at the usual times

      """,
  }
}
