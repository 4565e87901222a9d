// How `plan` and `compare` choose when drivers leave.
import server/scenarios { CommandResult }
import ../main { refusal, run_on }
import ./fixtures { late_partner, tokyo_to_osaka, with_windows }

const plan_windows_report: Str = embed "../../test/expected/plan_windows.txt"
const compare_windows_report: Str = embed "../../test/expected/compare_windows.txt"

test "plan moves a driver to shorten a wait, and says what that saves" with scenarios {
  expect run_on(late_partner, "plan depot -n 10 {each("", "--plain")}") == CommandResult {
    stdout: """
      1 relay and 0 drivers alone, from 13 trips tried on 10 nights (seed 1)

      Yard       Driver  Leaves       Stranded  Home late  Avg home  Latest (night)  Load  Late  Avg arrival  Points
      Hamamatsu  Sato    20:45 (+45)        0%         0%     04:25  04:25 (1)       rice    0%        04:55     928
                 Ito     21:30              0%         0%     04:55  04:55 (1)       fish    0%        04:25

      928 points in all, against 950 at the usual times

      """,
  }
}

// At the usual times, Sato would meet Ito.
const other_pairs = "\{" + tokyo_to_osaka + `
  "window_step": 60,
  "outbound": [
    { "load": "rice", "driver": "Sato", "from": "Tokyo", "to": "Osaka",
      "leaves": "20:00", "due": "09:00", "home_by": "09:00", "window": ["20:00", "24:00"] },
    { "load": "tea", "driver": "Kato", "from": "Tokyo", "to": "Osaka",
      "leaves": "20:30", "due": "09:00", "home_by": "09:00" }
  ],
  "inbound": [
    { "load": "fish", "driver": "Ito", "from": "Osaka", "to": "Tokyo",
      "leaves": "20:00", "due": "09:00", "home_by": "09:00" },
    { "load": "sake", "driver": "Mori", "from": "Osaka", "to": "Tokyo",
      "leaves": "00:00", "due": "09:00", "home_by": "09:00" }
  ]
  }
  `

test "the plan at the usual times may have other pairs" with scenarios {
  expect run_on(other_pairs, "plan depot -n 10 {each("", "--plain")}") == CommandResult {
    stdout: """
      2 relays and 0 drivers alone, from 20 trips tried on 10 nights (seed 1)

      Yard       Driver  Leaves        Stranded  Home late  Avg home  Latest (night)  Load  Late  Avg arrival  Points
      Hamamatsu  Sato    23:00 (+180)        0%         0%     06:55  06:55 (1)       rice    0%        07:25    1010
                 Mori    00:00               0%         0%     07:25  07:25 (1)       sake    0%        06:55

      Hamamatsu  Kato    20:30               0%         0%     03:55  03:55 (1)       tea     0%        03:25     890
                 Ito     20:00               0%         0%     03:25  03:25 (1)       fish    0%        03:55

      1900 points in all, against 1960 at the usual times

      """,
  }
}

test "plan chooses the times of the example with windows" with scenarios {
  expect run_on(with_windows, "plan depot -n 200") == CommandResult { stdout: plan_windows_report }
}

test "compare shows each yard at its own best times" with scenarios {
  dear_moves =
    with_windows.replace(`"window_step": 30`, `"window_step": 25, "penalties": { "moved": 50 }`)
  expect run_on(dear_moves, "compare depot medicine parcels -n 200 {each("", "--plain")}")
    == CommandResult { stdout: compare_windows_report }
}

test "a window with one choice still brings the Leaves column and the totals" with scenarios {
  one_choice = late_partner.replace(`["19:30", "20:55"]`, `["20:00", "20:14"]`)
  text = run_on(one_choice, "plan depot -n 1").stdout
  expect text.contains("Driver  Leaves  Stranded")
  expect text.ends_with("\n\n950 points in all, against 950 at the usual times\n")
}

test "a window with too many choices is refused" with scenarios {
  too_wide = late_partner.replace(`["19:30", "20:55"]`, `["17:00", "23:15"]`)
  expect run_on(too_wide, "plan depot") == refusal(
    1,
    "the window of rice gives 26 choices, but the most is 25: narrow it, or raise `window_step`",
  )
}
