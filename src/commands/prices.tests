// What a load's own price for being late changes.
import server/scenarios { CommandResult }
import ../main { refusal, run_on }
import ./fixtures { example, tokyo_to_osaka }

const plan_prices_report: Str = embed "../../test/expected/plan_prices.txt"
const compare_prices_report: Str = embed "../../test/expected/compare_prices.txt"

// Whichever outbound load meets Mori is late.
const one_is_late = "\{" + tokyo_to_osaka + `
  "outbound": [
    { "load": "rice", "driver": "Sato", "from": "Tokyo", "to": "Osaka",
      "leaves": "20:00", "due": "04:00", "home_by": "08:00" },
    { "load": "medicine", "driver": "Suzuki", "from": "Tokyo", "to": "Osaka",
      "leaves": "20:10", "due": "04:00", "home_by": "08:00", "load_late": 5000 }
  ],
  "inbound": [
    { "load": "fish", "driver": "Ito", "from": "Osaka", "to": "Tokyo",
      "leaves": "20:00", "due": "08:00", "home_by": "08:00" },
    { "load": "tea", "driver": "Mori", "from": "Osaka", "to": "Tokyo",
      "leaves": "21:30", "due": "08:00", "home_by": "08:00" }
  ]
  }
  `

test "the dearer load gets the partner who's on time" with scenarios {
  expect run_on(one_is_late, "plan depot -n 10 {each("", "--plain")}") == CommandResult {
    stdout: """
      2 relays and 0 drivers alone, from 8 trips tried on 10 nights (seed 1)

      Yard       Driver  Stranded  Home late  Avg home  Latest (night)  Load      Late  Avg arrival  Points
      Hamamatsu  Sato          0%         0%     04:25  04:25 (1)       rice      100%        04:55    1950
                 Mori          0%         0%     04:55  04:55 (1)       tea         0%        04:25

      Hamamatsu  Suzuki        0%         0%     03:35  03:35 (1)       medicine    0%        03:35     900
                 Ito           0%         0%     03:35  03:35 (1)       fish        0%        03:35

      """,
  }
}

test "replay says nothing of prices" with scenarios {
  expect run_on(one_is_late, "replay depot medicine tea Hamamatsu") == CommandResult {
    stdout: """
      No jams

      Suzuki gets home at 04:25, on time
        20:10-23:30  drives from Tokyo to Hamamatsu
        23:30-00:50  waits at Hamamatsu
        00:50-01:05  hitches the other trailer
        01:05-04:25  drives from Hamamatsu to Tokyo

      Mori gets home at 04:55, on time
        21:30-00:50  drives from Osaka to Hamamatsu
        00:50-01:05  hitches the other trailer
        01:05-01:35  takes a break at Hamamatsu
        01:35-04:55  drives from Hamamatsu to Osaka

      The trailer of medicine arrives at 04:55, 55 min late
        20:10-23:30  with Suzuki
        23:30-01:05  in the yard at Hamamatsu
        01:05-04:55  with Mori
        04:55        in the yard at Osaka

      The trailer of tea arrives at 04:25, on time
        21:30-00:50  with Mori
        00:50-01:05  in the yard at Hamamatsu
        01:05-04:25  with Suzuki
        04:25        in the yard at Tokyo

      """,
  }
}

test "a price that's too high is refused" with scenarios {
  too_dear = one_is_late.replace("5000", "1000001")
  expect run_on(too_dear, "plan depot") == refusal(1, "outbound[1].load_late: must be 0 to 1000000")
}

// No load can be on time, and each has another price.
const all_are_late = "\{" + tokyo_to_osaka + `
  "penalties": { "load_late": 700 },
  "outbound": [
    { "load": "rice", "driver": "Sato", "from": "Tokyo", "to": "Osaka",
      "leaves": "20:00", "due": "01:00", "home_by": "08:00", "load_late": 0 },
    { "load": "paper", "driver": "Suzuki", "from": "Tokyo", "to": "Hamamatsu",
      "leaves": "20:00", "due": "23:00", "home_by": "08:00", "load_late": 1000000 }
  ],
  "inbound": [
    { "load": "fish", "driver": "Ito", "from": "Osaka", "to": "Tokyo",
      "leaves": "20:00", "due": "01:00", "home_by": "08:00" },
    { "load": "tea", "driver": "Mori", "from": "Osaka", "to": "Hamamatsu",
      "leaves": "21:00", "due": "23:00", "home_by": "08:00", "load_late": 40 }
  ]
  }
  `

test "a load's price may be above or below the depot's, in a relay or alone" with scenarios {
  expect run_on(all_are_late, "plan depot -n 10 {each("", "--plain")}") == CommandResult {
    stdout: """
      1 relay and 2 drivers alone, from 5 trips tried on 10 nights (seed 1)

      Yard       Driver  Stranded  Home late  Avg home  Latest (night)  Load   Late  Avg arrival   Points
      Hamamatsu  Sato          0%         0%     03:25  03:25 (1)       rice   100%        03:25     1590
                 Ito           0%         0%     03:25  03:25 (1)       fish   100%        03:25

      (alone)    Suzuki        0%         0%     03:10  03:10 (1)       paper  100%        23:20  1000430

      (alone)    Mori          0%         0%     04:10  04:10 (1)       tea    100%        00:20      470

      """,
  }
}

// Moving the drivers could save either load, but only the fish is worth it.
const worth_a_move = "\{" + tokyo_to_osaka + `
  "window_step": 30,
  "outbound": [{ "load": "rice", "driver": "Sato", "from": "Tokyo", "to": "Osaka", "leaves": "20:00",
    "due": "02:30", "home_by": "08:00", "window": ["19:00", "20:00"], "load_late": 20 }],
  "inbound": [{ "load": "fish", "driver": "Ito", "from": "Osaka", "to": "Tokyo", "leaves": "20:00",
    "due": "03:00", "home_by": "08:00", "window": ["19:00", "20:00"], "load_late": 4000 }]
  }
  `

test "a load's price counts in choosing times, and in both totals" with scenarios {
  expect run_on(worth_a_move, "plan depot -n 10 {each("", "--plain")}") == CommandResult {
    stdout: """
      1 relay and 0 drivers alone, from 15 trips tried on 10 nights (seed 1)

      Yard       Driver  Leaves       Stranded  Home late  Avg home  Latest (night)  Load  Late  Avg arrival  Points
      Hamamatsu  Sato    19:30 (-30)        0%         0%     02:55  02:55 (1)       rice  100%        03:25     925
                 Ito     20:00              0%         0%     03:25  03:25 (1)       fish    0%        02:55

      925 points in all, against 4910 at the usual times

      """,
  }
}

test "a price on the medicine sends it by way of Kakegawa" with scenarios {
  dear_medicine = example.replace(`"due": "05:00"`, `"due": "05:00", "load_late": 10000`)
  version = each("", "--plain")
  expect run_on(dear_medicine, "plan depot -n 500 {version}")
    == CommandResult { stdout: plan_prices_report }
  expect run_on(dear_medicine, "compare depot medicine parcels -n 500 {version}")
    == CommandResult { stdout: compare_prices_report }
}
