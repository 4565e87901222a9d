// Which yards, times and pairs win when their points are the same.
import server/scenarios { CommandResult }
import ../main { run_on }
import ./fixtures { limits, tokyo_to_osaka }

// The two drivers mirror each other, and so do the two yards.
const twin_yards = "\{" + limits + `
  "roads": [
    { "from": "A", "to": "B", "minutes": 10 }, { "from": "B", "to": "C", "minutes": 10 },
    { "from": "C", "to": "D", "minutes": 10 }
  ],
  "yards": [{ "place": "C", "swap": 5 }, { "place": "B", "swap": 5 }],
  "outbound": [{ "load": "west", "driver": "Ann", "from": "A", "to": "D",
    "leaves": "20:00", "due": "23:00", "home_by": "23:00" }],
  "inbound": [{ "load": "east", "driver": "Bo", "from": "D", "to": "A",
    "leaves": "20:00", "due": "23:00", "home_by": "23:00" }]
  }
  `

test "compare lists yards that tie in the depot's order" with scenarios {
  lines = run_on(twin_yards, "compare depot west east -n 1").stdout.lines().map(line => Text(line))
  expect lines[3].starts_with("C ") and lines[6].starts_with("B ")
  expect lines[3].words().last() == lines[6].words().last()
}

// Hamamatsu and Shimizu are as good as each other, and Nagoya is where the rice is bound.
const three_yards = "\{" + limits + `
  "roads": [
    { "from": "Tokyo", "to": "Shimizu", "minutes": 120 },
    { "from": "Shimizu", "to": "Hamamatsu", "minutes": 60 },
    { "from": "Hamamatsu", "to": "Nagoya", "minutes": 120 }
  ],
  "yards": [
    { "place": "Nagoya", "swap": 10 },
    { "place": "Hamamatsu", "swap": 15 },
    { "place": "Shimizu", "swap": 15 }
  ],
  "outbound": [{ "load": "rice", "driver": "Sato", "from": "Tokyo", "to": "Nagoya",
    "leaves": "20:00", "due": "04:00", "home_by": "06:00" }],
  "inbound": [{ "load": "fish", "driver": "Ito", "from": "Nagoya", "to": "Tokyo",
    "leaves": "20:00", "due": "04:00", "home_by": "06:00" }]
  }
  `

test "compare lists both yards that tie, but not one where a load is bound" with scenarios {
  expect run_on(three_yards, "compare depot fish rice -n 1") == CommandResult {
    stdout: """
      Yards from best to worst, and then going alone, on 1 night (seed 1)

      Yard       Driver  Stranded  Home late  Avg home  Latest (night)  Load  Late  Avg arrival  Points
      Hamamatsu  Sato          0%         0%     02:45  02:45 (1)       rice    0%        01:15     720
                 Ito           0%         0%     01:15  01:15 (1)       fish    0%        02:45

      Shimizu    Sato          0%         0%     01:15  01:15 (1)       rice    0%        02:45     720
                 Ito           0%         0%     02:45  02:45 (1)       fish    0%        01:15

      (alone)    Sato        100%       100%     40:00  40:00 (1)       rice    0%        01:30   14200

      (alone)    Ito         100%       100%     40:00  40:00 (1)       fish    0%        01:30   14200

      """,
  }
}

// Sato can miss the queue on either side of it, and Kato misses it already.
const free_moves = "\{" + limits + `
  "penalties": { "moved": 0 },
  "window_step": 30,
  "roads": [
    { "from": "Tokyo", "to": "Ebina", "minutes": 60 },
    { "from": "Ebina", "to": "Atsugi", "minutes": 20 }
  ],
  "yards": [],
  "jams": [{ "name": "Queue", "along": ["Tokyo", "Ebina"], "percent": 100,
    "starts": ["19:50", "19:50"], "lasts": [40, 40], "delay": [25, 25] }],
  "outbound": [
    { "load": "rice", "driver": "Sato", "from": "Tokyo", "to": "Ebina",
      "leaves": "20:00", "due": "06:00", "home_by": "06:00", "window": ["19:00", "21:00"] },
    { "load": "tea", "driver": "Kato", "from": "Tokyo", "to": "Ebina",
      "leaves": "22:00", "due": "06:00", "home_by": "06:00", "window": ["16:00", "04:00"] }
  ],
  "inbound": [{ "load": "fish", "driver": "Ito", "from": "Atsugi", "to": "Ebina",
    "leaves": "21:00", "due": "21:10", "home_by": "06:00", "window": ["20:00", "21:00"] }]
  }
  `

test "where moving is free, the least move wins, and then the earlier time" with scenarios {
  expect run_on(free_moves, "plan depot -n 10 {each("", "--plain")}") == CommandResult {
    stdout: """
      0 relays and 3 drivers alone, from 33 trips tried on 10 nights (seed 1)

      Yard     Driver  Leaves       Stranded  Home late  Avg home  Latest (night)  Load  Late  Avg arrival  Points
      (alone)  Sato    19:30 (-30)        0%         0%     21:30  21:30 (1)       rice    0%        20:30     120

      (alone)  Kato    22:00              0%         0%     00:00  00:00 (1)       tea     0%        23:00     120

      (alone)  Ito     20:30 (-30)        0%         0%     21:10  21:10 (1)       fish    0%        20:50      40

      280 points in all, against 1305 at the usual times

      """,
  }
}

// Moving is free, and everyone has the same window. Each load is given as its name, its driver and
// its usual time.
fn free_to_move(last: Str, step: Int, outbound: [[Str; 3]], inbound: [[Str; 3]]) -> Text {
  sides = [("Tokyo", "Osaka", outbound), ("Osaka", "Tokyo", inbound)].map(((from, to, loads)) => {
    loads
      .map(load => """
        \{ "load": "{load[0]}", "driver": "{load[1]}", "from": "{from}", "to": "{to}",
          "leaves": "{load[2]}", "due": "09:00", "home_by": "09:00", "window": ["20:00", "{last}"] }
        """)
      .join(", ")
  })

  """
    \{ {tokyo_to_osaka} "penalties": \{ "moved": 0 }, "window_step": {step},
      "outbound": [{sides[0]}], "inbound": [{sides[1]}] }
    """
}

test "nobody is moved for no gain" with scenarios {
  outbound = [["rice", "Sato", "20:00"], ["tea", "Suzuki", "21:00"]]
  inbound = [["fish", "Ito", "20:00"], ["sake", "Kato", "20:30"]]
  depot = free_to_move("21:00", 15, outbound, inbound)
  expect run_on(depot, "plan depot -n 10 {each("", "--plain")}") == CommandResult {
    stdout: """
      2 relays and 0 drivers alone, from 120 trips tried on 10 nights (seed 1)

      Yard       Driver  Leaves  Stranded  Home late  Avg home  Latest (night)  Load  Late  Avg arrival  Points
      Hamamatsu  Sato    20:00         0%         0%     03:25  03:25 (1)       rice    0%        03:25     890
                 Ito     20:00         0%         0%     03:25  03:25 (1)       fish    0%        03:25

      Hamamatsu  Suzuki  21:00         0%         0%     04:25  04:25 (1)       tea     0%        03:55     890
                 Kato    20:30         0%         0%     03:55  03:55 (1)       sake    0%        04:25

      1780 points in all, against 1780 at the usual times

      """,
  }
}

test "where someone has to move, the pairs are those that move the fewest minutes" with scenarios {
  outbound = [["rice", "Sato", "22:00"], ["tea", "Suzuki", "21:30"], ["paper", "Tanaka", "20:00"]]
  inbound = [["fish", "Ito", "20:00"], ["sake", "Kato", "20:30"], ["tires", "Mori", "22:00"]]
  depot = free_to_move("22:00", 30, outbound, inbound)
  expect run_on(depot, "plan depot -n 10 {each("", "--plain")}") == CommandResult {
    stdout: """
      3 relays and 0 drivers alone, from 255 trips tried on 10 nights (seed 1)

      Yard       Driver  Leaves       Stranded  Home late  Avg home  Latest (night)  Load   Late  Avg arrival  Points
      Hamamatsu  Sato    22:00              0%         0%     05:25  05:25 (1)       rice     0%        05:25     890
                 Mori    22:00              0%         0%     05:25  05:25 (1)       tires    0%        05:25

      Hamamatsu  Suzuki  21:00 (-30)        0%         0%     04:25  04:25 (1)       tea      0%        03:55     890
                 Kato    20:30              0%         0%     03:55  03:55 (1)       sake     0%        04:25

      Hamamatsu  Tanaka  20:00              0%         0%     03:25  03:25 (1)       paper    0%        03:25     890
                 Ito     20:00              0%         0%     03:25  03:25 (1)       fish     0%        03:25

      2670 points in all, against 2700 at the usual times

      """,
  }
}
