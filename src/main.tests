// These tests run the real main on a simulated machine. So do those in commands/, which has a file
// for each topic.
import server/scenarios { CommandResult, run_command }
import ./commands/fixtures {
  compare_report, example, late_partner, plan_report, replay_report, tokyo_to_osaka, with_windows,
}

const plan_prices_report: Str = embed "../test/expected/plan_prices.txt"
const compare_prices_report: Str = embed "../test/expected/compare_prices.txt"
const replay_leaves_report: Str = embed "../test/expected/replay_leaves.txt"

// Runs a command line on a machine where the file named "depot" holds that text.
pub fn run_on(depot: Str, command: Str) -> CommandResult {
  var result: CommandResult? = none
  scenarios.run(main, autostart: false, files: [("depot", depot)], () => {
    result = run_command(command)
  })

  result else panic("the scene has run")
}

pub fn refusal(exit_code: u8, message: Str) -> CommandResult {
  CommandResult { exit_code, stderr: "relay: {message}\n" }
}

// Whichever outbound load meets Mori is late.
const one_is_late = "\{" + tokyo_to_osaka + `
  "outbound": [
    { "load": "rice", "driver": "Sato", "from": "Tokyo", "to": "Osaka",
      "leaves": "20:00", "due": "04:00", "home_by": "08:00" },
    { "load": "medicine", "driver": "Suzuki", "from": "Tokyo", "to": "Osaka",
      "leaves": "20:10", "due": "04:00", "home_by": "08:00", "load_late": 5000 }
  ],
  "inbound": [
    { "load": "fish", "driver": "Ito", "from": "Osaka", "to": "Tokyo",
      "leaves": "20:00", "due": "08:00", "home_by": "08:00" },
    { "load": "tea", "driver": "Mori", "from": "Osaka", "to": "Tokyo",
      "leaves": "21:30", "due": "08:00", "home_by": "08:00" }
  ]
  }
  `

// No load can be on time, and each has another price.
const all_are_late = "\{" + tokyo_to_osaka + `
  "penalties": { "load_late": 700 },
  "outbound": [
    { "load": "rice", "driver": "Sato", "from": "Tokyo", "to": "Osaka",
      "leaves": "20:00", "due": "01:00", "home_by": "08:00", "load_late": 0 },
    { "load": "paper", "driver": "Suzuki", "from": "Tokyo", "to": "Hamamatsu",
      "leaves": "20:00", "due": "23:00", "home_by": "08:00", "load_late": 1000000 }
  ],
  "inbound": [
    { "load": "fish", "driver": "Ito", "from": "Osaka", "to": "Tokyo",
      "leaves": "20:00", "due": "01:00", "home_by": "08:00" },
    { "load": "tea", "driver": "Mori", "from": "Osaka", "to": "Hamamatsu",
      "leaves": "21:00", "due": "23:00", "home_by": "08:00", "load_late": 40 }
  ]
  }
  `

// Moving the drivers could save either load, but only the fish is worth it.
const worth_a_move = "\{" + tokyo_to_osaka + `
  "window_step": 30,
  "outbound": [{ "load": "rice", "driver": "Sato", "from": "Tokyo", "to": "Osaka", "leaves": "20:00",
    "due": "02:30", "home_by": "08:00", "window": ["19:00", "20:00"], "load_late": 20 }],
  "inbound": [{ "load": "fish", "driver": "Ito", "from": "Osaka", "to": "Tokyo", "leaves": "20:00",
    "due": "03:00", "home_by": "08:00", "window": ["19:00", "20:00"], "load_late": 4000 }]
  }
  `

// The example, with nothing in one of its lists.
fn emptied(list: Str) -> Text {
  (before, rest) = example.cut_text("\"{list}\": [")
  (_, after) = (rest else panic("the list is in the example")).cut_text("]")
  "{before}\"{list}\": []{after else panic("the list ends")}"
}

fn with_tool(scene: fn()) {
  scenarios.run(
    main,
    autostart: false,
    files: [
      ("depot", example),
      ("windows", with_windows),
      ("late_partner", late_partner),
      ("two_windows", late_partner.replace(`"21:30",`, `"21:30", "window": ["21:00", "22:00"],`)),
      ("no_yards", emptied("yards")),
      ("no_inbound", emptied("inbound")),
      (
        "careless",
        example.replace(
          `"yards"`,
          `"penalties": { "stranded": 0, "home_late": 0, "load_late": 0 }, "yards"`,
        ),
      ),
      ("punctual", example.replace(`"due": "05:00"`, `"due": "05:20"`)),
      ("dear_medicine", example.replace(`"due": "05:00"`, `"due": "05:00", "load_late": 10000`)),
      ("one_is_late", one_is_late),
      ("too_dear", one_is_late.replace("5000", "1000001")),
      ("all_are_late", all_are_late),
      ("worth_a_move", worth_a_move),
      ("cut", example[..200]),
      ("bound", example.replace(`"place": "Okazaki"`, `"place": "Osaka"`)),
    ],
    scene,
  )
}

test "plan proposes pairings and yards, with either version" with scenarios {
  with_tool(() => {
    expect run_command("plan depot -n 100 {each("", "--plain")}")
      == CommandResult { stdout: plan_report }
  })
}

test "the seed and the penalties are heeded" with scenarios {
  with_tool(() => {
    expect run_command("plan depot -n 100 --seed 2").stdout.lines()[3] != plan_report.lines()[3]
    expect run_command("plan careless -n 100").stdout.lines()[3] != plan_report.lines()[3]
  })
}

test "the dearer load gets the partner who's on time" with scenarios {
  with_tool(() => {
    expect run_command("plan one_is_late -n 10 {each("", "--plain")}") == CommandResult {
      stdout: """
        2 relays and 0 drivers alone, from 8 trips tried on 10 nights (seed 1)

        Yard       Driver  Stranded  Home late  Avg home  Latest (night)  Load      Late  Avg arrival  Points
        Hamamatsu  Sato          0%         0%     04:25  04:25 (1)       rice      100%        04:55    1950
                   Mori          0%         0%     04:55  04:55 (1)       tea         0%        04:25

        Hamamatsu  Suzuki        0%         0%     03:35  03:35 (1)       medicine    0%        03:35     900
                   Ito           0%         0%     03:35  03:35 (1)       fish        0%        03:35

        """,
    }
  })
}

test "a load's price may be above or below the depot's, in a relay or alone" with scenarios {
  with_tool(() => {
    expect run_command("plan all_are_late -n 10 {each("", "--plain")}") == CommandResult {
      stdout: """
        1 relay and 2 drivers alone, from 5 trips tried on 10 nights (seed 1)

        Yard       Driver  Stranded  Home late  Avg home  Latest (night)  Load   Late  Avg arrival   Points
        Hamamatsu  Sato          0%         0%     03:25  03:25 (1)       rice   100%        03:25     1590
                   Ito           0%         0%     03:25  03:25 (1)       fish   100%        03:25

        (alone)    Suzuki        0%         0%     03:10  03:10 (1)       paper  100%        23:20  1000430

        (alone)    Mori          0%         0%     04:10  04:10 (1)       tea    100%        00:20      470

        """,
    }
  })
}

test "a load's price counts in choosing times, and in both totals" with scenarios {
  with_tool(() => {
    expect run_command("plan worth_a_move -n 10 {each("", "--plain")}") == CommandResult {
      stdout: """
        1 relay and 0 drivers alone, from 15 trips tried on 10 nights (seed 1)

        Yard       Driver  Leaves       Stranded  Home late  Avg home  Latest (night)  Load  Late  Avg arrival  Points
        Hamamatsu  Sato    19:30 (-30)        0%         0%     02:55  02:55 (1)       rice  100%        03:25     925
                   Ito     20:00              0%         0%     03:25  03:25 (1)       fish    0%        02:55

        925 points in all, against 4910 at the usual times

        """,
    }
  })
}

test "a price on the medicine sends it by way of Kakegawa" with scenarios {
  with_tool(() => {
    version = each("", "--plain")
    expect run_command("plan dear_medicine -n 500 {version}")
      == CommandResult { stdout: plan_prices_report }
    expect run_command("compare dear_medicine medicine parcels -n 500 {version}")
      == CommandResult { stdout: compare_prices_report }
  })
}

test "replay says nothing of prices" with scenarios {
  with_tool(() => {
    expect run_command("replay one_is_late medicine tea Hamamatsu") == CommandResult {
      stdout: """
        No jams

        Suzuki gets home at 04:25, on time
          20:10-23:30  drives from Tokyo to Hamamatsu
          23:30-00:50  waits at Hamamatsu
          00:50-01:05  hitches the other trailer
          01:05-04:25  drives from Hamamatsu to Tokyo

        Mori gets home at 04:55, on time
          21:30-00:50  drives from Osaka to Hamamatsu
          00:50-01:05  hitches the other trailer
          01:05-01:35  takes a break at Hamamatsu
          01:35-04:55  drives from Hamamatsu to Osaka

        The trailer of medicine arrives at 04:55, 55 min late
          20:10-23:30  with Suzuki
          23:30-01:05  in the yard at Hamamatsu
          01:05-04:55  with Mori
          04:55        in the yard at Osaka

        The trailer of tea arrives at 04:25, on time
          21:30-00:50  with Mori
          00:50-01:05  in the yard at Hamamatsu
          01:05-04:25  with Suzuki
          04:25        in the yard at Tokyo

        """,
    }
  })
}

test "a price that's too high is refused" with scenarios {
  with_tool(() => {
    expect run_command("plan too_dear") == refusal(1, "outbound[1].load_late: must be 0 to 1000000")
  })
}

// The two versions print the same, so no output would show that --plain was ignored.
expect Sweep { plain: true }.trial(1).is_plain and not Sweep { plain: false }.trial(1).is_plain

test "with another seed, replay tells the night that compare played" with scenarios {
  with_tool(() => {
    seed = each(2, 3)
    report = run_command("compare depot parcels medicine -n 1 --seed {seed}").stdout
    [yard, "Sato", _, _, home, ..] = report.lines()[3].words().list() else panic("Sato is first")
    expect run_command("replay depot parcels medicine {yard} --seed {seed}").stdout
      .contains("Sato gets home at {home}")
  })
}

test "replay counts the very minute that a load is due as on time" with scenarios {
  with_tool(() => {
    expect run_command("replay punctual medicine parcels Hamamatsu --night 7").stdout
      .contains("The trailer of medicine arrives at 05:20, on time")
  })
}

test "drivers who can't meet anyone go alone" with scenarios {
  with_tool(() => {
    expect run_command("plan no_yards -n 1").stdout.lines()[0]
      == "0 relays and 8 drivers alone, from 8 trips tried on 1 night (seed 1)"
    expect run_command("plan no_inbound -n 1").stdout.starts_with("0 relays and 4 drivers alone")
  })
}

test "there has to be a night" with scenarios {
  with_tool(() => { expect run_command("plan depot -n 0").exit_code == 2 })
}

test "compare ranks the yards, with either version" with scenarios {
  with_tool(() => {
    expect run_command("compare depot medicine parcels -n 200 {each("", "--plain")}")
      == CommandResult { stdout: compare_report }
  })
}

test "replay tells one night" with scenarios {
  with_tool(() => {
    expect run_command("replay depot medicine parcels Hamamatsu --night 7")
      == CommandResult { stdout: replay_report }
    expect run_command("replay depot parcels").stdout.contains("Sato is stranded, and gets home")
  })
}

test "replay takes any minute of each window, in the order that the loads are named"
    with scenarios {
  with_tool(() => {
    trip =
      each("fish rice Hamamatsu --leaves 21:10,20:55", "rice fish Hamamatsu --leaves 20:55,21:10")
    expect run_command("replay two_windows {trip}")
      == CommandResult { stdout: replay_leaves_report }
    expect run_command("replay two_windows fish --leaves 21:00").stdout
      .contains("21:00-00:20  drives from Osaka")
  })
}

test "without --leaves, everyone leaves at the usual time" with scenarios {
  with_tool(() => {
    expect run_command("replay windows medicine parcels Hamamatsu --night 7")
      == CommandResult { stdout: replay_report }
    expect run_command("replay {each("windows", "depot")} tea")
      == run_command("replay depot tea --leaves 19:30")
  })
}

test "replay refuses times that the loads can't leave at" with scenarios {
  with_tool(() => {
    relay = "replay late_partner rice fish Hamamatsu --leaves"
    expect run_command("{relay} 20:45,21:15")
      == refusal(2, "fish can't leave at 21:15, but only at 21:30")
    time = each("19:29", "20:56")
    expect run_command("{relay} {time},21:30")
      == refusal(2, "rice can't leave at {time}, but only from 19:30 to 20:55")
  })
}

test "replay refuses a wrong count of times, or one that can't be read" with scenarios {
  with_tool(() => {
    relay = "replay late_partner rice fish Hamamatsu --leaves"
    expect run_command("{relay} {each("20:00", "20:00,21:30,")}")
      == refusal(2, "--leaves needs 2 times, one for each load")
    expect run_command("replay late_partner rice --leaves 20:00,21:30")
      == refusal(2, "--leaves needs 1 time, one for each load")
    expect run_command("{relay} 20:00,{each("", "21.30")}")
      == refusal(2, "the time for fish in --leaves must be from 00:00 to 99:59")
    expect run_command("replay late_partner rice fish --leaves 20:00,21:30")
      == refusal(2, "name one load, or two loads and a yard")
  })
}

test "the worst night in a report can be replayed" with scenarios {
  with_tool(() => {
    snowy = run_command("replay depot parcels medicine Hamamatsu --night 7606").stdout
    expect snowy.contains("Watanabe is stranded, and gets home at 44:01")
    expect snowy.count("at Tsuchiyama") == 1
    expect snowy.contains("waits at Tsuchiyama for the road to clear")
  })
}

test "names that don't make a trip are refused" with scenarios {
  with_tool(() => {
    expect run_command("replay depot rice") == refusal(2, "there's no load named rice")
    expect run_command("replay depot tea paper")
      == refusal(2, "name one load, or two loads and a yard")
    expect run_command("replay depot tea sake Shimizu")
      == refusal(2, "a relay needs one outbound load and one inbound load")
    expect run_command("replay depot tea paper Ebina") == refusal(2, "there's no yard at Ebina")
    expect run_command("replay bound tea parcels Osaka")
      == refusal(2, "Osaka is where one of those loads is bound")
  })
}

test "a file that's missing or damaged is refused" with scenarios {
  with_tool(() => {
    expect run_command("replay x tea") == refusal(2, `"x": no such file or folder`)
    expect run_command("replay cut tea") == refusal(1, "must be JSON, but ends too soon")
  })
}
