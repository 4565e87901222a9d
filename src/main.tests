// These tests run the real main on a simulated machine.
import server/scenarios { CommandResult, run_command }

const example: Str = embed "../examples/tomei.json"
const with_windows: Str = embed "../examples/windows.json"
const plan_report: Str = embed "../test/expected/plan.txt"
const compare_report: Str = embed "../test/expected/compare.txt"
const compare_windows_report: Str = embed "../test/expected/compare_windows.txt"
const replay_report: Str = embed "../test/expected/replay.txt"

// The two drivers mirror each other, and so do the two yards.
const twin_yards = `
  {
    "limits": {
      "driving_before_break": 240, "break": 30, "driving_per_shift": 540, "shift": 780, "rest": 540
    },
    "roads": [
      { "from": "A", "to": "B", "minutes": 10 }, { "from": "B", "to": "C", "minutes": 10 },
      { "from": "C", "to": "D", "minutes": 10 }
    ],
    "yards": [{ "place": "C", "swap": 5 }, { "place": "B", "swap": 5 }],
    "outbound": [{ "load": "west", "driver": "Ann", "from": "A", "to": "D",
      "leaves": "20:00", "due": "23:00", "home_by": "23:00" }],
    "inbound": [{ "load": "east", "driver": "Bo", "from": "D", "to": "A",
      "leaves": "20:00", "due": "23:00", "home_by": "23:00" }]
  }
  `

// The example, with nothing in one of its lists.
fn emptied(list: Str) -> Text {
  (before, rest) = example.cut_text("\"{list}\": [")
  (_, after) = (rest else panic("the list is in the example")).cut_text("]")
  "{before}\"{list}\": []{after else panic("the list ends")}"
}

fn with_tool(scene: fn()) {
  scenarios.run(
    main,
    autostart: false,
    files: [
      ("depot", example),
      ("no_yards", emptied("yards")),
      ("no_inbound", emptied("inbound")),
      (
        "careless",
        example.replace(
          `"yards"`,
          `"penalties": { "stranded": 0, "home_late": 0, "load_late": 0 }, "yards"`,
        ),
      ),
      ("punctual", example.replace(`"due": "05:00"`, `"due": "05:20"`)),
      (
        "dear_moves",
        with_windows.replace(
          `"window_step": 30`,
          `"window_step": 25, "penalties": { "moved": 50 }`,
        ),
      ),
      ("twin_yards", twin_yards),
      ("cut", example[..200]),
      ("bound", example.replace(`"place": "Okazaki"`, `"place": "Osaka"`)),
    ],
    scene,
  )
}

fn refusal(exit_code: u8, message: Str) -> CommandResult {
  CommandResult { exit_code, stderr: "relay: {message}\n" }
}

test "plan proposes pairings and yards, with either version" with scenarios {
  with_tool(() => {
    expect run_command("plan depot -n 100 {each("", "--plain")}")
      == CommandResult { stdout: plan_report }
  })
}

test "the seed and the penalties are heeded" with scenarios {
  with_tool(() => {
    expect run_command("plan depot -n 100 --seed 2").stdout.lines()[3] != plan_report.lines()[3]
    expect run_command("plan careless -n 100").stdout.lines()[3] != plan_report.lines()[3]
  })
}

// The two versions print the same, so no output would show that --plain was ignored.
expect Sweep { plain: true }.trial(1).is_plain and not Sweep { plain: false }.trial(1).is_plain

test "with another seed, replay tells the night that compare played" with scenarios {
  with_tool(() => {
    seed = each(2, 3)
    report = run_command("compare depot parcels medicine -n 1 --seed {seed}").stdout
    [yard, "Sato", _, _, home, ..] = report.lines()[3].words().list() else panic("Sato is first")
    expect run_command("replay depot parcels medicine {yard} --seed {seed}").stdout
      .contains("Sato gets home at {home}")
  })
}

test "compare lists yards that tie in the depot's order" with scenarios {
  with_tool(() => {
    lines = run_command("compare twin_yards west east -n 1").stdout.lines().map(line => Text(line))
    expect lines[3].starts_with("C ") and lines[6].starts_with("B ")
    expect lines[3].words().last() == lines[6].words().last()
  })
}

test "replay counts the very minute that a load is due as on time" with scenarios {
  with_tool(() => {
    expect run_command("replay punctual medicine parcels Hamamatsu --night 7").stdout
      .contains("The trailer of medicine arrives at 05:20, on time")
  })
}

test "drivers who can't meet anyone go alone" with scenarios {
  with_tool(() => {
    expect run_command("plan no_yards -n 1").stdout.lines()[0]
      == "0 relays and 8 drivers alone, from 8 trips tried on 1 night (seed 1)"
    expect run_command("plan no_inbound -n 1").stdout.starts_with("0 relays and 4 drivers alone")
  })
}

test "there has to be a night" with scenarios {
  with_tool(() => { expect run_command("plan depot -n 0").exit_code == 2 })
}

test "compare ranks the yards, with either version" with scenarios {
  with_tool(() => {
    expect run_command("compare depot medicine parcels -n 200 {each("", "--plain")}")
      == CommandResult { stdout: compare_report }
  })
}

test "compare shows each yard at its own best times" with scenarios {
  with_tool(() => {
    expect run_command("compare dear_moves medicine parcels -n 200 {each("", "--plain")}")
      == CommandResult { stdout: compare_windows_report }
  })
}

test "replay tells one night" with scenarios {
  with_tool(() => {
    expect run_command("replay depot medicine parcels Hamamatsu --night 7")
      == CommandResult { stdout: replay_report }
    expect run_command("replay depot parcels").stdout.contains("Sato is stranded, and gets home")
  })
}

test "the worst night in a report can be replayed" with scenarios {
  with_tool(() => {
    snowy = run_command("replay depot parcels medicine Hamamatsu --night 7606").stdout
    expect snowy.contains("Watanabe is stranded, and gets home at 44:01")
    expect snowy.count("at Tsuchiyama") == 1
    expect snowy.contains("waits at Tsuchiyama for the road to clear")
  })
}

test "names that don't make a trip are refused" with scenarios {
  with_tool(() => {
    expect run_command("replay depot rice") == refusal(2, "there's no load named rice")
    expect run_command("replay depot tea paper")
      == refusal(2, "name one load, or two loads and a yard")
    expect run_command("replay depot tea sake Shimizu")
      == refusal(2, "a relay needs one outbound load and one inbound load")
    expect run_command("replay depot tea paper Ebina") == refusal(2, "there's no yard at Ebina")
    expect run_command("replay bound tea parcels Osaka")
      == refusal(2, "Osaka is where one of those loads is bound")
  })
}

test "a file that's missing or damaged is refused" with scenarios {
  with_tool(() => {
    expect run_command("replay x tea") == refusal(2, `"x": no such file or folder`)
    expect run_command("replay cut tea") == refusal(1, "must be JSON, but ends too soon")
  })
}
