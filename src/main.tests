// These tests run the real main on a simulated machine.
import server/scenarios { CommandResult, run_command }

const example: Str = embed "../examples/tomei.json"
const plan_report: Str = embed "../test/expected/plan.txt"
const compare_report: Str = embed "../test/expected/compare.txt"
const replay_report: Str = embed "../test/expected/replay.txt"

// The example, with nothing in one of its lists.
fn emptied(list: Str) -> Text {
  (before, rest) = example.cut_text("\"{list}\": [")
  (_, after) = (rest else panic("the list is in the example")).cut_text("]")
  "{before}\"{list}\": []{after else panic("the list ends")}"
}

fn with_tool(scene: fn()) {
  scenarios.run(
    main,
    autostart: false,
    files: [
      ("depot", example),
      ("no_yards", emptied("yards")),
      ("no_inbound", emptied("inbound")),
      (
        "careless",
        example.replace(
          `"yards"`,
          `"penalties": { "stranded": 0, "home_late": 0, "load_late": 0 }, "yards"`,
        ),
      ),
      ("cut", example[..200]),
      ("bound", example.replace(`"place": "Okazaki"`, `"place": "Osaka"`)),
    ],
    scene,
  )
}

fn refusal(exit_code: u8, message: Str) -> CommandResult {
  CommandResult { exit_code, stderr: "relay: {message}\n" }
}

test "plan proposes pairings and yards, with either version" with scenarios {
  with_tool(() => {
    expect run_command("plan depot -n 100 {each("", "--plain")}")
      == CommandResult { stdout: plan_report }
  })
}

test "the seed and the penalties are heeded" with scenarios {
  with_tool(() => {
    expect run_command("plan depot -n 100 --seed 2").stdout.lines()[3] != plan_report.lines()[3]
    expect run_command("plan careless -n 100").stdout.lines()[3] != plan_report.lines()[3]
  })
}

test "drivers who can't meet anyone go alone" with scenarios {
  with_tool(() => {
    expect run_command("plan no_yards -n 1").stdout.lines()[0]
      == "0 relays and 8 drivers alone, from 8 trips tried on 1 night (seed 1)"
    expect run_command("plan no_inbound -n 1").stdout.starts_with("0 relays and 4 drivers alone")
  })
}

test "there has to be a night" with scenarios {
  with_tool(() => { expect run_command("plan depot -n 0").exit_code == 2 })
}

test "compare ranks the yards, with either version" with scenarios {
  with_tool(() => {
    expect run_command("compare depot medicine parcels -n 200 {each("", "--plain")}")
      == CommandResult { stdout: compare_report }
  })
}

test "replay tells one night" with scenarios {
  with_tool(() => {
    expect run_command("replay depot medicine parcels Hamamatsu --night 7")
      == CommandResult { stdout: replay_report }
    expect run_command("replay depot parcels").stdout.contains("Sato is stranded, and gets home")
  })
}

test "the worst night in a report can be replayed" with scenarios {
  with_tool(() => {
    snowy = run_command("replay depot parcels medicine Hamamatsu --night 7606").stdout
    expect snowy.contains("Watanabe is stranded, and gets home at 44:01")
    expect snowy.count("at Tsuchiyama") == 1
    expect snowy.contains("waits at Tsuchiyama for the road to clear")
  })
}

test "names that don't make a trip are refused" with scenarios {
  with_tool(() => {
    expect run_command("replay depot rice") == refusal(2, "there's no load named rice")
    expect run_command("replay depot tea paper")
      == refusal(2, "name one load, or two loads and a yard")
    expect run_command("replay depot tea sake Shimizu")
      == refusal(2, "a relay needs one outbound load and one inbound load")
    expect run_command("replay depot tea paper Ebina") == refusal(2, "there's no yard at Ebina")
    expect run_command("replay bound tea parcels Osaka")
      == refusal(2, "Osaka is where one of those loads is bound")
  })
}

test "a file that's missing or damaged is refused" with scenarios {
  with_tool(() => {
    expect run_command("replay x tea") == refusal(2, `"x": no such file or folder`)
    expect run_command("replay cut tea") == refusal(1, "must be JSON, but ends too soon")
  })
}
