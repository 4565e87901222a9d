// These tests run the real main on a simulated machine. So do those in commands/, which has a file
// for each topic.
import server/scenarios { CommandResult, run_command }
import ./commands/fixtures { compare_report, example, plan_report }

// Runs a command line on a machine where the file named "depot" holds that text.
pub fn run_on(depot: Str, command: Str) -> CommandResult {
  var result: CommandResult? = none
  scenarios.run(main, autostart: false, files: [("depot", depot)], () => {
    result = run_command(command)
  })

  result else panic("the scene has run")
}

pub fn refusal(exit_code: u8, message: Str) -> CommandResult {
  CommandResult { exit_code, stderr: "relay: {message}\n" }
}

test "plan proposes pairings and yards, with either version" with scenarios {
  expect run_on(example, "plan depot -n 100 {each("", "--plain")}")
    == CommandResult { stdout: plan_report }
}

test "compare ranks the yards, with either version" with scenarios {
  expect run_on(example, "compare depot medicine parcels -n 200 {each("", "--plain")}")
    == CommandResult { stdout: compare_report }
}

// The two versions print the same, so no output would show that --plain was ignored.
expect Sweep { plain: true }.trial(1).is_plain and not Sweep { plain: false }.trial(1).is_plain

test "the seed and the penalties are heeded" with scenarios {
  careless = example.replace(
    `"yards"`,
    `"penalties": { "stranded": 0, "home_late": 0, "load_late": 0 }, "yards"`,
  )
  expect run_on(example, "plan depot -n 100 --seed 2").stdout.lines()[3] != plan_report.lines()[3]
  expect run_on(careless, "plan depot -n 100").stdout.lines()[3] != plan_report.lines()[3]
}

// The example, with nothing in one of its lists.
fn emptied(list: Str) -> Text {
  (before, rest) = example.cut_text("\"{list}\": [")
  (_, after) = (rest else panic("the list is in the example")).cut_text("]")
  "{before}\"{list}\": []{after else panic("the list ends")}"
}

test "drivers who can't meet anyone go alone" with scenarios {
  expect run_on(emptied("yards"), "plan depot -n 1").stdout.lines()[0]
    == "0 relays and 8 drivers alone, from 8 trips tried on 1 night (seed 1)"
  expect run_on(emptied("inbound"), "plan depot -n 1").stdout
    .starts_with("0 relays and 4 drivers alone")
}

test "plan refuses to play no nights" with scenarios {
  expect run_on(example, "plan depot -n 0").exit_code == 2
}

test "a file that's missing or damaged is refused" with scenarios {
  expect run_on(example, "replay x tea") == refusal(2, `"x": no such file or folder`)
  expect run_on(example[..200], "replay depot tea") == refusal(1, "must be JSON, but ends too soon")
}
