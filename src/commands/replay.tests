// How `replay` tells one night, and which trips and times it refuses.
import server/scenarios { CommandResult }
import ../main { refusal, run_on }
import ./fixtures { example, late_partner, replay_report, with_windows }

const replay_leaves_report: Str = embed "../../test/expected/replay_leaves.txt"

test "replay tells one night" with scenarios {
  expect run_on(example, "replay depot medicine parcels Hamamatsu --night 7")
    == CommandResult { stdout: replay_report }
  expect run_on(example, "replay depot parcels").stdout.contains("Sato is stranded, and gets home")
}

test "the worst night in a report can be replayed" with scenarios {
  snowy = run_on(example, "replay depot parcels medicine Hamamatsu --night 7606").stdout
  expect snowy.contains("Watanabe is stranded, and gets home at 44:01")
  expect snowy.count("at Tsuchiyama") == 1
  expect snowy.contains("waits at Tsuchiyama for the road to clear")
}

test "with another seed, replay tells the night that compare played" with scenarios {
  seed = each(2, 3)
  report = run_on(example, "compare depot parcels medicine -n 1 --seed {seed}").stdout
  [yard, "Sato", _, _, home, ..] = report.lines()[3].words().list() else panic("Sato is first")
  expect run_on(example, "replay depot parcels medicine {yard} --seed {seed}").stdout
    .contains("Sato gets home at {home}")
}

test "replay counts the very minute that a load is due as on time" with scenarios {
  punctual = example.replace(`"due": "05:00"`, `"due": "05:20"`)
  expect run_on(punctual, "replay depot medicine parcels Hamamatsu --night 7").stdout
    .contains("The trailer of medicine arrives at 05:20, on time")
}

test "names that don't make a trip are refused" with scenarios {
  bound = example.replace(`"place": "Okazaki"`, `"place": "Osaka"`)
  expect run_on(example, "replay depot rice") == refusal(2, "there's no load named rice")
  expect run_on(example, "replay depot tea paper")
    == refusal(2, "name one load, or two loads and a yard")
  expect run_on(example, "replay depot tea sake Shimizu")
    == refusal(2, "a relay needs one outbound load and one inbound load")
  expect run_on(example, "replay depot tea paper Ebina") == refusal(2, "there's no yard at Ebina")
  expect run_on(bound, "replay depot tea parcels Osaka")
    == refusal(2, "Osaka is where one of those loads is bound")
}

test "replay takes any minute of each window, in the order that the loads are named"
    with scenarios {
  two_windows = late_partner.replace(`"21:30",`, `"21:30", "window": ["21:00", "22:00"],`)
  trip =
    each("fish rice Hamamatsu --leaves 21:10,20:55", "rice fish Hamamatsu --leaves 20:55,21:10")
  expect run_on(two_windows, "replay depot {trip}")
    == CommandResult { stdout: replay_leaves_report }
  expect run_on(two_windows, "replay depot fish --leaves 21:00").stdout
    .contains("21:00-00:20  drives from Osaka")
}

test "without --leaves, everyone leaves at the usual time" with scenarios {
  expect run_on(with_windows, "replay depot medicine parcels Hamamatsu --night 7")
    == CommandResult { stdout: replay_report }
  expect run_on(each(with_windows, example), "replay depot tea")
    == run_on(example, "replay depot tea --leaves 19:30")
}

test "replay refuses times that the loads can't leave at" with scenarios {
  relay = "replay depot rice fish Hamamatsu --leaves"
  expect run_on(late_partner, "{relay} 20:45,21:15")
    == refusal(2, "fish can't leave at 21:15, but only at 21:30")
  time = each("19:29", "20:56")
  expect run_on(late_partner, "{relay} {time},21:30")
    == refusal(2, "rice can't leave at {time}, but only from 19:30 to 20:55")
}

test "replay refuses a wrong count of times, or one that can't be read" with scenarios {
  relay = "replay depot rice fish Hamamatsu --leaves"
  expect run_on(late_partner, "{relay} {each("20:00", "20:00,21:30,")}")
    == refusal(2, "--leaves needs 2 times, one for each load")
  expect run_on(late_partner, "replay depot rice --leaves 20:00,21:30")
    == refusal(2, "--leaves needs 1 time, one for each load")
  expect run_on(late_partner, "{relay} 20:00,{each("", "21.30")}")
    == refusal(2, "the time for fish in --leaves must be from 00:00 to 99:59")
  expect run_on(late_partner, "replay depot rice fish --leaves 20:00,21:30")
    == refusal(2, "name one load, or two loads and a yard")
}
