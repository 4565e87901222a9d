// Which files get a warning, and that it changes nothing else.
import json
import random
import server/scenarios { CommandResult }
import ../depot_file { DepotFile, RoadEntry }
import ../main { refusal, run_on }
import ../samples
import ./fixtures {
  compare_report, example, halfway, limits, plan_report, replay_report, with_roads,
}

// Takes the places in quotes.
fn dead_end_warning(places: Str) -> Text {
  "relay: warning: check the spelling of {places}: on only one road, with no yard or load there\n"
}

test "a misspelled road is warned of, and the plan is still made" with scenarios {
  shortcut = `
    { "from": "Tokyo", "to": "Ebina", "minutes": 40 },
    { "from": "Ebina", "to": "Hamamatu", "minutes": 120 }
    `
  named = halfway.replace("Sato", "Sato Ken").replace("Ito", "Sato Kenji")
  depot = with_roads(named, shortcut)
  expect run_on(depot, "plan depot -n 10") == CommandResult {
    stdout: """
      1 relay and 0 drivers alone, from 3 trips tried on 10 nights (seed 1)

      Yard       Driver      Stranded  Home late  Avg home  Latest (night)  Load  Late  Avg arrival  Points
      Hamamatsu  Sato Ken          0%         0%     03:25  03:25 (1)       rice    0%        03:25     890
                 Sato Kenji        0%         0%     03:25  03:25 (1)       fish    0%        03:25

      """,
    stderr: dead_end_warning(`"Hamamatu"`),
  }
}

// In the order that the roads name them.
fn unused_dead_ends(file: DepotFile) -> List<Text> {
  ends = file.roads.flat_map(road => [road.from, road.to])
  ends.filter(place => {
    ends.count(end => end == place) == 1
      and not file.yards.any(yard => yard.place == place)
      and not (file.outbound + file.inbound).any(load => place == load.from or place == load.to)
  })
}

test "one warning names every dead end that nothing uses, and no other place" (seed: u64)
    with scenarios {
  file = samples.any_file_with_windows(seed, unit: 1)
  places = unused_dead_ends(file).map(place => "\"{place}\"")
  result = run_on(json.encode(file), "plan depot -n 1")
  expect result.exit_code == 0
  expect result.stderr.lines().filter(line => not line.contains("in the jam"))
    == if places.is_empty() { [] } else { [dead_end_warning(places.join(", ")).trim_end()] }
}

test "each command names any number of misspelled places, and its report doesn't change" (seed: u64)
    with scenarios {
  var rng = random.new(seed), file = depot_file.parse(example)
  typos = List.filled_by([1, 2, 300][rng.below(3)], i => "Typo {i}")
  for typo in typos {
    known = file.roads[rng.below(10)].to
    (from, to) = if rng.chance(0.5) { (known, typo) } else { (typo, known) }
    file.roads.push(RoadEntry { from, to, minutes: 10 })
  }

  (command, stdout) = each(
    ("plan depot -n 100", plan_report),
    ("compare depot medicine parcels -n 200", compare_report),
    ("replay depot medicine parcels Hamamatsu --night 7", replay_report),
  )
  stderr = dead_end_warning(typos.map(typo => "\"{typo}\"").join(", "))
  expect run_on(json.encode(file), command) == CommandResult { stdout, stderr }
}

test "a file that's refused gets no warning" with scenarios {
  misspelled = with_roads(halfway, `{ "from": "Tokyo", "to": "Hamamatu", "minutes": 120 }`)
  depot = misspelled.replace(`"place": "Hamamatsu"`, `"place": "Nara"`)
  expect run_on(depot, "plan depot") == refusal(1, "Nara isn't on any road")
}

test "a warning is given even if the command line then names an unknown load" with scenarios {
  depot = with_roads(halfway, `{ "from": "Tokyo", "to": "Simizu", "minutes": 120 }`)
  expect run_on(depot, "compare depot rice tea") == CommandResult {
    exit_code: 2,
    stderr: dead_end_warning(`"Simizu"`) + "relay: there's no load named tea\n",
  }
}

fn with_jam(depot: Str, jam: Str) -> Text {
  depot.replace(`"yards"`, "\"jams\": [{jam}], \"yards\"")
}

fn jam_warning(jam: Str, from: Str, to: Str, minutes: Int, reach: Int = 240) -> Text {
  "relay: warning: in the jam {jam}, the road between {from} and {to} can take {minutes} minutes, "
    + "but a driver has to stop after {reach}: add a stop along it\n"
}

test "a small delay that closes a road is warned of" with scenarios {
  roadworks = `
    { "name": "Roadworks", "along": ["Tokyo", "Hamamatsu"], "percent": 100,
      "starts": ["20:00", "20:00"], "lasts": [480, 480], "delay": [15, 15] }
    `
  depot = with_jam(halfway.replace("200", "230"), roadworks)
  expect run_on(depot, "plan depot -n 10") == CommandResult {
    stdout: """
      1 relay and 0 drivers alone, from 3 trips tried on 10 nights (seed 1)

      Yard       Driver  Stranded  Home late  Avg home  Latest (night)  Load  Late  Avg arrival  Points
      Hamamatsu  Sato        100%       100%     44:55  44:55 (1)       rice  100%        44:55   30990
                 Ito         100%       100%     44:55  44:55 (1)       fish  100%        44:55

      """,
    stderr: jam_warning("Roadworks", "Tokyo", "Hamamatsu", 245),
  }
}

test "a road's spread counts toward a warning, and a jam that goes both ways gets one"
    with scenarios {
  queue = `
    { "name": "Queue", "along": ["Tokyo", "Hamamatsu", "Osaka"], "both_ways": true,
      "percent": 100, "starts": ["18:00", "18:00"], "lasts": [60, 60], "delay": [5, 11] }
    `
  longer = halfway
    .replace("200", "220")
    .replace(`"Osaka", "minutes": 220`, `"Osaka", "minutes": 220, "spread": 10`)
  depot = with_jam(longer, queue)
  expect run_on(depot, "compare depot rice fish -n 10") == CommandResult {
    stdout: """
      Yards from best to worst, and then going alone, on 10 nights (seed 1)

      Yard       Driver  Stranded  Home late  Avg home  Latest (night)  Load  Late  Avg arrival  Points
      Hamamatsu  Sato          0%         0%     04:10  04:15 (6)       rice    0%        04:15     984
                 Ito           0%         0%     04:15  04:22 (6)       fish    0%        04:10

      (alone)    Sato        100%       100%     44:50  44:57 (6)       rice    0%        03:55   14490

      (alone)    Ito         100%       100%     44:50  44:57 (6)       fish    0%        03:55   14490

      """,
    stderr: jam_warning("Queue", "Hamamatsu", "Osaka", 241),
  }
}

// Each jam and road that the rule picks out, with the road's two ends in either order.
fn jam_warnings(file: DepotFile) -> List<List<Text>> {
  reach =
    min(min(file.limits.shift, file.limits.driving_per_shift), file.limits.driving_before_break)
  var found = List<List<Text>>()
  for jam in file.jams {
    steps = List.filled_by(jam.along.size - 1, i => jam.along[i..i + 2].sorted())
    for road in file.roads {
      minutes = road.minutes + road.spread + jam.delay.1
      is_closure = jam.delay.1 > road.minutes
      if steps.has([road.from, road.to].sorted()) and minutes > reach and not is_closure {
        found.push([
          jam_warning(jam.name, road.from, road.to, minutes, reach),
          jam_warning(jam.name, road.to, road.from, minutes, reach),
        ])
      }
    }
  }

  found
}

test "each jam and road that pass a limit together get one warning, unless it's a closure" (
  seed: u64,
) with scenarios {
  var rng = random.new(seed), file = samples.any_file_with_windows(seed, unit: 1)
  file.limits.driving_before_break = rng.between(4, 6)
  file.limits.driving_per_shift = rng.between(4, 6)
  file.limits.shift = rng.between(4, 6)
  for edit jam in file.jams {
    jam.delay = (0, rng.below(5))

    // It wanders on from its first road, and may double back.
    for _ in 0..rng.below(4) {
      end = jam.along[jam.along.size - 1]
      onward = file.roads.filter(road => road.from == end).map(road => road.to)
        + file.roads.filter(road => road.to == end).map(road => road.from)
      jam.along.push(onward[rng.below(onward.size)])
    }
  }

  expected = jam_warnings(file)
  result = run_on(json.encode(file), "plan depot -n 1")
  expect result.exit_code == 0
  expect result.stderr.count("add a stop along it") == expected.size
  for either in expected { expect either.any(line => result.stderr.contains(line)) }
}
