import ./plain
import ./samples
import ./trip { Outcome }

const example: [u8] = embed "../examples/tomei.json"

// Compares every time in every lane with the plain version. Returns how many trips passed the
// horizon, and so had nothing to compare.
fn compare_with_plain(depot: Depot, seed: u64) -> Int {
  traffic = Traffic(depot, seed)
  trips = samples.every_trip(depot)
  lineup = Lineup.of(depot, trips)
  var numbers: NightNumbers = [0; width]
  for k in 0..width { numbers[k] = k + 1 }

  var block = Block(depot)
  block.start(depot, traffic, lineup, numbers)
  var rows = blank_outcomes(), past_horizon = 0
  for trip in trips {
    if not block.play(depot, lineup, trip, edit rows) {
      past_horizon += 1
      continue
    }

    for k in 0..width {
      for i, story in plain.play(depot, traffic.night(numbers[k]), trip) {
        expect story.outcome == Outcome {
          load_arrives: rows[i].load_arrives[k],
          driver_home: rows[i].driver_home[k],
          is_stranded: rows[i].stranded[k] == 1,
        }
      }
    }
  }

  past_horizon
}

test "the example's times match the plain version's" {
  expect compare_with_plain(Depot.read(example), 1) == 0
}

test "all times match where limits are met to the minute" (seed: u64) {
  expect compare_with_plain(samples.any_depot(seed, unit: 1 + Int(seed % 10)), seed) == 0
}

test "all times match up to the horizon, with the largest numbers that a file allows" (seed: u64) {
  _ = compare_with_plain(samples.any_depot(seed, unit: 300), seed)
}

test "some trips pass the horizon, with the largest numbers that a file allows" {
  expect List.filled_by(10, seed => compare_with_plain(samples.any_depot(u64(seed), 300), 1)).sum()
    > 0
}
