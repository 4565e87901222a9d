import ./samples

const example: [u8] = embed "../examples/tomei.json"

// Each possible relay's rough floor and true points, on an average night.
fn floors_and_points(depot: Depot, seed: u64, nights: Nights) -> List<(Size, Size)> {
  var sweeper = Sweeper(depot, seed, cores: 2)
  floors = RoughFloors(depot, edit sweeper, nights)
  traffic = sweeper.traffic
  alone = List.filled_by(depot.loads.size, load => Trip.alone(load))
  expect floors.alone() == tally.play_all(depot, traffic, alone, nights)
  samples.possible_relays(depot).map(relay => {
    tallies = tally.play_all(depot, traffic, [:relay(relay)], nights)[0]
    (floors.of(depot, relay), average(tally.total_points(tallies, depot.penalties), nights))
  })
}

test "no relay has fewer points than its rough floor" (seed: u64) {
  depot = samples.any_depot(seed, unit: [1, 5, 300][Int(seed % 3)])
  for night_seed, nights in [1, 1, 1, 1, 1, 1, 2, 3, 70] {
    for (least, points) in floors_and_points(depot, u64(night_seed), nights) {
      expect least <= points
    }
  }
}

test "the example's rough floors are under its points, and most of the way there" {
  pairs = floors_and_points(Depot.read(example), 1, 150)
  expect pairs.all(((least, points)) => least <= points)
  expect 10 * pairs.sum(pair => pair.0) > 7 * pairs.sum(pair => pair.1)
}
