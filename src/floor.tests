import ./samples
import ./tally

const example: [u8] = embed "../examples/tomei.json"

// Each possible relay's floor and true points, on some nights.
fn floors_and_points(depot: Depot, seed: u64, nights: Size) -> List<(Size, Size)> {
  relays = samples.possible_relays(depot)
  var sweeper = Sweeper(depot, seed, cores: 2)
  least = floors(edit sweeper, relays, [:range(1, nights)])[0]
  played = tally.play_all(depot, sweeper.traffic, relays.map(relay => Trip.relay(relay)), nights)
  List.filled_by(
    relays.size,
    i => (least[i], tally.total_points(played[i], depot, :relay(relays[i]))),
  )
}

// On a single night, a floor that's too high can't hide behind one that's too low.
test "no night has fewer points than its floor" (seed: u64) {
  depot = samples.any_depot(seed, unit: [1, 5, 300][Int(seed % 3)])
  for night_seed in 0..20 {
    for (least, points) in floors_and_points(depot, u64(night_seed), 1) { expect least <= points }
  }
}

test "the floors of many nights are under their points, and most of the way there" {
  pairs = floors_and_points(Depot.read(example), 1, 150)
  expect pairs.all(((least, points)) => least <= points)
  expect 10 * pairs.sum(pair => pair.0) > 9 * pairs.sum(pair => pair.1)
}
