import ./depot_file { Penalties }
import ./samples
import ./tally

const example: [u8] = embed "../examples/tomei.json"

// Each possible relay's floor and true points, on some nights.
fn floors_and_points(depot: Depot, seed: u64, nights: Size) -> List<(Size, Size)> {
  relays = samples.possible_relays(depot)
  var sweeper = Sweeper(depot, seed, cores: 2)
  least = floors(edit sweeper, relays, [:range(1, nights)])[0]
  played = tally.play_all(depot, sweeper.traffic, relays.map(relay => Trip.relay(relay)), nights)
  List.filled_by(
    relays.size,
    i => (least[i], tally.total_points(played[i], depot, :relay(relays[i]))),
  )
}

// On a single night, a floor that's too high can't hide behind one that's too low.
test "no night has fewer points than its floor" (seed: u64) {
  depot = samples.any_depot(seed, unit: samples.any_unit(seed))
  for night_seed in 0..20 {
    for (least, points) in floors_and_points(depot, u64(night_seed), 1) { expect least <= points }
  }
}

test "the floors of many nights are under their points, and most of the way there" {
  pairs = floors_and_points(Depot.read(example), 1, 150)
  expect pairs.all(((least, points)) => least <= points)
  expect 10 * pairs.sum(pair => pair.0) > 9 * pairs.sum(pair => pair.1)
}

// The roads take up to an hour. Longer ones bring a driver's stops forward, which no floor sees.
test "on a short haul or a long one, most floors miss no more than three breaks" (seed: u64) {
  var file = samples.corridor(seed, minutes: 10 + Int(seed % 51), loads_each_way: 6)
  file.penalties = Penalties { stranded: 0, home_late: 0, load_late: 0 }
  gaps = floors_and_points(Depot(file), seed, 1).map(((least, points)) => points - least).sorted()
  expect gaps[0] >= 0 and gaps[gaps.size / 2] <= 3 * file.limits.break_minutes
}

test "a floor counts a stranding that comes before the driver passes home" (seed: u64) {
  for (least, points) in floors_and_points(samples.all_stranded(seed), seed, 1) {
    expect 2 * samples.dear_stranding <= least <= points
  }
}
