import random
import ./samples

const example: [u8] = embed "../examples/tomei.json"

fn expect_plain_tallies(depot: Depot, seed: u64, trips: [Trip], nights: Size) {
  traffic = Traffic(depot, seed)
  var sweeper = Sweeper(depot, seed, cores: 3)
  expect play_all(edit sweeper, trips, :range(1, nights), chunk_size: 128)
    == tally.play_all(depot, traffic, trips, nights)
}

test "any number of nights gives the plain tallies, even past the horizon" (seed: u64, nights: u8) {
  depot = samples.any_depot(seed, unit: if seed % 2 == 0 { 300 } else { 5 })
  expect_plain_tallies(depot, seed, samples.every_trip(depot), nights % 70)
}

test "more than one block for each core gives the plain tallies" {
  depot = Depot.read(example)
  expect_plain_tallies(depot, 1, samples.every_trip(depot)[7..10], 8 * width + each(0, 1, 33))
}

test "more than one chunk of trips gives the plain tallies" {
  depot = Depot.read(example)
  trips = samples.every_trip(depot)
  expect 2 * trips.size > 128
  expect_plain_tallies(depot, 1, trips + trips.reversed(), 3)
}

test "the order of the nights makes no difference, even to the worst of them" (seed: u64) {
  depot = samples.any_depot(seed, unit: 1)
  traffic = Traffic(depot, seed)
  trips = samples.every_trip(depot)
  var numbers = List.filled_by(150, i => u32(i + 1)), rng = random.new(seed)
  rng.shuffle(edit numbers)
  var sweeper = Sweeper(depot, seed, cores: 2)
  expect play_all(edit sweeper, trips, :listed(numbers))
    == tally.play_all(depot, traffic, trips, 150)
}
