import ./samples

const example: [u8] = embed "../examples/tomei.json"

fn expect_plain_tallies(depot: Depot, seed: u64, trips: [Trip], nights: Size) {
  traffic = Traffic(depot, seed)
  expect play_all(depot, traffic, trips, nights) == tally.play_all(depot, traffic, trips, nights)
}

test "any number of nights gives the plain tallies, even past the horizon" (seed: u64, nights: u8) {
  depot = samples.any_depot(seed, unit: if seed % 2 == 0 { 300 } else { 5 })
  expect_plain_tallies(depot, seed, samples.every_trip(depot), nights % 70)
}

test "more than one batch of nights gives the plain tallies" {
  depot = Depot.read(example)
  expect_plain_tallies(depot, 1, samples.every_trip(depot)[7..10], batch_nights + each(0, 1, 33))
}

test "more than one chunk of trips gives the plain tallies" {
  depot = Depot.read(example)
  trips = samples.every_trip(depot)
  expect 2 * trips.size > chunk_trips
  expect_plain_tallies(depot, 1, trips + trips.reversed(), 3)
}
