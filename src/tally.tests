import ./depot { Load }
import ./samples

const example: [u8] = embed "../examples/tomei.json"

test "arriving on the minute isn't late, and the first of the worst nights is kept" {
  load = Load { ..Depot.read(example).loads[0], due: 500, home_by: 600 }
  departure = Departure { load, leaves: 100 }
  var tally = Tally {}
  tally.add(departure, 1, Outcome { load_arrives: 500, driver_home: 600, is_stranded: false })
  tally.add(departure, 2, Outcome { load_arrives: 501, driver_home: 900, is_stranded: true })
  tally.add(departure, 3, Outcome { load_arrives: 400, driver_home: 900, is_stranded: false })
  expect tally == Tally {
    stranded: 1,
    home_late: 2,
    load_late: 1,
    driver_minutes: 500 + 800 + 800,
    load_minutes: 400 + 401 + 300,
    latest_home: 900,
    worst_night: 2,
  }
}

test "a trip fares the same whatever it competes with" (seed: u64) {
  depot = samples.any_depot(seed, unit: 10)
  traffic = Traffic(depot, seed)
  trips = samples.every_trip(depot)
  together = play_all(depot, traffic, trips, 3)
  for i, trip in trips { expect play_all(depot, traffic, [trip], 3) == [together[i]] }
}
