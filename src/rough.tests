import ./lanes
import ./plain
import ./samples

const example: [u8] = embed "../examples/tomei.json"

// Each possible relay's rough floor and true points, on an average night.
fn floors_and_points(depot: Depot, seed: u64, nights: Nights) -> List<(Size, Size)> {
  var sweeper = Sweeper(depot, seed, cores: 2)
  floors = RoughFloors(depot, edit sweeper, nights)
  traffic = sweeper.traffic
  alone = List.filled_by(depot.departures.size, id => Trip.alone(id))
  expect floors.alone() == tally.play_all(depot, traffic, alone, nights)
  samples.possible_relays(depot).map(relay => {
    tallies = tally.play_all(depot, traffic, [:relay(relay)], nights)[0]
    (floors.of(depot, relay), average(tally.total_points(tallies, depot, :relay(relay)), nights))
  })
}

test "no relay has fewer points than its rough floor" (seed: u64) {
  depot = samples.any_depot(seed, unit: samples.any_unit(seed))
  for night_seed, nights in [1, 1, 1, 1, 1, 1, 2, 3, 70] {
    for (least, points) in floors_and_points(depot, u64(night_seed), nights) {
      expect least <= points
    }
  }
}

test "the example's rough floors are under its points, and most of the way there" {
  pairs = floors_and_points(Depot.read(example), 1, 150)
  expect pairs.all(((least, points)) => least <= points)
  expect 10 * pairs.sum(pair => pair.0) > 7 * pairs.sum(pair => pair.1)
}

// On the worst nights Ann rests for 100 hours before each of her four roads to the yard, and on the
// best she drives them all in one shift.
const hit_or_miss = `
  {
    "limits": {
      "driving_before_break": 100, "break": 1, "driving_per_shift": 100, "shift": 100, "rest": 6000
    },
    "roads": [
      { "from": "A", "to": "B", "minutes": 1, "spread": 99 },
      { "from": "B", "to": "C", "minutes": 1, "spread": 99 },
      { "from": "C", "to": "D", "minutes": 1, "spread": 99 },
      { "from": "D", "to": "E", "minutes": 1, "spread": 99 },
      { "from": "E", "to": "F", "minutes": 1 }
    ],
    "yards": [{ "place": "E", "swap": 0 }],
    "jams": [{ "name": "snow", "along": ["A", "B"], "percent": 20,
      "starts": ["19:00", "19:00"], "lasts": [600, 600], "delay": [600, 600] }],
    "outbound": [{ "load": "west", "driver": "Ann", "from": "A", "to": "F",
      "leaves": "20:00", "due": "99:00", "home_by": "99:00" }],
    "inbound": [{ "load": "east", "driver": "Bo", "from": "F", "to": "D",
      "leaves": "20:00", "due": "99:00", "home_by": "99:00" }],
    "penalties": { "stranded": 0, "home_late": 1000000, "load_late": 1000000 }
  }
  `

test "a block that passes the horizon may also have nights on which nothing is late" {
  depot = Depot.read(hit_or_miss)
  traffic = Traffic(depot, 1)
  arrivals = List.filled_by(lanes.width, i => {
    relay = Relay { outbound: 0, inbound: 1, yard: 0 }
    plain.play(depot, traffic.night(i + 1), :relay(relay))[0].trailer[2].from
  })

  expect arrivals.any(minute => minute > 24_000) and arrivals.any(minute => minute < 600)
  [(least, points)] = floors_and_points(depot, 1, lanes.width) else panic("there's one relay")
  expect least <= points
}

test "a rough floor counts a stranding that comes before the driver passes home" (seed: u64) {
  for (least, points) in floors_and_points(samples.all_stranded(seed), seed, 1) {
    expect 2 * samples.dear_stranding <= least <= points
  }
}
