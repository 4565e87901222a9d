const example: [u8] = embed "../examples/tomei.json"

fn nights_of(source: [u8], seed: u64, count: Size) -> List<Night> {
  traffic = Traffic(Depot.read(source), seed)
  List.filled_by(count, i => traffic.night(i + 1))
}

test "a jam holds a truck from its first minute, and never past its end" {
  jam = Jam { start: 100, lasts: 60, delay: 20 }
  expect [99, 100, 140, 141, 159, 160].map(now => jam.delay_at(now)) == [0, 20, 20, 19, 1, 0]
}

test "the worst of two jams counts" {
  depot = Depot.read(example.replace(`["Ebina", "Ashigara"]`, `["Tokyo", "Ebina"]`))
  tokyo_to_ebina = 2
  night = Night {
    clear: depot.map.roads.map(road => road.minutes),
    jams: [Jam { start: 0, lasts: 500, delay: 20 }, Jam { start: 100, lasts: 100, delay: 50 }],
  }

  expect [50, 100, 190, 500].map(now => night.road_minutes(depot, tokyo_to_ebina, now))
    == [65, 95, 65, 45]
}

test "draws cover their ranges, and jams come as often as the depot says" {
  nights = nights_of(example, 1, 4000)
  tsukuba_to_tokyo = Set.of(nights.map(night => night.clear[0]))
  expect tsukuba_to_tokyo.keys().sorted() == List.filled_by(11, i => 55 + i)

  // 45% and 2.5% of 4,000, give or take three standard deviations.
  queues = nights.filter_map(night => night.jams[0])
  expect 1705 <= queues.size <= 1895
  expect 70 <= nights.count(night => night.jams[4] is not none) <= 130
  expect queues.map(jam => jam.start).min() == 390 and queues.map(jam => jam.start).max() == 510
  expect queues.map(jam => jam.lasts).min() == 60 and queues.map(jam => jam.lasts).max() == 150
  expect queues.map(jam => jam.delay).min() == 10 and queues.map(jam => jam.delay).max() == 40

  // Two patterns are independent: 45% of 30% is 540 nights.
  expect 475
    <= nights.count(night => night.jams[0] is not none and night.jams[2] is not none)
    <= 605
}

test "0% is never, and 100% is always" {
  source =
    example.replace(`"percent": 45`, `"percent": 0`).replace(`"percent": 8`, `"percent": 100`)
  expect nights_of(source, 1, 500).all(night => night.jams[0] is none and night.jams[1] is not none)
}

test "other loads, yards and limits meet the same traffic" (seed: u64) {
  edited = example
    .replace(`"Tsukuba", "to": "Kyoto"`, `"Ebina", "to": "Suzuka"`)
    .replace(`{ "place": "Shimizu", "swap": 15 },`, "")
    .replace(`"break": 30`, `"break": 45`)
  expect nights_of(edited, seed, 3) == nights_of(example, seed, 5)[..3]
  expect nights_of(example, seed, 3) != nights_of(example, seed +% 1, 3)
}

test "a new road or jam leaves the others' traffic alone" {
  edited = example
    .replace(`"roads": [`, `"roads": [{ "from": "Mito", "to": "Tsukuba", "minutes": 50 },`)
    .replace(
      `"jams": [`,
      `"jams": [{ "name": "Fog", "along": ["Mito", "Tsukuba"], "percent": 50,`
        + `"starts": ["20:00", "23:00"], "lasts": [10, 90], "delay": [5, 9] },`,
    )
  after = nights_of(edited, 7, 50)
  for i, before in nights_of(example, 7, 50) {
    expect after[i].clear[2..] == before.clear and after[i].jams[1..] == before.jams
  }
}
