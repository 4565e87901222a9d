import random { Rng }
import ./depot_file { RoadEntry, YardEntry }

const example: [u8] = embed "../examples/tomei.json"

// What's wrong with the example once part of it has been replaced.
fn mistake(part: Str, replacement: Str) -> Text {
  _ = Depot.read(example.replace(part, replacement)) catch e { return e.message }
  "none"
}

test "loads have routes" {
  depot = Depot.read(example)
  paper = depot.loads[2]
  expect depot.outbound_count == 4 and depot.loads.size == 8
  expect depot.route(paper.home, depot.yards[0].site)
      .map(road => Text(depot.place_name(depot.map.roads[road].to)))
      .join(" ")
    == "Ebina Ashigara Shimizu"
}

test "a jam is on the roads that it's along, and only goes both ways if it says so" {
  depot = Depot.read(example)
  expect depot.jams_by_road[road_between(depot.map, "Tokyo", "Ebina")] == [0]
  expect depot.jams_by_road[road_between(depot.map, "Ebina", "Tokyo")].is_empty()
  expect depot.jams_by_road[road_between(depot.map, "Hamamatsu", "Kakegawa")] == [2]
  expect depot.jams_by_road.sum(jams => jams.size) == 1 + 2 + 4 + 1 + 4
}

test "a jam that goes one way is on every road along it" {
  depot =
    Depot.read(example.replace(`["Tokyo", "Ebina"]`, `["Tsukuba", "Tokyo", "Ebina", "Kawagoe"]`))
  jammed = List
    .filled_by(depot.map.roads.size, road => road)
    .filter(road => depot.jams_by_road[road].has(0))
    .map(road => depot.map.roads[road])
  expect jammed.map(road => "{depot.place_name(road.from)}-{depot.place_name(road.to)}")
    == ["Tsukuba-Tokyo", "Tokyo-Ebina", "Ebina-Kawagoe"]
}

test "entries that don't fit together are refused" {
  expect mistake(`"sake"`, `"tires"`) == "the load tires is listed twice"
  expect mistake(`"Ito"`, `"Sato"`) == "the driver Sato is listed twice"
  expect mistake(`"place": "Okazaki"`, `"place": "Shimizu"`) == "the yard Shimizu is listed twice"
  expect mistake("Snow on the pass", "Night roadworks") == "the jam Night roadworks is listed twice"
  expect mistake(`"Tsukuba", "to": "Tokyo"`, `"Ebina", "to": "Tokyo"`)
    == "the road between Tokyo and Ebina is listed twice"
  expect mistake(`"place": "Okazaki"`, `"place": "Nara"`) == "Nara isn't on any road"
  expect mistake(`["Tokyo", "Ebina"]`, `["Tokyo", "Kobe"]`)
    == "a jam goes from Tokyo to Kobe, but no single road joins them"
  expect mistake(`"Tsukuba", "to": "Tokyo"`, `"Tsukuba", "to": "Mito"`)
    == "no roads lead from Shimizu to Tsukuba"
  expect mistake(`"break": 30`, `"break": 0`) == "limits.break: must be 1 to 6000"
}

test "a road or a swap may use up a limit, but not pass it" {
  expect mistake(`"minutes": 55`, `"minutes": 230`) == "none"
  expect mistake(`"minutes": 55`, `"minutes": 231`).starts_with(
    "the road between Tsukuba and Tokyo can take 241 minutes, but a driver has to stop after 240"
  )
  expect mistake(`"driving_per_shift": 540`, `"driving_per_shift": 71`).contains("stop after 71")
  expect mistake(`"shift": 780`, `"shift": 71`).contains("stop after 71")
  expect mistake(`"swap": 25`, `"swap": 780`) == "none"
  expect mistake(`"swap": 25`, `"swap": 781`)
    == "a swap at Kakegawa takes longer than a whole shift"
}

// What's wrong with the melons' window. They leave at 18:30, and are due at 04:30.
fn window_mistake(first: Str, last: Str, step: Int = 15, home_by: Str = "06:00") -> Text {
  source = example
    .replace(`"yards"`, "\"window_step\": {step}, \"yards\"")
    .replace(
      `"04:30", "home_by": "06:00"`,
      "\"04:30\", \"home_by\": \"{home_by}\", \"window\": [\"{first}\", \"{last}\"]",
    )
  _ = Depot.read(source) catch e { return e.message }
  "none"
}

test "a window has to hold the usual time" {
  expect window_mistake("18:30", "18:30") == "none"
  (first, last) =
    each(("18:31", "19:00"), ("18:00", "18:29"), ("19:00", "18:00"), ("11:00", "19:00"))
  expect window_mistake(first, last)
    == "outbound[3]: `window` has to hold `leaves`, with the earlier time first"
}

test "a window has to end before the load is due, and before the driver should be home" {
  too_late = "outbound[3]: `window` has to end before both `due` and `home_by`"
  expect window_mistake("18:30", "04:29", step: 60) == "none"
  expect window_mistake("18:30", "04:30", step: 60) == too_late
  expect window_mistake("18:30", "19:59", home_by: "20:00") == "none"
  expect window_mistake("18:30", "20:00", home_by: each("20:00", "18:00")) == too_late
}

test "a window gives at most 25 choices, at steps of 1 to 6,000 minutes" {
  expect window_mistake("15:16", "21:44") == "none"
  expect window_mistake("15:15", "21:44")
    == "the window of melons gives 26 choices, but the most is 25: narrow it, or raise `window_step`"
  expect window_mistake("18:30", "18:54", step: each(1, 6000)) == "none"
  expect window_mistake("18:30", "18:55", step: 1).contains("gives 26 choices")
  expect window_mistake("18:30", "18:54", step: each(0, 6001)) == "window_step: must be 1 to 6000"
}

test "a stray space doesn't make a second driver, or a second place" {
  expect mistake(`"Ito"`, `"Sato "`) == `the driver Sato is listed twice, once as "Sato "`
  expect mistake(`"roads": [`, `"roads": [{ "from": "Shimizu ", "to": "Okazaki", "minutes": 60 },`)
    == `the roads name one place in two ways, "Shimizu " and "Shimizu"`
}

// Each row is one name, in the ways that people and their keyboards write it. No two rows are the
// same name, though some are close.
const spellings: List<List<Text>> = [
  ["Kato Jun", "Kato Jun ", " Kato  Jun", "KATO JUN", "Ｋａｔｏ Ｊｕｎ", "Kato\u{a0}Jun"],
  ["Katō Jun", "Kato\u{304} Jun", "Ka\u{ad}tō Jun"],
  ["加藤 純", "加藤\u{3000}純", "\u{feff}加藤 純\u{200b}"],
  ["カトウ", "ｶﾄｳ"],
  ["ガトウ", "カ\u{3099}トウ", "ｶﾞﾄｳ"],
]

type Kind = load | driver | jam | place | yard

// The example, with those names for two things of that kind.
fn with_names(kind: Kind, one: Text, other: Text) -> DepotFile {
  var file = depot_file.parse(example)
  match kind {
    :load => (file.outbound[1].load, file.inbound[2].load) = (one, other)
    :driver => (file.outbound[1].driver, file.inbound[2].driver) = (one, other)
    :jam => (file.jams[0].name, file.jams[3].name) = (one, other)
    :place => {
      file.roads.push(RoadEntry { from: one, to: "Tokyo", minutes: 10 })
      file.roads.push(RoadEntry { from: "Tokyo", to: other, minutes: 10 })
    }
    :yard => {
      file = with_names(:place, one, other)
      for place in [one, other] { file.yards.push(YardEntry { place, swap: 10 }) }
    }
  }

  file
}

test "two things can have two names, but not one name in any two spellings" {
  kind = each(Kind.all)
  names = List
    .filled_by(spellings.size, row => spellings[row].map(name => (row, name)))
    .flat_map(row => row)
  for (row, one) in names {
    for (other_row, other) in names {
      if row == other_row {
        expect Depot(with_names(kind, one, other)) fails Mistake { .. }
      } else {
        _ = Depot(with_names(kind, one, other))
      }
    }
  }
}

// Among these are marks that join the letter before them, and a sigma that changes at a word's end.
const letters = "aZ7-佐藤ｶカﾞ゛\u{3099}\u{304}´ΑΣς\u{1100}\u{1161}"
const spaces = " \u{a0}\u{1680}\u{2003}\u{2009}\u{200b}\u{202f}\u{3000}"

fn any_of(choices: Str, edit rng: Rng) -> Char {
  rng.choice(choices.char_list()) else panic("there are some to choose from")
}

// Puts any spaces, or none, at either end and between any two letters.
fn spaced_out(name: [Char], edit rng: Rng) -> Text {
  var text = ""
  for i in 0..=name.size {
    while rng.chance(0.3) { text.push_char(any_of(spaces, edit rng)) }
    if name.get(i) is some(letter) { text.push_char(letter) }
  }

  text
}

test "spaces never tell two names apart, wherever they fall, but a letter does" (seed: u64) {
  var rng = random.new(seed)
  name = List.filled_by(rng.between(1, 6), _ => any_of(letters, edit rng))
  for kind in Kind.all {
    (one, other) = (spaced_out(name, edit rng), spaced_out(name, edit rng))
    expect Depot(with_names(kind, one, other)) fails Mistake { .. }
    _ = Depot(with_names(kind, one, other + "i"))
  }
}

test "a load's own price for being late takes the place of the depot's" {
  (own, usual) = (each(0, 40, 1_000_000), each(0, 700))
  depot = Depot.read(
    example
      .replace(`"yards"`, "\"penalties\": \{ \"load_late\": {usual} }, \"yards\"")
      .replace(`"due": "05:00"`, "\"due\": \"05:00\", \"load_late\": {own}")
  )
  for load in depot.loads + depot.departures.map(departure => departure.load) {
    expect load.late_price == if load.name == "medicine" { own } else { usual }
  }
}
