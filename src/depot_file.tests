const example: [u8] = embed "../examples/tomei.json"

// What the reader says once part of the example has been replaced.
fn complaint(part: Str, replacement: Str) -> Text {
  _ = parse(example.replace(part, replacement)) catch e { return "{e.path}: {e.reason}" }
  "none"
}

test "the example is read" {
  file = parse(example)
  expect file.limits.break_minutes == 30 and file.roads.size == 18 and file.yards.size == 4
  expect file.jams[4].percent == 2.5 and file.jams[4].delay == (60, 420)
  expect file.inbound[0].due == Time { minute: 18 * 60 + 30 }
}

test "a bad entry is refused, with its place in the file" {
  expect complaint(`"break": 30`, `"break": 0`) == "limits.break: must be 1 to 6000"
  expect complaint(`"rest": 540`, `"rest": 20`) == "limits: a rest can't be shorter than a break"
  expect complaint(`"spread": 10`, `"sprad": 10`).ends_with("Did you mean spread?")
  expect complaint(`"to": "Tokyo", "minutes"`, `"to": "Tsukuba", "minutes"`)
    == "roads[0]: a road has to join two different places"
  expect complaint(`"percent": 45`, `"percent": 101`) == "jams[0].percent: must be 0 to 100"
  expect complaint(`["Tokyo", "Ebina"]`, `["Tokyo"]`)
    == "jams[0]: `along` needs at least two places"
  expect complaint(`["18:30", "20:30"]`, `["02:00", "20:30"]`)
    == "jams[0]: `starts` needs the earlier time first"
  expect complaint("[60, 150]", "[150, 60]") == "jams[0]: `lasts` needs the smaller number first"
  expect complaint("[10, 40]", "[40, 10]") == "jams[0]: `delay` needs the smaller number first"
  expect complaint(`"Sato"`, each(`"Sa\nto"`, `" "`))
    == "outbound[0].driver: can't be blank, or have control characters"
  expect complaint(`"18:30", "due"`, `"6.30", "due"`)
    == "outbound[3].leaves: must be a time from 00:00 to 99:59"
  expect complaint(`"due": "04:30"`, `"due": "13:00"`).ends_with("(1 pm on the next day is 37:00)")
  expect complaint(`"Tokyo", "to": "Osaka"`, `"Tokyo", "to": "Tokyo"`)
    == "outbound[0]: a load has to go to another place"
}

test "moving costs 30 points an hour, unless the depot gives another penalty" {
  expect parse(example).penalties.moved == 30
  expect complaint(`"yards"`, `"penalties": { "moved": 1000000 }, "yards"`) == "none"
  expect complaint(`"yards"`, "\"penalties\": \{ \"moved\": {each(-1, 1_000_001)} }, \"yards\"")
    == "penalties.moved: must be 0 to 1000000"
}

fn price_complaint(price: Str) -> Text {
  complaint(`"due": "05:00"`, "\"due\": \"05:00\", \"load_late\": {price}")
}

test "a load's price for being late is a whole number from 0 to 1,000,000" {
  expect price_complaint(each("0", "1000000")) == "none"
  expect price_complaint(each("-1", "1000001")) == "inbound[1].load_late: must be 0 to 1000000"
  expect price_complaint(each("2.5", `"5"`, "true", "[5]", "1e30", "99999999999999999999"))
    .starts_with("inbound[1].load_late: ")
  expect price_complaint("null")
    == "inbound[1]: `load_late` can't be null: leave it out to use the depot's"
}

test "a window may be null, though a price may not" {
  expect complaint(`"due": "05:00"`, `"window": null, "due": "05:00"`) == "none"
}
