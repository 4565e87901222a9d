// The depots and reports that the tests of more than one topic use.
pub const example: Str = embed "../../examples/tomei.json"
pub const with_windows: Str = embed "../../examples/windows.json"

// What each command prints for the example.
pub const plan_report: Str = embed "../../test/expected/plan.txt"
pub const compare_report: Str = embed "../../test/expected/compare.txt"
pub const replay_report: Str = embed "../../test/expected/replay.txt"

pub const limits = `
  "limits": {
    "driving_before_break": 240, "break": 30, "driving_per_shift": 540, "shift": 780, "rest": 540
  },
  `

pub const tokyo_to_osaka = limits + `
  "roads": [
    { "from": "Tokyo", "to": "Hamamatsu", "minutes": 200 },
    { "from": "Hamamatsu", "to": "Osaka", "minutes": 200 }
  ],
  "yards": [{ "place": "Hamamatsu", "swap": 15 }],
  `

// Two drivers who meet halfway, and have hours to spare.
pub const halfway = "\{" + tokyo_to_osaka + `
  "outbound": [{ "load": "rice", "driver": "Sato", "from": "Tokyo", "to": "Osaka",
    "leaves": "20:00", "due": "09:00", "home_by": "09:00" }],
  "inbound": [{ "load": "fish", "driver": "Ito", "from": "Osaka", "to": "Tokyo",
    "leaves": "20:00", "due": "09:00", "home_by": "09:00" }]
  }
  `

// At his usual time, Sato would wait 90 minutes for Ito.
pub const late_partner = "\{" + tokyo_to_osaka + `
  "outbound": [{ "load": "rice", "driver": "Sato", "from": "Tokyo", "to": "Osaka",
    "leaves": "20:00", "due": "06:00", "home_by": "06:00", "window": ["19:30", "20:55"] }],
  "inbound": [{ "load": "fish", "driver": "Ito", "from": "Osaka", "to": "Tokyo",
    "leaves": "21:30", "due": "06:00", "home_by": "06:00" }]
  }
  `

pub fn with_roads(depot: Str, roads: Str) -> Text {
  depot.replace(`"roads": [`, "\"roads\": [{roads},")
}
