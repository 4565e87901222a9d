// Two spellings of one name are refused. depot.tests tries many more spellings.
import server/scenarios { CommandResult }
import ../main { refusal, run_on }
import ./fixtures { halfway, with_roads }

test "a space inside a name doesn't make a second driver" with scenarios {
  depot = halfway.replace("Sato", "佐藤 健").replace("Ito", "佐藤健")
  expect run_on(depot, "plan depot -n 10")
    == refusal(1, `the driver 佐藤 健 is listed twice, once as "佐藤健"`)
}

test "a space inside a name doesn't make a second load" with scenarios {
  depot = halfway.replace("rice", "lot 7").replace("fish", "Lot7")
  expect run_on(depot, "replay depot Lot7")
    == refusal(1, `the load lot 7 is listed twice, once as "Lot7"`)
}

test "a space inside a name doesn't make a second place" with scenarios {
  shortcut = `{ "from": "Tokyo", "to": "清水 PA", "minutes": 150 }`
  depot = with_roads(halfway.replace("Hamamatsu", "清水PA"), shortcut)
  expect run_on(depot, "plan depot -n 10")
    == refusal(1, `the roads name one place in two ways, "清水 PA" and "清水PA"`)
}
