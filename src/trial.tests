import ./tally { Tally }
import ./trip { Relay }

const example: [u8] = embed "../examples/tomei.json"

const ten_nights = Trial { seed: 1, nights: 10, cores: 1 }
const parcels_and_medicine = Trip.relay(Relay { outbound: 0, inbound: 5, yard: 0 })

test "points are the drivers' minutes and the penalties, for each night" {
  first = Tally { stranded: 1, home_late: 2, driver_minutes: 5000, load_minutes: 7777 }
  second = Tally { load_late: 5, driver_minutes: 4005 }
  expect ten_nights.rate(Depot.read(example), parcels_and_medicine, [first, second]).points
    == 1000 + 600 + 500 + 500 + 401
}

test "each load's late nights are charged at its own price, and the sum is rounded once" {
  depot = Depot.read(
    example
      .replace(`"driver": "Sato",`, `"driver": "Sato", "load_late": 4,`)
      .replace(`"driver": "Watanabe",`, `"driver": "Watanabe", "load_late": 10002,`)
  )
  (once, twice) = (Tally { load_late: 1 }, Tally { load_late: 2 })
  expect ten_nights.rate(depot, parcels_and_medicine, [once, twice]).points == 2001
  expect ten_nights.rate(depot, :alone(5), [twice, Tally {}]).points == 2000
}
