// The terms and lemmas that block.stet's proofs use.
part of block

spec fn has_arrived(driver: DriverRows, depot: Depot, nights: [Night], leg: Leg) -> Bool {
  depot.departures.get(leg.departure) is some(departure)
    and has_driven(driver, depot, nights, departure, depot.way(departure.load.home, leg.end))
}

pub proof fn legs_are_driven(
  block: Block,
  depot: Depot,
  traffic: Traffic,
  lineup: Lineup,
  numbers: NightNumbers,
) {
  require block.is_started(depot, lineup), block.plays(traffic, numbers)
  claim every i, leg in lineup.legs {
    block.is_past_horizon[i]
      or (depot.departures.get(leg.departure) is some(departure)
        and has_reached(block.arrived[i], depot, traffic, numbers, departure, leg.end))
  }
}

// In each lane, the driver has set out with the load and driven those roads.
spec fn has_driven(
  driver: DriverRows,
  depot: Depot,
  nights: [Night],
  departure: Departure,
  route: [RoadId],
) -> Bool {
  opaque

  nights.size == width and driver.is_in_range(depot.limits) and every k in 0..width {
    model.set_out(depot, nights[k], departure, route) == driver.state(k)
  }
}

// The trail has the driver at home, and after each of the way's first `driven` roads.
spec fn is_trail(
  trail: [DriverRows],
  driven: Size,
  depot: Depot,
  nights: [Night],
  departure: Departure,
  way: [RoadId],
) -> Bool {
  driven < trail.size and driven <= way.size and every stop in 0..driven + 1 {
    has_driven(trail[stop], depot, nights, departure, way[..stop])
  }
}

spec fn ending(outcomes: [OutcomeRows; 2], own: Int, hauled: Int, k: Lane) -> Ending {
  require 0 <= own < 2, 0 <= hauled < 2

  Ending {
    delivers: outcomes[hauled].load_arrives[k],
    home: outcomes[own].driver_home[k],
    is_stranded: outcomes[own].stranded[k] != 0,
  }
}
