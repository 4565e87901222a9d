// The terms and lemmas that rough.stet's proofs use.
part of rough

spec fn Side.is_of(self, depot: Depot) -> Bool {
  every i, departure in @departures { depot.departures.get(@first_departure + i) == departure }
}

spec fn Side.faces(self, partners: [Departure]) -> Bool {
  are_positions(@positions, @destinations, partners)
}

spec fn are_positions(positions: [Size], destinations: [Site], partners: [Departure]) -> Bool {
  positions.size == partners.size
    and every i, departure in partners { destinations.get(positions[i]) == departure.load.to }
}

// No figure of any driver's visits is above the true one for those nights.
spec fn Side.has_floors(
  self,
  visits: [List<Visits>],
  depot: Depot,
  traffic: Traffic,
  numbers: [Size],
) -> Bool {
  opaque

  @is_of(depot) and visits.size == @departures.size and every i, departure in @departures {
    @has_floors_for(departure, visits[i], depot, traffic, numbers)
  }
}

spec fn Side.has_floors_for(
  self,
  departure: Departure,
  visits: [Visits],
  depot: Depot,
  traffic: Traffic,
  numbers: [Size],
) -> Bool {
  opaque

  visits.size == depot.yards.size and every i, yard in depot.yards {
    visits[i].are_under(Visitor { depot, traffic, departure, yard }, @destinations, numbers)
  }
}

spec fn Side.are_deliveries(self, deliveries: [List<Row>], depot: Depot, block: Block) -> Bool {
  deliveries.size == depot.yards.size and every i, rows in deliveries {
    rows.size == @destinations.size and every j, to in @destinations {
      is_under_clear(rows[j], block.traffic.nights, depot.way(depot.yards[i].site, to))
    }
  }
}

spec fn Side.has_added(
  self,
  departure: Departure,
  before: [Visits],
  after: [Visits],
  scene: Scene,
  nights: BlockNights,
) -> Bool {
  not @is_of(scene.depot) or every earlier: Played {
    if @has_floors_for(departure, before, scene.depot, scene.traffic, earlier.numbers) {
      @has_floors_for(
        departure,
        after,
        scene.depot,
        scene.traffic,
        earlier.numbers + nights.counted(),
      )
    }
  }
}
