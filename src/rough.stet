// Rough floors under the points of all the relays at once. They're lower than floor.stet's, but the
// nights are gone through only once for each driver, yard and destination, and not for each
// partner.
part proofs/rough

import ./block { Block, legs_are_driven }
import ./depot { Departure, DepartureId, Depot, Site, YardId }
import ./duty { Played, true_move_points, true_points }
import ./lanes { Row }
import ./lineup { Lineup }
import ./nights { BlockNights, Nights, average, numbered }
import ./sweep
import ./sweeper { Scene, Sweeper }
import ./tally { Tallies, Tally }
import ./traffic { Traffic }
import ./trip { Relay, Trip }
import ./visit { Onward, Visitor, Visits }
import ./way_on { clear_minutes, is_under_clear }

// For each of a side's departures, and in `visits` each yard too.
data Counts { visits: List<List<Visits>>, alone: List<Tallies> }

// The outbound departures or the inbound ones. They're gone through in turn, which halves the first
// legs that a core has to hold.
type Side {
  first_departure: DepartureId,
  departures: [Departure],
  destinations: List<Site>,  // of the other side's loads
  positions: List<Size>,     // in `destinations`, for each of that side's departures
}

fn Side.new(first_departure: DepartureId, departures: [Departure], partners: [Departure]) -> Side {
  claim result.first_departure == first_departure
    and result.departures == departures
    and result.faces(partners)

  var destinations = List<Site>(), positions = List<Size>()
  for departure in partners {
    positions.push(destinations.find(departure.load.to) else destinations.size)
    destinations.push_unique(departure.load.to)
  }

  Side { first_departure, departures, destinations, positions }
}

pub type RoughFloors {
  nights: Nights,
  sides: [Side; 2],
  counts: [Counts; 2],
  shortest: List<List<Size>>,  // between any two sites, on empty roads
}

pub spec fn RoughFloors.are_for(self, depot: Depot, traffic: Traffic, nights: Nights) -> Bool {
  @nights == nights
    and traffic.is_for(depot)
    and depot.has_shortest(@shortest)
    and @sides[0].first_departure == 0
    and @sides[1].first_departure == depot.outbound_departures
    and every side in 0..2 {
      @sides[side].faces(@sides[1 - side].departures)
        and @sides[side].has_floors(@counts[side].visits, depot, traffic, numbered(1, nights))
    }
}

pub fn RoughFloors.new(depot: Depot, edit sweeper: Sweeper, nights: Nights) -> RoughFloors {
  proved require identical(depot, sweeper.depot)
  claim result.are_for(depot, sweeper.traffic, nights)

  outbound = depot.departures[..depot.outbound_departures]
  inbound = depot.departures[depot.outbound_departures..]
  sides = [Side(0, outbound, inbound), Side(outbound.size, inbound, outbound)]
  RoughFloors {
    nights,
    counts: [sides[0].count(edit sweeper, nights), sides[1].count(edit sweeper, nights)],
    sides,
    shortest: depot.shortest_minutes(),
  }
}

// Each departure's tallies for going alone. They're played along the way, since a driver who goes
// alone usually passes the yards.
pub fn RoughFloors.alone(self) -> List<Tallies> { @counts[0].alone + @counts[1].alone }

fn Side.count(self, edit sweeper: Sweeper, nights: Nights) -> Counts {
  proved require @is_of(sweeper.depot)
  claim @has_floors(result.visits, sweeper.depot, sweeper.traffic, numbered(1, nights))

  depot = sweeper.depot
  alone = List.filled_by(@departures.size, i => Trip.alone(@first_departure + i))
  zero = Counts {
    visits: @departures.map(
      departure => depot.yards.map(yard => Visits(depot, departure, yard, @destinations))
    ),
    alone: List.filled(@departures.size, [Tally {}; 2]),
  }

  sweeper.fold(
    Lineup.every_leg(depot, @first_departure, @departures.size),
    :range(1, nights),
    zero,
    (edit sum, scene, block, block_nights) => {
      @add_block(edit sum.visits, scene, block, block_nights)
      sweep.add_block(
        edit sum.alone,
        scene.depot,
        scene.traffic,
        scene.lineup,
        alone,
        block,
        block_nights,
      )
    },
    (edit sum, more) => {
      @join(edit sum.visits, more.visits)
      tally.join_all(edit sum.alone, more.alone)
    },
    (sum, scene, played) => @is_sum(sum, scene, played),
  )
}

fn Side.is_sum(self, sum: Counts, scene: Scene, played: ProofOnly<Played>) -> ProofOnly<Bool> {
  proof_only(@has_floors(sum.visits, scene.depot, scene.traffic, played.numbers))
}

simd fn Side.add_block(
  self,
  edit visits: [List<Visits>],
  scene: Scene,
  block: Block,
  nights: BlockNights,
) {
  proved require block.is_started(scene.depot, scene.lineup),
    block.plays(scene.traffic, nights.numbers)
  claim every earlier: Played {
    if @has_floors(old visits, scene.depot, scene.traffic, earlier.numbers) {
      @has_floors(visits, scene.depot, scene.traffic, earlier.numbers + nights.counted())
    }
  }

  depot = scene.depot
  var deliveries = List<List<Row>>(), ways_home = List<Row>()
  for yard in depot.yards {
    deliveries.push(@destinations.map(to => clear_minutes(depot, block.traffic, yard.site, to)))
  }

  for i, departure in @departures {
    invariant every j, row in visits {
      if j < i {
        @has_added(@departures[j], (old visits)[j], row, scene, nights)
      } else {
        row == (old visits)[j]
      }
    }

    ways_home.clear()
    for to in @destinations {
      ways_home.push(clear_minutes(depot, block.traffic, to, departure.load.home))
    }

    @add_driver(edit visits[i], i, scene, block, deliveries, ways_home, nights)
  }
}

inline fn Side.add_driver(
  self,
  edit visits: [Visits],
  position: Size,
  scene: Scene,
  block: Block,
  deliveries: [List<Row>],
  ways_home: [Row],
  nights: BlockNights,
) {
  require position < @departures.size
  proved require block.is_started(scene.depot, scene.lineup),
    block.plays(scene.traffic, nights.numbers)
  proved require @are_deliveries(deliveries, scene.depot, block)
  proved require ways_home.size == @destinations.size and every i, to in @destinations {
    is_under_clear(
      ways_home[i],
      block.traffic.nights,
      scene.depot.way(to, @departures[position].load.home),
    )
  }

  claim @has_added(@departures[position], old visits, visits, scene, nights)

  departure = @departures[position]
  proof legs_are_driven(block, scene.depot, scene.traffic, scene.lineup, nights.numbers)
  for i, yard in scene.depot.yards {
    invariant every j, each in visits {
      if j >= i {
        each == (old visits)[j]
      } else {
        visitor = Visitor {
          depot: scene.depot,
          traffic: scene.traffic,
          departure,
          yard: scene.depot.yards[j],
        }

        not @is_of(scene.depot)
          or each.have_added((old visits)[j], visitor, @destinations, nights.counted())
      }
    }

    leg = scene.lineup.leg_to_yard(@first_departure + position, i)
    if block.is_past_horizon[leg] {
      visits[i].add_unknown()
      continue
    }

    driver = block.arrived[leg]
    spec visitor = Visitor { depot: scene.depot, traffic: scene.traffic, departure, yard }
    prove not @is_of(scene.depot)
      or visitor.is_in_lanes(driver, deliveries[i], ways_home, @destinations, nights.numbers)
    visits[i].add(scene.depot.limits, departure, yard, driver, deliveries[i], ways_home, nights)
  }
}

fn Side.join(self, edit visits: [List<Visits>], more: [List<Visits>]) {
  claim every depot: Depot, traffic: Traffic, earlier: Played, later: Played {
    if @has_floors(old visits, depot, traffic, earlier.numbers)
        and @has_floors(more, depot, traffic, later.numbers) {
      @has_floors(visits, depot, traffic, earlier.numbers + later.numbers)
    }
  }

  for i, row in more { @join_row(edit visits[i], row) }
}

fn Side.join_row(self, edit visits: [Visits], more: [Visits]) {
  claim every departure: Departure, depot: Depot, traffic: Traffic, earlier: Played, later: Played {
    if @has_floors_for(departure, old visits, depot, traffic, earlier.numbers)
        and @has_floors_for(departure, more, depot, traffic, later.numbers) {
      @has_floors_for(departure, visits, depot, traffic, earlier.numbers + later.numbers)
    }
  }

  for i, other in more { visits[i].join(other) }
}

// A floor under the relay's points on an average night.
pub fn RoughFloors.of(self, depot: Depot, relay: Relay) -> Size {
  claim every traffic: Traffic, nights: Nights {
    if @are_for(depot, traffic, nights) {
      result
        <= (true_points(depot, traffic, relay, numbered(1, nights)) + nights / 2) / nights
          + true_move_points(depot, :relay(relay))
    }
  }

  positions: [Size; 2] = [relay.outbound, relay.inbound - depot.outbound_departures]
  average(@half(depot, 0, positions, relay.yard) + @half(depot, 1, positions, relay.yard), @nights)
    + Trip.relay(relay).move_points(depot)
}

// The part of one side's driver. `positions` are those of the two departures in their sides.
inline fn RoughFloors.half(
  self,
  depot: Depot,
  side: Size,
  positions: [Size; 2],
  yard_id: YardId,
) -> Size {
  claim every traffic: Traffic {
    if @are_for(depot, traffic, @nights) {
      visitor = Visitor {
        depot,
        traffic,
        departure: @sides[side].departures[positions[side]],
        yard: depot.yards[yard_id],
      }

      result <= visitor.duty(@sides[1 - side].departures[positions[1 - side]])
        .points(numbered(1, @nights))
    }
  }

  (own_position, other_position) = (positions[side], positions[1 - side])
  own = @sides[side].departures[own_position]
  hauled = @sides[1 - side].departures[other_position]
  yard = depot.yards[yard_id]
  onward = Onward {
    own,
    hauled,
    destination: @sides[side].positions[other_position],
    yard,
    delivery: @shortest[yard.site.number][hauled.load.to.number],
    way_home: @shortest[hauled.load.to.number][own.load.home.number],
  }

  partner = @counts[1 - side].visits[other_position][yard_id]
  visits = @counts[side].visits[own_position][yard_id]
  prove every traffic: Traffic {
    if @are_for(depot, traffic, @nights) {
      visits.are_paired(
        partner,
        depot,
        onward,
        @nights,
        Visitor { depot, traffic, departure: own, yard },
        Played { numbers: numbered(1, @nights) },
      )
    }
  } by {
    numbers = numbered(1, @nights)
    prove visits.are_under(
      Visitor { depot, traffic, departure: own, yard },
      @sides[side].destinations,
      numbers,
    )
    prove partner.are_under(
      Visitor { depot, traffic, departure: hauled, yard },
      @sides[1 - side].destinations,
      numbers,
    )
  }

  visits.floor(partner, depot, onward, @nights)
}
