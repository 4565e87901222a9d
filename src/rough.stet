// Rough floors under the points of all the relays at once. They're lower than floor.stet's, but the
// nights are gone through only once for each driver, yard and destination, and not for each
// partner.
import ./block { Block }
import ./depot { Depot, Load, LoadId, Site, YardId }
import ./floor { clear_minutes }
import ./lanes { Row }
import ./lineup { Lineup }
import ./nights { BlockNights, Nights, average }
import ./sweep
import ./sweeper { Scene, Sweeper }
import ./tally { Tallies, Tally }
import ./trip { Relay, Trip }
import ./visit { Onward, Visits }

// For each of a side's loads, and in `visits` each yard too.
data Counts { visits: List<List<Visits>>, alone: List<Tallies> }

// The outbound loads or the inbound ones. They're gone through in turn, which halves the first legs
// that a core has to hold.
type Side {
  first_load: LoadId,
  loads: [Load],
  destinations: List<Site>,  // of the other side's loads
  positions: List<Size>,     // in `destinations`, for each of those loads
}

fn Side.new(first_load: LoadId, loads: [Load], partners: [Load]) -> Side {
  var destinations = List<Site>(), positions = List<Size>()
  for load in partners {
    positions.push(destinations.find(load.to) else destinations.size)
    destinations.push_unique(load.to)
  }

  Side { first_load, loads, destinations, positions }
}

pub type RoughFloors {
  nights: Nights,
  sides: [Side; 2],
  counts: [Counts; 2],
  shortest: List<List<Size>>,  // between any two sites, on empty roads
}

pub fn RoughFloors.new(depot: Depot, edit sweeper: Sweeper, nights: Nights) -> RoughFloors {
  outbound = depot.loads[..depot.outbound_count]
  inbound = depot.loads[depot.outbound_count..]
  sides = [Side(0, outbound, inbound), Side(outbound.size, inbound, outbound)]
  RoughFloors {
    nights,
    counts: [sides[0].count(edit sweeper, nights), sides[1].count(edit sweeper, nights)],
    sides,
    shortest: depot.shortest_minutes(),
  }
}

// Each load's tallies for going alone. They're played along the way, since a driver who goes alone
// usually passes the yards.
pub fn RoughFloors.alone(self) -> List<Tallies> { @counts[0].alone + @counts[1].alone }

fn Side.count(self, edit sweeper: Sweeper, nights: Nights) -> Counts {
  depot = sweeper.depot
  alone = List.filled_by(@loads.size, i => Trip.alone(@first_load + i))
  zero = Counts {
    visits: @loads.map(load => depot.yards.map(yard => Visits(depot, load, yard, @destinations))),
    alone: List.filled(@loads.size, [Tally {}; 2]),
  }

  nothing_claimed: ProofOnly<Bool> = proof_only(true)
  sweeper.fold(
    Lineup.every_leg(depot, @first_load, @loads.size),
    :range(1, nights),
    zero,
    (edit sum, scene, block, block_nights) => {
      @add_block(edit sum.visits, scene, block, block_nights)
      sweep.add_block(
        edit sum.alone,
        scene.depot,
        scene.traffic,
        scene.lineup,
        alone,
        block,
        block_nights,
      )
    },
    (edit sum, more) => sum.join(more),
    (_, _, _) => nothing_claimed,
  )
}

simd fn Side.add_block(
  self,
  edit visits: [List<Visits>],
  scene: Scene,
  block: Block,
  nights: BlockNights,
) {
  proved require block.is_started(scene.depot, scene.lineup)

  depot = scene.depot
  var deliveries = List<List<Row>>(), ways_home = List<Row>()
  for yard in depot.yards {
    deliveries.push(@destinations.map(to => clear_minutes(depot, block.traffic, yard.site, to)))
  }

  for i, load in @loads {
    ways_home.clear()
    for to in @destinations {
      ways_home.push(clear_minutes(depot, block.traffic, to, load.home))
    }

    add_driver(edit visits[i], @first_load + i, scene, block, deliveries, ways_home, nights)
  }
}

inline fn add_driver(
  edit visits: [Visits],
  id: LoadId,
  scene: Scene,
  block: Block,
  deliveries: [List<Row>],
  ways_home: [Row],
  nights: BlockNights,
) {
  load = scene.depot.loads[id]
  for i, yard in scene.depot.yards {
    leg = scene.lineup.leg_to_yard(id, i)
    if block.is_past_horizon[leg] {
      visits[i].add_unknown()
    } else {
      driver = block.arrived[leg]
      visits[i].add(scene.depot.limits, load, yard, driver, deliveries[i], ways_home, nights)
    }
  }
}

fn Counts.join(edit self, more: Counts) {
  for i, row in more.visits {
    for yard, other in row { @visits[i][yard].join(other) }
  }

  tally.join_all(edit @alone, more.alone)
}

// A floor under the relay's points on an average night.
pub fn RoughFloors.of(self, depot: Depot, relay: Relay) -> Size {
  positions: [Size; 2] = [relay.outbound, relay.inbound - depot.outbound_count]
  average(@half(depot, 0, positions, relay.yard) + @half(depot, 1, positions, relay.yard), @nights)
}

// The part of one side's driver. `positions` are those of the two loads in their sides.
inline fn RoughFloors.half(
  self,
  depot: Depot,
  side: Size,
  positions: [Size; 2],
  yard_id: YardId,
) -> Size {
  (own_position, other_position) = (positions[side], positions[1 - side])
  own = @sides[side].loads[own_position]
  hauled = @sides[1 - side].loads[other_position]
  yard = depot.yards[yard_id]
  onward = Onward {
    own,
    hauled,
    destination: @sides[side].positions[other_position],
    yard,
    delivery: @shortest[yard.site.number][hauled.to.number],
    way_home: @shortest[hauled.to.number][own.home.number],
  }

  partner = @counts[1 - side].visits[other_position][yard_id]
  @counts[side].visits[own_position][yard_id].floor(partner, depot, onward, @nights)
}
