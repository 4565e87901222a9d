// Floors under a relay's points, for a small part of the cost of playing it.
//
// The first legs are played exactly. After that the roads are taken to have no jams, and the driver
// makes only the stops that no traffic could spare. Simply playing on clear roads wouldn't give a
// floor, since a delay can help: it may move a break to where it saves a second one.
//
// There are two floors for what follows the swap, a quick one and a thorough one (soonest.stet). A
// depot with many long hauls gets the thorough one for all its relays, and any other the quick one.
part proofs/floor

import ./block { Block, has_reached, legs_are_driven }
import ./depot { DepartureId, Depot, Site, YardId }
import ./duty { Duty, Played, points_add_up, true_points }
import ./lanes {
  DriverRows, Lane, Mask, NightNumbers, Row, are_minutes, first_lanes_mask, lanes_where,
  sum_first_lanes, width,
}
import ./lineup { Lineup }
import ./nights { BlockNights, NightSet }
import ./soonest { ProspectRows, Soonest }
import ./stops { stays_away }
import ./sweeper { Scene, Sweeper }
import ./traffic { Traffic }
import ./trip { Relay, Trip }
import ./way_on { are_under_driving, clear_minutes, is_under_clear, minutes_away }

// One driver's part in a relay. The first three are positions in the legs and the routes.
data Half {
  leg: u32,
  delivery: u32,
  way_home: u32,
  swap: u16,
  leaves: u16,
  home_by: u16,
  minutes_away: u16,
  due: u16,         // for the partner's load
  late_price: u32,  // also for the partner's load
}

// The routes that some halves take, each listed once.
type Routes { numbers: Map<Size, u32> = Map(), ends: List<(Site, Site)> = [] }

fn Routes.add(edit self, depot: Depot, from: Site, to: Site) -> u32 {
  claim (old @ends).is_prefix_of(@ends) and @ends.get(result) == (from, to)

  next = u32(@ends.size)
  number = @numbers.get_or_insert(from.number * depot.map.places.size + to.number, next)
  if number == next { @ends.push((from, to)) }
  if @ends[number] != (from, to) { panic("two routes have the same key") }
  number
}

fn Half.new(
  depot: Depot,
  lineup: Lineup,
  edit routes: Routes,
  own_id: DepartureId,
  other_id: DepartureId,
  yard_id: YardId,
) -> Half {
  own = depot.departures[own_id]
  other = depot.departures[other_id]
  yard = depot.yards[yard_id]
  Half {
    leg: u32(lineup.leg_to_yard(own_id, yard_id)),
    delivery: routes.add(depot, yard.site, other.load.to),
    way_home: routes.add(depot, other.load.to, own.load.home),
    swap: u16(yard.swap),
    leaves: u16(own.leaves),
    home_by: u16(own.load.home_by),
    minutes_away: minutes_away(depot, yard.site, other.load.to, own.load.home),
    due: u16(other.load.due),
    late_price: u32(other.load.late_price),
  }
}

// Some relays, laid out for the lanes.
data Batch {
  relays: ProofOnly<List<Relay>>,
  halves: List<[Half; 2]>,
  routes: List<(Site, Site)>,
  is_thorough: Bool,  // which of the two floors it gets
}

// A relay's driver goes about as far as a load does, and is likely to need a rest if that takes
// more than this much of a shift's driving.
const long_haul_percent = 80

// The thorough floor pays for itself if more than this many of a depot's loads are long hauls.
const many_loads_percent = 25

// A wrong answer only costs time.
fn has_many_long_hauls(depot: Depot) -> Bool {
  long_hauls = depot.loads.count(load => {
    driving = depot.route_minutes(depot.route(load.home, load.to))
    100 * driving > long_haul_percent * depot.limits.driving_per_shift
  })

  100 * long_hauls > many_loads_percent * depot.loads.size
}

fn Batch.new(scene: Scene, relays: [Relay]) -> Batch {
  proved require scene.lineup.is_for(scene.depot), scene.traffic.is_for(scene.depot)
  claim result.is_for(scene) and result.relays == relays

  (depot, lineup) = (scene.depot, scene.lineup)
  var routes = Routes {}, halves = List<[Half; 2]>()
  halves.reserve(relays.size)
  for i, relay in relays {
    invariant halves.size == i
      and every j in 0..i { are_halves(halves[j], relays[j], scene, routes.ends) }

    halves.push([
      Half(depot, lineup, edit routes, relay.outbound, relay.inbound, relay.yard),
      Half(depot, lineup, edit routes, relay.inbound, relay.outbound, relay.yard),
    ])
  }

  Batch {
    relays: proof_only(relays),
    halves,
    routes: routes.ends,
    is_thorough: has_many_long_hauls(depot),
  }
}

// No sum is above its relay's true points on those nights.
pub spec fn are_floors(
  sums: [Size],
  depot: Depot,
  traffic: Traffic,
  relays: [Relay],
  numbers: [Size],
) -> Bool {
  sums.size == relays.size
    and every i, relay in relays { sums[i] <= true_points(depot, traffic, relay, numbers) }
}

// For each set of nights, a floor under the sum of each relay's points on them.
pub fn floors(edit sweeper: Sweeper, relays: [Relay], sets: [NightSet]) -> List<List<Size>> {
  claim result.size == sets.size and every i, set in sets {
    are_floors(result[i], sweeper.depot, sweeper.traffic, relays, set.all())
  }

  lineup = Lineup.of(sweeper.depot, relays.map(relay => Trip.relay(relay)))
  batch = Batch(sweeper.scene(lineup), relays)
  var found = List<List<Size>>()
  for set in sets { found.push(batch.floors(edit sweeper, lineup, set)) }
  found
}

fn Batch.floors(self, edit sweeper: Sweeper, lineup: Lineup, set: NightSet) -> List<Size> {
  proved require lineup.is_for(sweeper.depot), @is_for(sweeper.scene(lineup))
  claim are_floors(result, sweeper.depot, sweeper.traffic, @relays, set.all())

  sweeper.fold(
    lineup,
    set,
    List<Size>.filled(@halves.size, 0),
    (edit sums, scene, block, nights) => @add_block(edit sums, scene, block, nights),
    (edit sums, more) => @join(edit sums, more),
    (sums, scene, played) => @is_sum(sums, scene, played),
  )
}

fn Batch.is_sum(self, sums: [Size], scene: Scene, played: ProofOnly<Played>) -> ProofOnly<Bool> {
  proof_only(@has_floors(sums, scene, played.numbers))
}

fn Batch.join(self, edit sums: [Size], more: [Size]) {
  claim every scene: Scene, earlier: Played, later: Played {
    if @has_floors(old sums, scene, earlier.numbers) and @has_floors(more, scene, later.numbers) {
      @has_floors(sums, scene, earlier.numbers + later.numbers)
    }
  } by {
    floors_add_up(scene, @relays, earlier.numbers, later.numbers)
  }

  for i, sum in more { sums[i] += sum }
}

simd fn Batch.add_block(self, edit sums: [Size], scene: Scene, block: Block, nights: BlockNights) {
  proved require block.is_started(scene.depot, scene.lineup),
    block.plays(scene.traffic, nights.numbers)
  claim every earlier: Played {
    if @has_floors(old sums, scene, earlier.numbers) {
      @has_floors(sums, scene, earlier.numbers + nights.counted())
    }
  } by {
    floors_add_up(scene, @relays, earlier.numbers, nights.counted())
  }

  var clear = List<Row>()
  clear.reserve(@routes.size)
  for (from, to) in @routes {
    clear.push(clear_minutes(scene.depot, block.traffic, from, to))
  }

  for i in 0..@halves.size {
    invariant every j, sum in sums {
      if j >= i {
        sum == (old sums)[j]
      } else {
        not @is_for(scene)
          or sum - (old sums)[j]
            <= true_points(scene.depot, scene.traffic, @relays[j], nights.counted())
      }
    }

    sums[i] += @floor(i, scene, block, clear, nights)
  }
}

inline fn Batch.floor(
  self,
  i: Size,
  scene: Scene,
  block: Block,
  clear: [Row],
  nights: BlockNights,
) -> Size {
  proved require block.is_started(scene.depot, scene.lineup),
    block.plays(scene.traffic, nights.numbers)
  proved require @has_clear(clear, scene.depot, block)
  claim if @is_for(scene) {
    result <= true_points(scene.depot, scene.traffic, @relays[i], nights.counted())
  } by {
    prove are_halves(@halves[i], @relays[i], scene, @routes)
  }

  [one, other] = @halves[i]

  // Nothing is known of a driver who passes the horizon.
  if block.is_past_horizon[one.leg] or block.is_past_horizon[other.leg] {
    prove every duty: Duty {
      if duty.is_relay() { duty.points(nights.counted()) >= 0 }
    } by {
      stops.time_runs_forward(duty, nights.counted())
    }

    return 0
  }

  first = @least(one, other, scene, block, clear, nights)
  second = @least(other, one, scene, block, clear, nights)
  first.points_with(second, scene.depot, nights)
}

// The least that can go wrong for one driver in a block. Both drivers' minutes go on to share a
// row, so each counts only as far as half of 16 bits.
data Least { minutes: Row, stranded: Size, home_late: Size, late_points: Size }

const most_minutes = u16.max_value() / 2

inline fn Least.points_with(self, other: Least, depot: Depot, nights: BlockNights) -> Size {
  claim every first: Duty, second: Duty {
    is_this_depot =
      first.depot.penalties == depot.penalties and second.depot.penalties == depot.penalties
    if is_this_depot and @is_under(first, nights) and other.is_under(second, nights) {
      result <= first.points(nights.counted()) + second.points(nights.counted())
    }
  }

  var minutes = copy @minutes
  for k in 0..width { minutes[k] +%= other.minutes[k] }
  prove every end in 0..width + 1 {
    minutes[..end].sum() <= @minutes[..end].sum() + other.minutes[..end].sum()
  }

  drivers = depot.penalties.driver_points(
    sum_first_lanes(minutes, nights.used),
    @stranded + other.stranded,
    @home_late + other.home_late,
  )

  drivers + @late_points + other.late_points
}

inline fn Batch.least(
  self,
  half: Half,
  partner: Half,
  scene: Scene,
  block: Block,
  clear: [Row],
  nights: BlockNights,
) -> Least {
  proved require block.is_started(scene.depot, scene.lineup),
    block.plays(scene.traffic, nights.numbers)
  proved require @has_clear(clear, scene.depot, block)
  proved require block.is_past_horizon.get(half.leg) == false,
    block.is_past_horizon.get(partner.leg) == false
  claim every duty: Duty {
    if @are_sides(half, partner, duty, scene) { result.is_under(duty, nights) }
  }

  driver = block.arrived[half.leg]
  rows = ProspectRows {
    arrived: driver,
    dropped: block.arrived[partner.leg].now,
    swap: half.swap,
    minutes_away: half.minutes_away,
    delivery: clear[half.delivery],
    way_home: clear[half.way_home],
  }

  limits = scene.depot.limits
  best = if @is_thorough { Soonest.thorough(limits, rows) } else { Soonest.quick(limits, rows) }

  counted = first_lanes_mask(nights.used)
  stranded = (lanes_where(k => driver.stranded[k] != 0) | best.rests_away) & counted
  home_late = lanes_where(k => best.home[k] > half.home_by) & counted
  load_late = lanes_where(k => best.delivers[k] > half.due) & counted
  var minutes: Row = [0; width]
  for k in 0..width { minutes[k] = min(best.home[k] -% half.leaves, most_minutes) }

  least = Least {
    minutes,
    stranded: stranded.count_ones(),
    home_late: home_late.count_ones(),
    late_points: load_late.count_ones() * Size(half.late_price),
  }

  proof legs_are_driven(block, scene.depot, scene.traffic, scene.lineup, nights.numbers)
  prove every duty: Duty {
    if @are_sides(half, partner, duty, scene) { least.is_under(duty, nights) }
  } by {
    numbers = nights.counted()
    prove has_reached(driver, duty.depot, duty.traffic, nights.numbers, duty.own, duty.drop_site())
    prove has_reached(
      block.arrived[partner.leg],
      duty.depot,
      duty.traffic,
      nights.numbers,
      duty.hauled,
      duty.drop_site(),
    )
    prove are_under_driving(rows.delivery, rows.way_home, duty, nights.numbers)
    prove best.is_under(limits, rows, width)
    no_lane_ends_sooner(best, rows, half, duty, nights.numbers, block.arrived[partner.leg])
    lanes.count_nights(stranded, numbers, number => duty.ending(number).is_stranded)
    lanes.count_nights(
      home_late,
      numbers,
      number => duty.ending(number).home > duty.own.load.home_by,
    )
    lanes.count_nights(
      load_late,
      numbers,
      number => duty.ending(number).delivers > duty.hauled.load.due,
    )
    lanes.sum_nights(minutes, 0, numbers, number => duty.ending(number).home - duty.own.leaves)
  }

  least
}
