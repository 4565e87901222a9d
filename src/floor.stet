// Floors under a relay's points, for a small part of the cost of playing it.
//
// The first legs are played exactly. After that the roads are taken to have no jams, and the driver
// makes only the stops that no traffic could spare. Simply playing on clear roads wouldn't give a
// floor, since a delay can help: it may move a break to where it saves a second one.
import ./block { Block }
import ./clock
import ./depot { Depot, Site }
import ./depot_file { Limits }
import ./lanes {
  DriverRows, Lane, Mask, Row, are_minutes, first_lanes_mask, lanes_where, sum_first_lanes, width,
}
import ./lineup { Lineup }
import ./model { Ending }
import ./nights { NightSet }
import ./stops { Prospect, clear_total, stays_away }
import ./sweeper { Sweeper }
import ./traffic_rows { TrafficRows }
import ./trip { Relay, Trip }

// A route's minutes without its jams. Counting only the first 6,000 still gives a floor.
pub inline fn clear_minutes(depot: Depot, traffic: TrafficRows, from: Site, to: Site) -> Row {
  var sum: Row = [0; width]
  for road in depot.route(from, to) {
    clear = traffic.clear[road]
    for k in 0..width { sum[k] = min(sum[k] +% clear[k], u16(clock.max_minutes)) }
  }

  sum
}

// Whether a driver's way on from a yard leads past home, where a rest wouldn't be a stranding.
pub fn passes_home(depot: Depot, yard: Site, to: Site, home: Site) -> Bool {
  claim result == not stays_away(depot, yard, to, home)

  yard.place == home.place
    or depot.route(yard, to).any(road => depot.map.roads[road].from == home.place)
}

// One driver's part in a relay. The first three are positions in the legs and the routes.
data Half {
  leg: u32,
  delivery: u32,
  way_home: u32,
  swap: u16,
  leaves: u16,
  home_by: u16,
  due: u16,  // for the partner's load
  is_rest_away: Bool,
}

// The routes that some halves take, each listed once.
type Routes { numbers: Map<Size, u32> = Map(), ends: List<(Site, Site)> = [] }

fn Routes.add(edit self, depot: Depot, from: Site, to: Site) -> u32 {
  next = u32(@ends.size)
  number = @numbers.get_or_insert(from.number * depot.map.places.size + to.number, next)
  if number == next { @ends.push((from, to)) }
  number
}

fn Half.new(
  depot: Depot,
  lineup: Lineup,
  edit routes: Routes,
  own_id: Size,
  other_id: Size,
  yard_id: Size,
) -> Half {
  own = depot.loads[own_id]
  other = depot.loads[other_id]
  yard = depot.yards[yard_id]
  Half {
    leg: u32(lineup.leg_to_yard(own_id, yard_id)),
    delivery: routes.add(depot, yard.site, other.to),
    way_home: routes.add(depot, other.to, own.home),
    swap: u16(yard.swap),
    leaves: u16(own.leaves),
    home_by: u16(own.home_by),
    due: u16(other.due),
    is_rest_away: not passes_home(depot, yard.site, other.to, own.home),
  }
}

// For each set of nights, a floor under the sum of each relay's points on them.
pub fn floors(edit sweeper: Sweeper, relays: [Relay], sets: [NightSet]) -> List<List<Size>> {
  depot = sweeper.depot
  lineup = Lineup.of(depot, relays.map(relay => Trip.relay(relay)))
  var routes = Routes {}, halves = List<[Half; 2]>()
  halves.reserve(relays.size)
  for relay in relays {
    halves.push([
      Half(depot, lineup, edit routes, relay.outbound, relay.inbound, relay.yard),
      Half(depot, lineup, edit routes, relay.inbound, relay.outbound, relay.yard),
    ])
  }

  nothing_claimed: ProofOnly<Bool> = proof_only(true)
  sets.map(
    set => sweeper.fold(
      lineup,
      set,
      List<Size>.filled(relays.size, 0),
      (edit sums, _, block, nights) => {
        add_block(edit sums, depot, block, routes.ends, halves, nights.used)
      },
      (edit sums, more) => {
        for i, sum in more { sums[i] += sum }
      },
      (_, _, _) => nothing_claimed,
    )
  )
}

simd fn add_block(
  edit sums: [Size],
  depot: Depot,
  block: Block,
  routes: [(Site, Site)],
  relays: [[Half; 2]],
  used: Size,
) {
  var clear = List<Row>()
  clear.reserve(routes.size)
  for (from, to) in routes { clear.push(clear_minutes(depot, block.traffic, from, to)) }

  counted = first_lanes_mask(used)
  for i, halves in relays {
    // Nothing is known of a driver who passes the horizon, so the floor is then 0.
    if block.is_past_horizon[halves[0].leg] or block.is_past_horizon[halves[1].leg] { continue }
    var minutes: Row = [0; width], stranded = 0, home_late = 0, load_late = 0
    for own in 0..2 {
      half = halves[own]
      driver = block.arrived[half.leg]
      dropped = block.arrived[halves[1 - own].leg].now
      least = soonest(
        depot.limits,
        driver,
        dropped,
        half.swap,
        clear[half.delivery],
        clear[half.way_home],
      )

      rests_away = if half.is_rest_away { least.rests } else { 0 }
      stranded += ((lanes_where(k => driver.stranded[k] != 0) | rests_away) & counted).count_ones()
      home_late += (lanes_where(k => least.home[k] > half.home_by) & counted).count_ones()
      load_late += (lanes_where(k => least.delivers[k] > half.due) & counted).count_ones()

      // Both drivers' minutes share a row, so each counts only as far as half of 16 bits.
      for k in 0..width {
        minutes[k] +%= min(least.home[k] -% half.leaves, u16.max_value() / 2)
      }
    }

    sums[i] += depot.penalties.points(
      sum_first_lanes(minutes, used),
      stranded,
      home_late,
      load_late,
    )
  }
}

// The soonest that a driver can deliver and get home, and the lanes where that takes a rest.
data Soonest { delivers: Row, home: Row, rests: Mask }

// None of the first `count` lanes could end any better.
spec fn Soonest.is_under(
  self,
  limits: Limits,
  driver: DriverRows,
  dropped: Row,
  swap: u16,
  delivery: Row,
  way_home: Row,
  count: Int,
) -> Bool {
  every k: Lane, is_rest_away: Bool, end: Ending {
    prospect = Prospect {
      arrived: driver.state(k),
      dropped: dropped[k],
      swap,
      is_rest_away,
      delivery: delivery[k],
      way_home: way_home[k],
    }

    k >= count
      or not prospect.allows(limits, end)
      or (@delivers[k] <= end.delivers
        and driver.now[k] <= @home[k] <= end.home
        and (end.is_stranded or not (is_rest_away and has_bit(@rests, k))))
  }
}

// Nothing wraps, since a first leg ends by 26,000, and at most five lengths of time are added.
inline fn soonest(
  limits: Limits,
  driver: DriverRows,
  dropped: Row,
  swap: u16,
  delivery: Row,
  way_home: Row,
) -> Soonest {
  spec fits = driver.is_in_range(limits)
    and are_minutes(delivery)
    and are_minutes(way_home)
    and swap <= limits.shift
    and lanes.are_arrivals(dropped)
  claim not fits or result.is_under(limits, driver, dropped, swap, delivery, way_home, width)

  break_minutes = u16(limits.break_minutes)
  stretch = u16(limits.driving_before_break)
  var delivers: Row = [0; width], home: Row = [0; width], rests: Mask = 0
  for k in 0..width {
    invariant not fits
      or Soonest { delivers, home, rests }.is_under(
        limits, driver, dropped, swap, delivery, way_home, k,
      )
    invariant every later in k..width { not has_bit(rests, later) }

    arrived = driver.now[k]
    leaves = max(arrived, dropped[k]) +% swap
    is_fresh = (dropped[k] >= arrived +% break_minutes) | (leaves > driver.shift_by[k])
    until_break = if is_fresh { stretch } else { driver.stop_by[k] -% arrived }
    driving_left = driver.drive_by[k] -% arrived
    rested = arrived +% (swap +% u16(limits.rest))

    first = delivery[k]
    within_shift = if first > until_break { leaves +% break_minutes } else { leaves }
    delivers[k] = first +% if first > driving_left { rested } else { within_shift }

    whole = first +% way_home[k]
    once = if whole > until_break { leaves +% break_minutes } else { leaves }
    unrested = whole +% if whole > until_break +% stretch { once +% break_minutes } else { once }
    is_resting = (whole > driving_left) | (unrested > driver.shift_by[k])
    home[k] = if is_resting { max(rested, leaves) +% whole } else { unrested }
    spec before = rests
    rests |= if is_resting { Mask(1) << k } else { 0 }
    prove every j in 0..width {
      has_bit(rests, j) == if j == k { is_resting } else { has_bit(before, j) }
    }
  }

  Soonest { delivers, home, rests }
}
