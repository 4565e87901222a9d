// Floors under a relay's points, for a small part of the cost of playing it.
//
// The first legs and the swap are played exactly. After that the roads are taken to have no jams,
// and the driver makes only the stops that no traffic could spare. The floor is put together from
// the soonest possible times, since real times don't simply grow with the traffic: a driver who
// leaves later may miss a jam, or turn a wait into a break.
import ./block { Block, Cores }
import ./clock
import ./depot { Depot, Site }
import ./depot_file { Limits }
import ./lanes {
  DriverRows, Mask, Row, first_lanes, first_lanes_mask, lanes_where, sum_lanes, width,
}
import ./lineup { Lineup }
import ./nights { NightSet }
import ./traffic { Traffic }
import ./traffic_rows { TrafficRows }
import ./trip { Relay, Trip }

// The soonest that the driver can have driven `clear` more minutes, and where that takes a rest.
pub data Soonest { time: Row, rests: Mask }

// The driver has to be within the horizon, and `clear` at most 12,000, so that nothing wraps.
pub inline fn soonest(limits: Limits, driver: DriverRows, clear: Row) -> Soonest {
  break_minutes = u16(limits.break_minutes)
  var end = clear, time = clear
  for k in 0..width {
    end[k] +%= driver.now[k]
    stopped = if end[k] > driver.stop_by[k] { end[k] +% break_minutes } else { end[k] }
    stops_twice = end[k] > driver.stop_by[k] +% u16(limits.driving_before_break)
    time[k] = if stops_twice { stopped +% break_minutes } else { stopped }
  }

  // A rest takes the place of one of the breaks.
  longer = u16(limits.rest - limits.break_minutes)
  var rests: Mask = 0
  for k in 0..width {
    is_resting = (end[k] > driver.drive_by[k]) | (time[k] > driver.shift_by[k])
    time[k] = if is_resting { time[k] +% longer } else { time[k] }
    rests |= if is_resting { Mask(1) << k } else { 0 }
  }

  Soonest { time, rests }
}

// A route's minutes without its jams. Counting only the first 6,000 still gives a floor.
pub inline fn clear_minutes(depot: Depot, traffic: TrafficRows, from: Site, to: Site) -> Row {
  var sum: Row = [0; width]
  for road in depot.route(from, to) {
    clear = traffic.clear[road]
    for k in 0..width { sum[k] = min(sum[k] +% clear[k], u16(clock.max_minutes)) }
  }

  sum
}

// Whether a driver's way on from a yard leads past home, where a rest wouldn't be a stranding.
pub fn passes_home(depot: Depot, yard: Site, to: Site, home: Site) -> Bool {
  depot.route(yard, to).any(road => depot.map.roads[road].from == home.place)
}

// One driver's part in a relay. The first four are positions in the legs and the routes.
data Half {
  leg: u32,
  partner_leg: u32,
  delivery: u32,
  way_home: u32,
  swap: u16,
  leaves: u16,
  home_by: u16,
  due: u16,  // for the partner's load
  is_yard_away: Bool,
  is_rest_away: Bool,
}

// The routes that some halves take, each listed once.
type Routes { numbers: Map<Size, u32> = Map(), ends: List<(Site, Site)> = [] }

fn Routes.add(edit self, depot: Depot, from: Site, to: Site) -> u32 {
  next = u32(@ends.size)
  number = @numbers.get_or_insert(from.number * depot.map.places.size + to.number, next)
  if number == next { @ends.push((from, to)) }
  number
}

fn Half.new(
  depot: Depot,
  lineup: Lineup,
  edit routes: Routes,
  own_id: Size,
  other_id: Size,
  yard_id: Size,
) -> Half {
  own = depot.loads[own_id]
  other = depot.loads[other_id]
  yard = depot.yards[yard_id]
  Half {
    leg: u32(lineup.leg_to_yard(own_id, yard_id)),
    partner_leg: u32(lineup.leg_to_yard(other_id, yard_id)),
    delivery: routes.add(depot, yard.site, other.to),
    way_home: routes.add(depot, other.to, own.home),
    swap: u16(yard.swap),
    leaves: u16(own.leaves),
    home_by: u16(own.home_by),
    due: u16(other.due),
    is_yard_away: yard.site != own.home,
    is_rest_away: not passes_home(depot, yard.site, other.to, own.home),
  }
}

// For each set of nights, a floor under the sum of each relay's points on them.
pub fn floors(
  depot: Depot,
  traffic: Traffic,
  relays: [Relay],
  sets: [NightSet],
  cores: Cores,
) -> List<List<Size>> {
  lineup = Lineup.of(depot, relays.map(relay => Trip.relay(relay)))
  var routes = Routes {}, halves = List<[Half; 2]>()
  for relay in relays {
    halves.push([
      Half(depot, lineup, edit routes, relay.outbound, relay.inbound, relay.yard),
      Half(depot, lineup, edit routes, relay.inbound, relay.outbound, relay.yard),
    ])
  }

  sets.map(
    set => block.fold(
      depot,
      traffic,
      lineup,
      set,
      cores,
      List<Size>.filled(relays.size, 0),
      (edit sums, block, nights) => {
        add_block(edit sums, depot, block, routes.ends, halves, nights.used)
      },
      (edit sums, take more) => {
        for i, sum in more { sums[i] += sum }
      },
    )
  )
}

simd fn add_block(
  edit sums: [Size],
  depot: Depot,
  block: Block,
  routes: [(Site, Site)],
  relays: [[Half; 2]],
  used: Size,
) {
  var clear = List<Row>()
  for (from, to) in routes { clear.push(clear_minutes(depot, block.traffic, from, to)) }
  for i, halves in relays {
    for half in halves { sums[i] += half_floor(depot, block, clear, half, used) }
  }
}

// Nothing is known of a driver who passes the horizon, so the floor is then 0.
inline fn half_floor(depot: Depot, block: Block, clear: [Row], half: Half, used: Size) -> Size {
  if block.is_past_horizon[half.leg] or block.is_past_horizon[half.partner_leg] { return 0 }
  var driver = block.arrived[half.leg].loaded()
  partner = block.arrived[half.partner_leg]
  if not driver.collect(depot.limits, partner.now, half.swap, u16(half.is_yard_away)) { return 0 }

  delivery = clear[half.delivery]
  var whole_way = clear[half.way_home]
  for k in 0..width { whole_way[k] +%= delivery[k] }
  delivers = soonest(depot.limits, driver, delivery)
  home = soonest(depot.limits, driver, whole_way)

  counted = first_lanes_mask(used)
  rests_away = if half.is_rest_away { home.rests } else { 0 }
  stranded = ((lanes_where(k => driver.stranded[k] != 0) | rests_away) & counted).count_ones()
  home_late = (lanes_where(k => home.time[k] > half.home_by) & counted).count_ones()
  load_late = (lanes_where(k => delivers.time[k] > half.due) & counted).count_ones()
  minutes = sum_lanes(first_lanes(home.time, used)) - used * half.leaves
  depot.penalties.points(minutes, stranded, home_late, load_late)
}
