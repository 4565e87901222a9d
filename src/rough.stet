// Rough floors under the points of all the relays at once. They're lower than floor.stet's, but the
// nights are gone through only once for each driver, yard and destination, and not for each
// partner.
import ./block { Block }
import ./depot { Depot, Load, LoadId, Site, YardId }
import ./depot_file { Limits }
import ./floor { clear_minutes, passes_home }
import ./lanes { DriverRows, Lane, Row, first_lanes_mask, lanes_where, sum_first_lanes, width }
import ./lineup { Lineup }
import ./model { Ending }
import ./nights { Nights, average }
import ./stops { Prospect }
import ./sweep
import ./sweeper { Sweeper }
import ./tally { Tallies, Tally }
import ./trip { Relay, Trip }

// When a driver gets to a yard. A night that passes the horizon counts as minute 0.
data Arrivals { sum: Size = 0, earliest: Size = u16.max_value() }

// How many nights go wrong for a driver, whoever brings the trailer and whenever it comes.
data Mishaps { stranded: u32 = 0, home_late: u32 = 0 }

// For each of a side's loads, then each yard, and in `mishaps` each destination too.
data Counts { arrivals: List<Arrivals>, mishaps: List<Mishaps>, alone: List<Tallies> }

// The outbound loads or the inbound ones. They're gone through in turn, which halves the first legs
// that a core has to hold.
type Side {
  first_load: LoadId,
  loads: [Load],
  destinations: List<Site>,  // of the other side's loads
  positions: List<Size>,     // in `destinations`, for each of those loads
}

fn Side.new(first_load: LoadId, loads: [Load], partners: [Load]) -> Side {
  var destinations = List<Site>(), positions = List<Size>()
  for load in partners {
    positions.push(destinations.find(load.to) else destinations.size)
    destinations.push_unique(load.to)
  }

  Side { first_load, loads, destinations, positions }
}

pub type RoughFloors {
  nights: Nights,
  sides: [Side; 2],
  counts: [Counts; 2],
  shortest: List<List<Size>>,  // between any two sites, on empty roads
}

pub fn RoughFloors.new(depot: Depot, edit sweeper: Sweeper, nights: Nights) -> RoughFloors {
  proved require identical(depot, sweeper.depot)

  outbound = depot.loads[..depot.outbound_count]
  inbound = depot.loads[depot.outbound_count..]
  sides = [Side(0, outbound, inbound), Side(outbound.size, inbound, outbound)]
  RoughFloors {
    nights,
    counts: [
      sides[0].count(depot, edit sweeper, nights),
      sides[1].count(depot, edit sweeper, nights),
    ],
    sides,
    shortest: depot.shortest_minutes(),
  }
}

// Each load's tallies for going alone. They're played along the way, since a driver who goes alone
// usually passes the yards.
pub fn RoughFloors.alone(self) -> List<Tallies> { @counts[0].alone + @counts[1].alone }

fn Side.count(self, depot: Depot, edit sweeper: Sweeper, nights: Nights) -> Counts {
  proved require identical(depot, sweeper.depot)

  lineup = Lineup.every_leg(depot, @first_load, @loads.size)
  alone = List.filled_by(@loads.size, i => Trip.alone(@first_load + i))
  var is_rest_away = List<Bool>()
  for load in @loads {
    for yard in depot.yards {
      for to in @destinations {
        is_rest_away.push(not passes_home(depot, yard.site, to, load.home))
      }
    }
  }

  zero = Counts {
    arrivals: List.filled(@loads.size * depot.yards.size, Arrivals {}),
    mishaps: List.filled(is_rest_away.size, Mishaps {}),
    alone: List.filled(@loads.size, [Tally {}; 2]),
  }

  nothing_claimed: ProofOnly<Bool> = proof_only(true)
  sweeper.fold(
    lineup,
    :range(1, nights),
    zero,
    (edit sum, scene, block, block_nights) => {
      sum.add_block(scene.depot, self, lineup, is_rest_away, block, block_nights.used)
      sweep.add_block(
        edit sum.alone,
        scene.depot,
        scene.traffic,
        scene.lineup,
        alone,
        block,
        block_nights,
      )
    },
    (edit sum, more) => sum.join(more),
    (_, _, _) => nothing_claimed,
  )
}

simd fn Counts.add_block(
  edit self,
  depot: Depot,
  side: Side,
  lineup: Lineup,
  is_rest_away: [Bool],
  block: Block,
  used: Size,
) {
  proved require block.traffic.is_drawn(depot)

  counted = first_lanes_mask(used)
  ends = side.destinations.size
  var deliveries = List<Row>(), ways_home = List<Row>.filled(ends, [0; width])
  for yard in depot.yards {
    for to in side.destinations {
      deliveries.push(clear_minutes(depot, block.traffic, yard.site, to))
    }
  }

  for i, load in side.loads {
    for end, to in side.destinations {
      ways_home[end] = clear_minutes(depot, block.traffic, to, load.home)
    }

    for yard_id, yard in depot.yards {
      stop = i * depot.yards.size + yard_id
      leg = lineup.leg_to_yard(side.first_load + i, yard_id)
      if block.is_past_horizon[leg] {
        @arrivals[stop].earliest = 0
        continue
      }

      driver = block.arrived[leg]
      @arrivals[stop].add(driver.now, used)
      most = Leeway(depot.limits, driver, u16(yard.swap), u16(load.home_by))
      stranded = lanes_where(k => driver.stranded[k] != 0) & counted
      from_yard = deliveries.chunk(yard_id, ends)
      is_away = is_rest_away.chunk(stop, ends)
      for end, edit mishaps in @mishaps.chunk(stop, ends) {
        var whole_way = copy from_yard[end]
        for k in 0..width { whole_way[k] +%= ways_home[end][k] }
        rests = lanes_where(k => whole_way[k] > most.unrested[k]) & counted
        late = lanes_where(k => whole_way[k] > most.on_time[k]) & counted
        mishaps.stranded += u32(
          (if is_away[end] { stranded | rests } else { stranded }).count_ones()
        )
        mishaps.home_late += u32(late.count_ones())
      }
    }
  }
}

// The most that a driver can drive on from a yard without a rest, and without getting home late.
data Leeway { unrested: Row, on_time: Row }

// No partner could be better than one who's there already, and yet gives the driver a break.
inline fn Leeway.new(limits: Limits, driver: DriverRows, swap: u16, home_by: u16) -> Leeway {
  claim every k: Lane, prospect: Prospect, end: Ending {
    is_this_driver = prospect.arrived == driver.state(k) and prospect.swap == swap
    if driver.is_in_range(limits)
        and swap <= limits.shift
        and is_this_driver
        and prospect.allows(limits, end) {
      whole_way = prospect.delivery + prospect.way_home
      (whole_way <= result.unrested[k] or end.is_stranded or not prospect.is_rest_away)
        and (whole_way <= result.on_time[k] or end.home > home_by)
    }
  }

  var unrested: Row = [0; width], on_time: Row = [0; width]
  for k in 0..width {
    leaves = driver.now[k] +% swap
    in_shift = most_driving(limits, leaves, driver.shift_by[k])
    unrested[k] = min(driver.drive_by[k] -% driver.now[k], in_shift)
    after_rest = minutes_between(leaves +% u16(limits.rest), home_by)
    on_time[k] = max(min(unrested[k], most_driving(limits, leaves, home_by)), after_rest)
  }

  Leeway { unrested, on_time }
}

inline fn minutes_between(from: u16, until: u16) -> u16 { max(from, until) -% from }

// The most that a driver who has just had a break can drive between two times.
inline fn most_driving(limits: Limits, from: u16, until: u16) -> u16 {
  minutes = minutes_between(from, until)
  with_break = minutes_between(u16(limits.break_minutes), minutes)
  max(min(minutes, u16(limits.driving_before_break)), with_break)
}

inline fn Arrivals.add(edit self, now: Row, used: Size) {
  var earliest = u16.max_value()
  for k in 0..width { earliest = min(earliest, now[k]) }
  @earliest = min(@earliest, earliest)
  @sum += sum_first_lanes(now, used)
}

fn Counts.join(edit self, more: Counts) {
  for i, other in more.arrivals {
    @arrivals[i].sum += other.sum
    @arrivals[i].earliest = min(@arrivals[i].earliest, other.earliest)
  }

  for i, other in more.mishaps {
    @mishaps[i].stranded += other.stranded
    @mishaps[i].home_late += other.home_late
  }

  for i, other in more.alone { tally.join(edit @alone[i], other) }
}

// A floor under the relay's points on an average night.
pub fn RoughFloors.of(self, depot: Depot, relay: Relay) -> Size {
  positions: [Size; 2] = [relay.outbound, relay.inbound - depot.outbound_count]
  average(@half(depot, 0, positions, relay.yard) + @half(depot, 1, positions, relay.yard), @nights)
}

// The part of one side's driver. `positions` are those of the two loads in their sides.
inline fn RoughFloors.half(
  self,
  depot: Depot,
  side: Size,
  positions: [Size; 2],
  yard_id: YardId,
) -> Size {
  (own_position, other_position) = (positions[side], positions[1 - side])
  own = @sides[side].loads[own_position]
  other = @sides[1 - side].loads[other_position]
  yard = depot.yards[yard_id]
  stop = own_position * depot.yards.size + yard_id
  arrivals = @counts[side].arrivals[stop]
  partner = @counts[1 - side].arrivals[other_position * depot.yards.size + yard_id]
  end = @sides[side].positions[other_position]
  mishaps = @counts[side].mishaps[stop * @sides[side].destinations.size + end]

  driving = @shortest[yard.site.number][other.to.number]
  delivery = yard.swap + with_break(depot.limits, driving)
  whole_way =
    yard.swap + with_break(depot.limits, driving + @shortest[other.to.number][own.home.number])

  // What goes wrong even after the earliest meeting goes wrong on every night.
  met = max(arrivals.earliest, partner.earliest)
  depot.penalties.points(
    minutes: max(max(arrivals.sum, partner.sum) - @nights * own.leaves, 0) + @nights * whole_way,
    stranded: mishaps.stranded,
    home_late: if met + whole_way > own.home_by { @nights } else { mishaps.home_late },
    load_late: if met + delivery > other.due { @nights } else { 0 },
  )
}

inline fn with_break(limits: Limits, driving: Size) -> Size {
  if driving > limits.driving_before_break { driving + limits.break_minutes } else { driving }
}
