// Rough floors under the points of all the relays at once. They're lower than floor.stet's, but the
// nights are gone through only once for each driver, yard and destination, and not for each
// partner.
import ./block { Block, Cores }
import ./depot { Depot, LoadId, Site, YardId }
import ./depot_file { Limits }
import ./floor { clear_minutes, passes_home }
import ./lanes { Row, first_lanes, first_lanes_mask, lanes_where, sum_lanes, width }
import ./lineup { Lineup }
import ./nights { Nights, average }
import ./traffic { Traffic }
import ./trip { Relay }

// When a driver gets to a yard. A night that passes the horizon counts as minute 0.
data Arrivals { sum: Size = 0, earliest: Size = u16.max_value() }

// How many nights go wrong for a driver, whoever brings the trailer and whenever it comes.
data Mishaps { stranded: u32 = 0, home_late: u32 = 0 }

// For each load and yard, and in `mishaps` for each destination too.
data Counts { arrivals: List<Arrivals>, mishaps: List<Mishaps> }

// The places where the outbound loads are bound, and then those where the inbound ones are.
type Destinations {
  sites: [List<Site>; 2],
  most: Size,             // of either kind
  positions: List<Size>,  // of each load's, in its list
}

fn side_of(depot: Depot, load: LoadId) -> Size { Int(load >= depot.outbound_count) }

fn Destinations.new(depot: Depot) -> Destinations {
  var sites = [List<Site>(), List<Site>()], positions = List<Size>()
  for id, load in depot.loads {
    edit known = sites[side_of(depot, id)]
    positions.push(known.find(load.to) else known.size)
    known.push_unique(load.to)
  }

  Destinations { most: max(sites[0].size, sites[1].size), sites, positions }
}

pub type RoughFloors {
  nights: Nights,
  destinations: Destinations,
  counts: Counts,
  shortest: List<List<Size>>,  // between any two sites, on empty roads
}

pub fn RoughFloors.new(
  depot: Depot,
  traffic: Traffic,
  nights: Nights,
  cores: Cores,
) -> RoughFloors {
  destinations = Destinations(depot)
  lineup = Lineup.to_every_yard(depot)
  stops = depot.loads.size * depot.yards.size
  is_rest_away = List.filled_by(stops * destinations.most, i => {
    load = i / destinations.most / depot.yards.size
    yard = depot.yards[i / destinations.most % depot.yards.size]
    to = destinations.sites[1 - side_of(depot, load)].get(i % destinations.most) else return false
    not passes_home(depot, yard.site, to, depot.loads[load].home)
  })

  counts = block.fold(
    depot,
    traffic,
    lineup,
    :range(1, nights),
    cores,
    Counts {
      arrivals: List.filled(stops, Arrivals {}),
      mishaps: List.filled(is_rest_away.size, Mishaps {}),
    },
    (edit sum, block, block_nights) => {
      sum.add_block(depot, destinations, is_rest_away, block, block_nights.used)
    },
    (edit sum, take more) => sum.join(more),
  )

  RoughFloors { nights, destinations, counts, shortest: depot.shortest_minutes() }
}

simd fn Counts.add_block(
  edit self,
  depot: Depot,
  destinations: Destinations,
  is_rest_away: [Bool],
  block: Block,
  used: Size,
) {
  limits = depot.limits
  counted = first_lanes_mask(used)
  var deliveries = List<Row>(), ways_home = List<Row>()
  for id, load in depot.loads {
    ends = destinations.sites[1 - side_of(depot, id)]
    if id == 0 or id == depot.outbound_count {
      deliveries.clear()
      for yard in depot.yards {
        for to in ends {
          deliveries.push(clear_minutes(depot, block.traffic, yard.site, to))
        }
      }
    }

    ways_home.clear()
    for to in ends {
      ways_home.push(clear_minutes(depot, block.traffic, to, load.home))
    }

    for yard_id, yard in depot.yards {
      stop = id * depot.yards.size + yard_id
      if block.is_past_horizon[stop] {
        @arrivals[stop].earliest = 0
        continue
      }

      driver = block.arrived[stop]
      @arrivals[stop].add(driver.now, used)

      // The most that the driver can drive from here without a rest, and without being late.
      var unrested: Row = [0; width], on_time: Row = [0; width]
      for k in 0..width {
        leaves = driver.now[k] +% u16(yard.swap)
        in_shift = most_driving(limits, leaves, driver.shift_by[k])
        unrested[k] = min(driver.drive_by[k] -% driver.now[k], in_shift)
        after_rest = minutes_between(leaves +% u16(limits.rest), u16(load.home_by))
        on_time[k] =
          max(min(unrested[k], most_driving(limits, leaves, u16(load.home_by))), after_rest)
      }

      stranded = lanes_where(k => driver.stranded[k] != 0) & counted
      first = stop * destinations.most
      for end, way_home in ways_home {
        var whole_way = copy deliveries[yard_id * ends.size + end]
        for k in 0..width { whole_way[k] +%= way_home[k] }
        rests_away = lanes_where(k => whole_way[k] > unrested[k])
          & if is_rest_away[first + end] { counted } else { 0 }
        late = lanes_where(k => whole_way[k] > on_time[k]) & counted
        edit mishaps = @mishaps[first + end]
        mishaps.stranded += u32((stranded | rests_away).count_ones())
        mishaps.home_late += u32(late.count_ones())
      }
    }
  }
}

inline fn minutes_between(from: u16, until: u16) -> u16 { max(from, until) -% from }

// The most that a driver can drive between two times, even one who has just had a break.
inline fn most_driving(limits: Limits, from: u16, until: u16) -> u16 {
  minutes = minutes_between(from, until)
  with_break = minutes_between(u16(limits.break_minutes), minutes)
  max(min(minutes, u16(limits.driving_before_break)), with_break)
}

inline fn Arrivals.add(edit self, now: Row, used: Size) {
  var earliest = u16.max_value()
  for k in 0..width { earliest = min(earliest, now[k]) }
  @earliest = min(@earliest, earliest)
  @sum += sum_lanes(first_lanes(now, used))
}

fn Counts.join(edit self, more: Counts) {
  for i, other in more.arrivals {
    @arrivals[i].sum += other.sum
    @arrivals[i].earliest = min(@arrivals[i].earliest, other.earliest)
  }

  for i, other in more.mishaps {
    @mishaps[i].stranded += other.stranded
    @mishaps[i].home_late += other.home_late
  }
}

// A floor under the relay's points on an average night.
pub fn RoughFloors.of(self, depot: Depot, relay: Relay) -> Size {
  total = @half(depot, relay.outbound, relay.inbound, relay.yard)
    + @half(depot, relay.inbound, relay.outbound, relay.yard)
  average(total, @nights)
}

inline fn RoughFloors.half(
  self,
  depot: Depot,
  own_id: LoadId,
  other_id: LoadId,
  yard_id: YardId,
) -> Size {
  own = depot.loads[own_id]
  other = depot.loads[other_id]
  yard = depot.yards[yard_id]
  stop = own_id * depot.yards.size + yard_id
  arrivals = @counts.arrivals[stop]
  partner = @counts.arrivals[other_id * depot.yards.size + yard_id]
  mishaps = @counts.mishaps[stop * @destinations.most + @destinations.positions[other_id]]

  driving = @shortest[yard.site.number][other.to.number]
  delivery = yard.swap + with_break(depot.limits, driving)
  whole_way =
    yard.swap + with_break(depot.limits, driving + @shortest[other.to.number][own.home.number])

  // What goes wrong even after the earliest meeting goes wrong on every night.
  met = max(arrivals.earliest, partner.earliest)
  depot.penalties.points(
    minutes: max(max(arrivals.sum, partner.sum) - @nights * own.leaves, 0) + @nights * whole_way,
    stranded: mishaps.stranded,
    home_late: if met + whole_way > own.home_by { @nights } else { mishaps.home_late },
    load_late: if met + delivery > other.due { @nights } else { 0 },
  )
}

inline fn with_break(limits: Limits, driving: Size) -> Size {
  if driving > limits.driving_before_break { driving + limits.break_minutes } else { driving }
}
