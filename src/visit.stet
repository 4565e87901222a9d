// What the rough floors keep of one driver's visits to one yard, whoever the partner may be.
part proofs/visit

import ./block { has_reached }
import ./depot { Departure, Depot, Site, Yard }
import ./depot_file { Limits }
import ./duty { Duty, Played, any_order, nights_add_up }
import ./lanes {
  DriverRows, Lane, Mask, NightNumbers, Row, first_lanes_mask, lanes_where, sum_first_lanes, width,
}
import ./model { Ending }
import ./nights { BlockNights, Nights }
import ./stops { Prospect, stays_away }
import ./traffic { Traffic }
import ./way_on { are_under_driving }

pub spec data Visitor { depot: Depot, traffic: Traffic, departure: Departure, yard: Yard }

pub spec fn Visitor.duty(self, hauled: Departure) -> Duty {
  Duty { depot: @depot, traffic: @traffic, own: @departure, hauled, yard: @yard }
}

// When a driver gets to a yard. A night that passes the horizon counts as minute 0.
data Arrivals { sum: Size = 0, earliest: Size = u16.max_value() }

// How many nights go wrong on the way to one destination, whenever the trailer comes.
data Mishaps { minutes_away: u16, stranded: u32 = 0, home_late: u32 = 0 }

pub type Visits { arrivals: Arrivals = Arrivals {}, mishaps: List<Mishaps> }

// Nothing here is above its true figure for those nights.
pub spec fn Visits.are_under(
  self,
  visitor: Visitor,
  destinations: [Site],
  numbers: [Size],
) -> Bool {
  opaque

  @arrivals.are_under(visitor, numbers)
    and @mishaps.size == destinations.size
    and every i, to in destinations { @mishaps[i].are_under(visitor, to, numbers) }
}

pub fn Visits.new(depot: Depot, departure: Departure, yard: Yard, destinations: [Site]) -> Visits {
  claim every traffic: Traffic {
    result.are_under(Visitor { depot, traffic, departure, yard }, destinations, [])
  }

  Visits {
    mishaps: destinations.map(to => Mishaps {
      minutes_away: way_on.minutes_away(depot, yard.site, to, departure.load.home),
    }),
  }
}

pub spec fn Visits.have_added(
  self,
  before: Visits,
  visitor: Visitor,
  destinations: [Site],
  numbers: [Size],
) -> Bool {
  every earlier: Played {
    if before.are_under(visitor, destinations, earlier.numbers) {
      @are_under(visitor, destinations, earlier.numbers + numbers)
    }
  }
}

// Stands for any nights at all, such as those of a block that passes the horizon.
pub fn Visits.add_unknown(edit self) {
  claim every visitor: Visitor, destinations: List<Site>, later: Played {
    @have_added(old self, visitor, destinations, later.numbers)
  }

  @arrivals.earliest = 0
  prove every visitor: Visitor, earlier: Played, later: Played {
    if (old @arrivals).are_under(visitor, earlier.numbers) {
      @arrivals.are_under(visitor, earlier.numbers + later.numbers)
    }
  } by {
    prove every number in later.numbers { visitor.arrives(number) >= 0 } by {
      stops.first_leg_ends(
        visitor.depot,
        visitor.traffic.night(number),
        visitor.departure,
        visitor.yard.site,
      )
    }
  }
}

// The driver has reached the yard, and the rows are under the driving by way of each destination.
pub spec fn Visitor.is_in_lanes(
  self,
  driver: DriverRows,
  deliveries: [Row],
  ways_home: [Row],
  destinations: [Site],
  numbers: NightNumbers,
) -> Bool {
  has_reached(driver, @depot, @traffic, numbers, @departure, @yard.site)
    and deliveries.size == destinations.size
    and ways_home.size == destinations.size
    and every i, to in destinations { @drives_more(deliveries[i], ways_home[i], to, numbers) }
}

pub spec fn Visitor.drives_more(
  self,
  delivery: Row,
  way_home: Row,
  to: Site,
  numbers: NightNumbers,
) -> Bool {
  every hauled: Departure {
    hauled.load.to != to or are_under_driving(delivery, way_home, @duty(hauled), numbers)
  }
}

pub inline fn Visits.add(
  edit self,
  limits: Limits,
  departure: Departure,
  yard: Yard,
  driver: DriverRows,
  deliveries: [Row],
  ways_home: [Row],
  nights: BlockNights,
) {
  claim every visitor: Visitor, destinations: List<Site> {
    is_this_visitor =
      visitor.depot.limits == limits and visitor.departure == departure and visitor.yard == yard
    if is_this_visitor
        and visitor.is_in_lanes(driver, deliveries, ways_home, destinations, nights.numbers) {
      @have_added(old self, visitor, destinations, nights.counted())
    }
  }

  @arrivals.add(driver, nights)
  most = Leeway(limits, driver, u16(yard.swap), u16(departure.load.home_by))
  for i in 0..@mishaps.size { @mishaps[i].add(most, deliveries[i], ways_home[i], nights) }

  prove every visitor: Visitor {
    if visitor.depot.limits == limits
        and visitor.departure == departure
        and visitor.yard == yard
        and has_reached(
          driver, visitor.depot, visitor.traffic, nights.numbers, departure, yard.site,
        ) {
      most.is_for(visitor, nights.numbers)
    }
  }
}

inline fn Arrivals.add(edit self, driver: DriverRows, nights: BlockNights) {
  claim every visitor: Visitor, earlier: Played {
    if has_reached(
      driver, visitor.depot, visitor.traffic, nights.numbers, visitor.departure, visitor.yard.site,
    ) and (old self).are_under(visitor, earlier.numbers) {
      @are_under(visitor, earlier.numbers + nights.counted())
    }
  }

  var earliest = u16.max_value()
  for k in 0..width { earliest = min(earliest, driver.now[k]) }
  prove every k in 0..width { earliest <= driver.now[k] }

  @earliest = min(@earliest, earliest)
  @sum += sum_first_lanes(driver.now, nights.used)
}

inline fn Mishaps.add(edit self, most: Leeway, delivery: Row, way_home: Row, nights: BlockNights) {
  claim @have_added(old self, most, delivery, way_home, nights)

  counted = first_lanes_mask(nights.used)
  var whole_way = copy delivery
  for k in 0..width { whole_way[k] +%= way_home[k] }
  rests = lanes_where(k => whole_way[k] > most.unrested[k])
  is_away = lanes_where(k => @minutes_away > most.driving_left[k])
  stranded = (most.stranded | (rests & is_away)) & counted
  late = lanes_where(k => whole_way[k] > most.on_time[k]) & counted
  @stranded += u32(stranded.count_ones())
  @home_late += u32(late.count_ones())

  prove every k in 0..width { whole_way[k] <= delivery[k] + way_home[k] }
  prove every visitor: Visitor, to: Site, earlier: Played {
    if most.is_for(visitor, nights.numbers)
        and visitor.drives_more(delivery, way_home, to, nights.numbers)
        and (old self).are_under(visitor, to, earlier.numbers) {
      @are_under(visitor, to, earlier.numbers + nights.counted())
    }
  } by {
    numbers = nights.counted()
    mishaps_add_up(visitor, earlier.numbers, numbers)
    prove every hauled: Departure {
      if hauled.load.to == to and visitor.duty(hauled).is_relay() {
        stranded.count_ones() <= visitor.duty(hauled).stranded(numbers)
          and late.count_ones() <= visitor.duty(hauled).home_late(numbers)
      }
    } by {
      duty = visitor.duty(hauled)
      no_more_leeway(most, visitor, hauled, @minutes_away, delivery, way_home, nights.numbers)
      lanes.count_nights(stranded, numbers, number => duty.ending(number).is_stranded)
      lanes.count_nights(late, numbers, number => duty.ending(number).home > duty.own.load.home_by)
    }
  }
}

// The most that a driver can drive on from a yard without a rest, and without getting home late.
// `driving_left` is by the limit on a shift's driving alone, and `stranded` has the lanes where the
// driver is stranded already.
data Leeway { unrested: Row, on_time: Row, driving_left: Row, stranded: Mask }

// No partner could be better than one who's there already, and yet gives the driver a break.
inline fn Leeway.new(limits: Limits, driver: DriverRows, swap: u16, home_by: u16) -> Leeway {
  claim if driver.is_in_range(limits) and swap <= limits.shift {
    result.is_of(limits, driver, swap, home_by)
  }

  var unrested: Row = [0; width], on_time: Row = [0; width], driving_left: Row = [0; width]
  for k in 0..width {
    leaves = driver.now[k] +% swap
    in_shift = most_driving(limits, leaves, driver.shift_by[k])
    driving_left[k] = driver.drive_by[k] -% driver.now[k]
    unrested[k] = min(driving_left[k], in_shift)
    after_rest = minutes_between(leaves +% u16(limits.rest), home_by)
    on_time[k] = max(min(unrested[k], most_driving(limits, leaves, home_by)), after_rest)
  }

  Leeway { unrested, on_time, driving_left, stranded: lanes_where(k => driver.stranded[k] != 0) }
}

inline fn minutes_between(from: u16, until: u16) -> u16 { max(from, until) -% from }

// The most that a driver who has just had a break can drive between two times.
inline fn most_driving(limits: Limits, from: u16, until: u16) -> u16 {
  minutes = minutes_between(from, until)
  with_break = minutes_between(u16(limits.break_minutes), minutes)
  max(min(minutes, u16(limits.driving_before_break)), with_break)
}

pub fn Visits.join(edit self, more: Visits) {
  claim @have_joined(old self, more)

  @arrivals.sum += more.arrivals.sum
  @arrivals.earliest = min(@arrivals.earliest, more.arrivals.earliest)
  for i, other in more.mishaps { @mishaps[i].join(other) }
}

pub spec fn Visits.have_joined(self, one: Visits, other: Visits) -> Bool {
  every visitor: Visitor, destinations: List<Site>, earlier: Played, later: Played {
    if one.are_under(visitor, destinations, earlier.numbers)
        and other.are_under(visitor, destinations, later.numbers) {
      @are_under(visitor, destinations, earlier.numbers + later.numbers)
    }
  }
}

fn Mishaps.join(edit self, other: Mishaps) {
  claim every visitor: Visitor, to: Site, earlier: Played, later: Played {
    if (old self).are_under(visitor, to, earlier.numbers)
        and other.are_under(visitor, to, later.numbers) {
      @are_under(visitor, to, earlier.numbers + later.numbers)
    }
  }

  @stranded += other.stranded
  @home_late += other.home_late
}

// A driver's way on from the yard with the partner's load, in minutes on empty roads.
// `destination` is a position in those that the Visits were made for.
pub data Onward {
  own: read Departure,
  hauled: read Departure,
  destination: Size,
  yard: Yard,
  delivery: Size,
  way_home: Size,
}

pub spec fn Onward.is_of(self, visitor: Visitor) -> Bool {
  visitor.departure == @own
    and visitor.yard == @yard
    and visitor.duty(@hauled).is_relay()
    and visitor.traffic.is_for(visitor.depot)
    and @delivery == visitor.depot.empty_minutes(visitor.depot.way(@yard.site, @hauled.load.to))
    and @way_home == visitor.depot.empty_minutes(visitor.depot.way(@hauled.load.to, @own.load.home))
}

// A floor under the sum of the driver's points.
pub inline fn Visits.floor(
  self,
  partner: Visits,
  depot: Depot,
  onward: Onward,
  nights: Nights,
) -> Size {
  claim every visitor: Visitor, played: Played {
    if @are_paired(partner, depot, onward, nights, visitor, played) {
      result <= visitor.duty(onward.hauled).points(played.numbers)
    }
  }

  (own, swap) = (onward.own, onward.yard.swap)
  delivery = swap + with_break(depot.limits, onward.delivery)
  whole_way = swap + with_break(depot.limits, onward.delivery + onward.way_home)
  minutes =
    max(max(@arrivals.sum, partner.arrivals.sum) - nights * own.leaves, 0) + nights * whole_way

  // What goes wrong even after the earliest meeting goes wrong on every night.
  met = max(@arrivals.earliest, partner.arrivals.earliest)
  mishaps = @mishaps[onward.destination]
  home_late: Size = if met + whole_way > own.load.home_by { nights } else { mishaps.home_late }
  load_late: Size = if met + delivery > onward.hauled.load.due { nights } else { 0 }

  prove every visitor: Visitor, played: Played {
    if @are_paired(partner, depot, onward, nights, visitor, played) {
      duty = visitor.duty(onward.hauled)
      minutes <= duty.driver_minutes(played.numbers)
        and mishaps.stranded <= duty.stranded(played.numbers)
        and home_late <= duty.home_late(played.numbers)
        and load_late <= duty.load_late(played.numbers)
    }
  } by {
    after_meeting(@arrivals, partner.arrivals, visitor, onward, delivery, whole_way, played.numbers)
  }

  depot.penalties.driver_points(minutes, mishaps.stranded, home_late)
    + load_late * onward.hauled.load.late_price
}

pub spec fn Visits.are_paired(
  self,
  partner: Visits,
  depot: Depot,
  onward: Onward,
  nights: Nights,
  visitor: Visitor,
  played: Played,
) -> Bool {
  identical(visitor.depot, depot)
    and onward.is_of(visitor)
    and played.numbers.size == nights
    and @arrivals.are_under(visitor, played.numbers)
    and partner.arrivals.are_under(Visitor { ..visitor, departure: onward.hauled }, played.numbers)
    and @mishaps.get(onward.destination) is some(mishaps)
    and mishaps.are_under(visitor, onward.hauled.load.to, played.numbers)
}

inline fn with_break(limits: Limits, driving: Size) -> Size {
  claim result == exact_with_break(limits, driving)

  if driving > limits.driving_before_break { driving + limits.break_minutes } else { driving }
}
