// What the model's times come to over many nights. Like the model, this is only for claims.
import ./depot { Departure, DepartureId, Depot, Site, Yard }
import ./model { Ending }
import ./traffic { Traffic }
import ./trip { Relay, Trip }

// Lets a claim speak of every list of nights, however long.
pub spec data Played { numbers: List<Size> }

// One driver's part in a trip. A driver who goes alone has no yard, and hauls their own load.
pub spec data Duty {
  depot: Depot,
  traffic: Traffic,
  own: Departure,
  hauled: Departure,
  yard: Yard?,
}

// For the driver of the trip's first load, or of its second.
pub spec fn Duty.of(depot: Depot, traffic: Traffic, trip: Trip, which: Int) -> Duty? {
  match trip {
    :alone(id) => {
      own = try depot.departures.get(id)
      Duty { depot, traffic, own, hauled: own, yard: none }
    }
    :relay(relay) => {
      own = try depot.departures.get(if which == 0 { relay.outbound } else { relay.inbound })
      hauled = try depot.departures.get(if which == 0 { relay.inbound } else { relay.outbound })
      Duty { depot, traffic, own, hauled, yard: try depot.yards.get(relay.yard) }
    }
  }
}

pub spec fn Duty.is_relay(self) -> Bool {
  @traffic.is_for(@depot)
    and @depot.has_site(@own.load.home)
    and @depot.has_site(@hauled.load.to)
    and @yard is some(yard)
    and yard.swap <= @depot.limits.shift
}

// Where the driver leaves their own trailer.
pub spec fn Duty.drop_site(self) -> Site { @yard?.site else @own.load.to }

// When a driver who is held at a stop for ever counts as getting anywhere.
const never_there = 1 << 60

pub spec fn Duty.ending(self, number: Size) -> Ending {
  night = @traffic.night(number)
  ending = if @yard is some(yard) {
    model.half(@depot, night, @own, @hauled, yard)
  } else {
    model.alone(@depot, night, @own)
  }

  ending else Ending { delivers: never_there, home: never_there, is_stranded: true }
}

pub spec fn Duty.stranded(self, numbers: [Size]) -> Int {
  numbers.count(number => @ending(number).is_stranded)
}

pub spec fn Duty.home_late(self, numbers: [Size]) -> Int {
  numbers.count(number => @ending(number).home > @own.load.home_by)
}

pub spec fn Duty.load_late(self, numbers: [Size]) -> Int {
  numbers.count(number => @ending(number).delivers > @hauled.load.due)
}

pub spec fn Duty.driver_minutes(self, numbers: [Size]) -> Int {
  numbers.sum(number => @ending(number).home - @own.leaves)
}

pub spec fn Duty.load_minutes(self, numbers: [Size]) -> Int {
  numbers.sum(number => @ending(number).delivers - @hauled.leaves)
}

pub spec fn Duty.points(self, numbers: [Size]) -> Int {
  @driver_minutes(numbers)
    + @stranded(numbers) * @depot.penalties.stranded
    + @home_late(numbers) * @depot.penalties.home_late
    + @load_late(numbers) * @hauled.load.late_price
}

// The sum of a relay's points on those nights.
pub spec fn true_points(depot: Depot, traffic: Traffic, relay: Relay, numbers: [Size]) -> Int {
  opaque

  outbound = Duty.of(depot, traffic, :relay(relay), 0) else return 0
  inbound = Duty.of(depot, traffic, :relay(relay), 1) else return 0
  outbound.points(numbers) + inbound.points(numbers)
}

// The same for either kind of trip.
pub spec fn trip_points(depot: Depot, traffic: Traffic, trip: Trip, numbers: [Size]) -> Int {
  match trip {
    :alone(_) => Duty.of(depot, traffic, trip, 0)?.points(numbers) else 0
    :relay(relay) => true_points(depot, traffic, relay, numbers)
  }
}

// The points for moving a trip's drivers, which are the same on every night.
pub spec fn true_move_points(depot: Depot, trip: Trip) -> Int {
  opaque

  match trip {
    :alone(id) => charge_for_moving(depot, id)
    :relay(relay) =>
      charge_for_moving(depot, relay.outbound) + charge_for_moving(depot, relay.inbound)
  }
}

// It's charged by the minute, and rounded up for each driver.
spec fn charge_for_moving(depot: Depot, id: DepartureId) -> Int {
  departure = depot.departures.get(id) else return 0
  (chosen, usual) = (departure.leaves, departure.load.window.usual)
  minutes = max(chosen, usual) - min(chosen, usual)
  (minutes * depot.penalties.moved + 59) / 60
}

pub proof fn points_add_up(
  depot: Depot,
  traffic: Traffic,
  relay: Relay,
  earlier: [Size],
  later: [Size],
) {
  claim true_points(depot, traffic, relay, earlier + later)
    == true_points(depot, traffic, relay, earlier) + true_points(depot, traffic, relay, later)

  prove every duty: Duty {
    duty.points(earlier + later) == duty.points(earlier) + duty.points(later)
  }
}

pub proof fn points_in_any_order(
  depot: Depot,
  traffic: Traffic,
  relay: Relay,
  one: [Size],
  other: [Size],
) {
  about true_points(depot, traffic, relay, one), is_permutation(one, other)

  require is_permutation(one, other)

  claim true_points(depot, traffic, relay, one) == true_points(depot, traffic, relay, other)
}

pub proof fn nights_add_up(duty: Duty, earlier: [Size], later: [Size]) {
  spec all = earlier + later
  claim duty.stranded(all) == duty.stranded(earlier) + duty.stranded(later)
  claim duty.home_late(all) == duty.home_late(earlier) + duty.home_late(later)
  claim duty.load_late(all) == duty.load_late(earlier) + duty.load_late(later)
  claim duty.driver_minutes(all) == duty.driver_minutes(earlier) + duty.driver_minutes(later)
  claim duty.load_minutes(all) == duty.load_minutes(earlier) + duty.load_minutes(later)
}

pub proof fn any_order(duty: Duty, one: [Size], other: [Size]) {
  require is_permutation(one, other)
  claim duty.stranded(one) == duty.stranded(other)
  claim duty.home_late(one) == duty.home_late(other)
  claim duty.load_late(one) == duty.load_late(other)
  claim duty.driver_minutes(one) == duty.driver_minutes(other)
  claim duty.load_minutes(one) == duty.load_minutes(other)
}
