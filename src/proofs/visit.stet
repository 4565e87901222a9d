// The terms and lemmas that visit.stet's proofs use.
part of visit

spec fn Visitor.arrives(self, number: Size) -> Int {
  stops.arrival(@depot, @traffic, @departure, @yard.site, number).now
}

spec fn Arrivals.are_under(self, visitor: Visitor, numbers: [Size]) -> Bool {
  opaque

  @sum <= numbers.sum(number => visitor.arrives(number))
    and every number in numbers { @earliest <= visitor.arrives(number) }
}

spec fn Mishaps.are_under(self, visitor: Visitor, to: Site, numbers: [Size]) -> Bool {
  opaque

  stays_away(visitor.depot, visitor.yard.site, to, visitor.departure.load.home, @minutes_away)
    and every hauled: Departure {
      duty = visitor.duty(hauled)
      if hauled.load.to == to and duty.is_relay() {
        @stranded <= duty.stranded(numbers) and @home_late <= duty.home_late(numbers)
      }
    }
}

spec fn Mishaps.have_added(
  self,
  before: Mishaps,
  most: Leeway,
  delivery: Row,
  way_home: Row,
  nights: BlockNights,
) -> Bool {
  every visitor: Visitor, to: Site, earlier: Played {
    if most.is_for(visitor, nights.numbers)
        and visitor.drives_more(delivery, way_home, to, nights.numbers)
        and before.are_under(visitor, to, earlier.numbers) {
      @are_under(visitor, to, earlier.numbers + nights.counted())
    }
  }
}

spec fn Leeway.bounds(
  self,
  k: Lane,
  driving: Int,
  minutes_away: Int,
  home_by: Int,
  end: Ending,
) -> Bool {
  is_stranded =
    has_bit(@stranded, k) or (minutes_away > @driving_left[k] and driving > @unrested[k])
  (end.is_stranded or not is_stranded) and (driving <= @on_time[k] or end.home > home_by)
}

spec fn Leeway.is_of(self, limits: Limits, driver: DriverRows, swap: Int, home_by: Int) -> Bool {
  opaque

  every k: Lane, prospect: Prospect, end: Ending {
    if prospect.arrived == driver.state(k)
        and prospect.swap == swap
        and prospect.allows(limits, end) {
      @bounds(k, prospect.delivery + prospect.way_home, prospect.minutes_away, home_by, end)
    }
  }
}

spec fn Leeway.is_for(self, visitor: Visitor, numbers: NightNumbers) -> Bool {
  opaque

  (limits, yard) = (visitor.depot.limits, visitor.yard)
  yard.swap > limits.shift or any driver: DriverRows {
    has_reached(driver, visitor.depot, visitor.traffic, numbers, visitor.departure, yard.site)
      and @is_of(limits, driver, yard.swap, visitor.departure.load.home_by)
  }
}

spec fn exact_with_break(limits: Limits, driving: Int) -> Int {
  driving + if driving > limits.driving_before_break { limits.break_minutes } else { 0 }
}

pub proof fn visits_in_any_order(
  visits: Visits,
  visitor: Visitor,
  destinations: [Site],
  one: [Size],
  other: [Size],
) {
  about visits.are_under(visitor, destinations, one), is_permutation(one, other)

  require visits.are_under(visitor, destinations, one), is_permutation(one, other)

  claim visits.are_under(visitor, destinations, other)

  prove every hauled: Departure {
    duty = visitor.duty(hauled)
    duty.stranded(one) == duty.stranded(other) and duty.home_late(one) == duty.home_late(other)
  }
}

proof fn mishaps_add_up(visitor: Visitor, earlier: [Size], later: [Size]) {
  claim every hauled: Departure {
    duty = visitor.duty(hauled)
    duty.stranded(earlier + later) == duty.stranded(earlier) + duty.stranded(later)
      and duty.home_late(earlier + later) == duty.home_late(earlier) + duty.home_late(later)
  }
}

proof fn no_more_leeway(
  most: Leeway,
  visitor: Visitor,
  hauled: Departure,
  minutes_away: u16,
  delivery: Row,
  way_home: Row,
  numbers: NightNumbers,
) {
  require most.is_for(visitor, numbers), visitor.duty(hauled).is_relay()
  require are_under_driving(delivery, way_home, visitor.duty(hauled), numbers)
  require stays_away(
    visitor.depot, visitor.yard.site, hauled.load.to, visitor.departure.load.home, minutes_away,
  )
  claim every k in 0..width {
    end = visitor.duty(hauled).ending(numbers[k])
    most.bounds(k, delivery[k] + way_home[k], minutes_away, visitor.departure.load.home_by, end)
  } by {
    stops.on_any_night(visitor.duty(hauled), numbers[k], minutes_away, delivery[k], way_home[k])
  }
}

proof fn after_meeting(
  own: Arrivals,
  other: Arrivals,
  visitor: Visitor,
  onward: Onward,
  delivery: Int,
  whole_way: Int,
  numbers: [Size],
) {
  require onward.is_of(visitor), own.are_under(visitor, numbers)
  require other.are_under(Visitor { ..visitor, departure: onward.hauled }, numbers)
  require delivery == onward.yard.swap + exact_with_break(visitor.depot.limits, onward.delivery)
  require whole_way
    == onward.yard.swap + exact_with_break(visitor.depot.limits, onward.delivery + onward.way_home)

  spec duty = visitor.duty(onward.hauled)
  spec met = max(own.earliest, other.earliest)
  claim max(max(own.sum, other.sum) - numbers.size * duty.own.leaves, 0) + numbers.size * whole_way
    <= duty.driver_minutes(numbers)
  claim met + whole_way <= duty.own.load.home_by or duty.home_late(numbers) == numbers.size
  claim met + delivery <= duty.hauled.load.due or duty.load_late(numbers) == numbers.size

  partner = Visitor { ..visitor, departure: onward.hauled }
  prove every number in numbers {
    meets = max(visitor.arrives(number), partner.arrives(number))
    meets >= duty.own.leaves
      and meets + delivery <= duty.ending(number).delivers
      and meets + whole_way <= duty.ending(number).home
  } by {
    stops.empty_roads_are_quickest(
      duty.depot,
      duty.traffic,
      number,
      duty.depot.way(onward.yard.site, duty.hauled.load.to),
    )
    stops.on_any_night(duty, number, 0, onward.delivery, onward.way_home)
  }

  home_no_sooner(duty, numbers, number => visitor.arrives(number), whole_way - duty.own.leaves)
  home_no_sooner(duty, numbers, number => partner.arrives(number), whole_way - duty.own.leaves)
  home_no_sooner(duty, numbers, _ => 0, whole_way)
}

proof fn home_no_sooner(duty: Duty, numbers: [Size], start: fn(Size) -> Int, more: Int) {
  require every number in numbers {
    start(number) + more <= duty.ending(number).home - duty.own.leaves
  }

  claim numbers.sum(start) + numbers.size * more <= duty.driver_minutes(numbers)

  if not numbers.is_empty() {
    home_no_sooner(duty, numbers[..numbers.size - 1], start, more)
  }
}
