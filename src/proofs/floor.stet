// The terms and lemmas that floor.stet's proofs use.
part of floor

spec fn Half.has_terms_of(self, duty: Duty) -> Bool {
  duty.is_relay()
    and duty.yard is some(yard)
    and @swap == yard.swap
    and @leaves == duty.own.leaves
    and @home_by == duty.own.load.home_by
    and @due == duty.hauled.load.due
    and @late_price == duty.hauled.load.late_price
    and stays_away(duty.depot, yard.site, duty.hauled.load.to, duty.own.load.home, @minutes_away)
}

spec fn Half.is_of(self, duty: Duty, lineup: Lineup, routes: [(Site, Site)]) -> Bool {
  yard = duty.yard else return false
  @has_terms_of(duty)
    and routes.get(@delivery) == (yard.site, duty.hauled.load.to)
    and routes.get(@way_home) == (duty.hauled.load.to, duty.own.load.home)
    and if lineup.legs.get(@leg) is some(leg) {
      duty.depot.departures.get(leg.departure) == duty.own and leg.end == yard.site
    } else {
      true
    }
}

spec fn are_halves(halves: [Half; 2], relay: Relay, scene: Scene, routes: [(Site, Site)]) -> Bool {
  opaque

  Duty.of(scene.depot, scene.traffic, :relay(relay), 0) is some(outbound)
    and Duty.of(scene.depot, scene.traffic, :relay(relay), 1) is some(inbound)
    and halves[0].is_of(outbound, scene.lineup, routes)
    and halves[1].is_of(inbound, scene.lineup, routes)
}

spec fn Batch.is_for(self, scene: Scene) -> Bool {
  @halves.size == @relays.size
    and every i, relay in @relays { are_halves(@halves[i], relay, scene, @routes) }
}

spec fn Batch.has_floors(self, sums: [Size], scene: Scene, numbers: [Size]) -> Bool {
  opaque

  @is_for(scene) and are_floors(sums, scene.depot, scene.traffic, @relays, numbers)
}

proof fn floors_add_up(scene: Scene, relays: [Relay], earlier: [Size], later: [Size]) {
  claim every relay in relays {
    true_points(scene.depot, scene.traffic, relay, earlier + later)
      == true_points(scene.depot, scene.traffic, relay, earlier)
        + true_points(scene.depot, scene.traffic, relay, later)
  } by {
    points_add_up(scene.depot, scene.traffic, relay, earlier, later)
  }
}

spec fn Batch.has_clear(self, clear: [Row], depot: Depot, block: Block) -> Bool {
  clear.size == @routes.size and every i, ends in @routes {
    is_under_clear(clear[i], block.traffic.nights, depot.way(ends.0, ends.1))
  }
}

spec fn Least.is_under(self, duty: Duty, nights: BlockNights) -> Bool {
  opaque

  (every k in 0..width { @minutes[k] <= most_minutes })
    and @minutes[..nights.used].sum() <= duty.driver_minutes(nights.counted())
    and @stranded <= duty.stranded(nights.counted())
    and @home_late <= duty.home_late(nights.counted())
    and @late_points <= duty.load_late(nights.counted()) * duty.hauled.load.late_price
}

spec fn Batch.are_sides(self, half: Half, partner: Half, duty: Duty, scene: Scene) -> Bool {
  identical(duty.depot, scene.depot)
    and identical(duty.traffic, scene.traffic)
    and half.is_of(duty, scene.lineup, @routes)
    and partner.is_of(Duty { ..duty, own: duty.hauled, hauled: duty.own }, scene.lineup, @routes)
}

spec fn are_in_range(
  limits: Limits,
  driver: DriverRows,
  dropped: Row,
  swap: u16,
  delivery: Row,
  way_home: Row,
) -> Bool {
  driver.is_in_range(limits)
    and are_minutes(delivery)
    and are_minutes(way_home)
    and swap <= limits.shift
    and lanes.are_arrivals(dropped)
}

// None of the first `count` lanes could end any better.
spec fn Soonest.is_under(
  self,
  limits: Limits,
  driver: DriverRows,
  dropped: Row,
  swap: u16,
  delivery: Row,
  way_home: Row,
  count: Int,
) -> Bool {
  every k: Lane, prospect: Prospect, end: Ending {
    is_this_lane = prospect.arrived == driver.state(k)
      and prospect.dropped == dropped[k]
      and prospect.swap == swap
      and prospect.delivery == delivery[k]
      and prospect.way_home == way_home[k]
    if k < count and is_this_lane and prospect.allows(limits, end) {
      @bounds(k, end, prospect.is_rest_away()) and driver.now[k] <= @home[k]
    }
  }
}

spec fn Soonest.bounds(self, k: Lane, end: Ending, is_rest_away: Bool) -> Bool {
  @delivers[k] <= end.delivers
    and @home[k] <= end.home
    and (end.is_stranded or not (is_rest_away and has_bit(@rests, k)))
}

// In those lanes, the driver's next rest would be a stranding.
spec fn are_rests_away(
  mask: Mask,
  driver: DriverRows,
  dropped: Row,
  swap: u16,
  minutes: u16,
) -> Bool {
  every k in 0..width {
    prospect = Prospect {
      arrived: driver.state(k),
      dropped: dropped[k],
      swap,
      minutes_away: minutes,
      delivery: 0,
      way_home: 0,
    }

    prospect.is_rest_away() or not has_bit(mask, k)
  }
}

proof fn no_lane_ends_sooner(
  best: Soonest,
  is_away: Mask,
  half: Half,
  duty: Duty,
  numbers: NightNumbers,
  driver: DriverRows,
  partner: DriverRows,
  delivery: Row,
  way_home: Row,
) {
  require half.has_terms_of(duty), are_under_driving(delivery, way_home, duty, numbers)
  require has_reached(driver, duty.depot, duty.traffic, numbers, duty.own, duty.drop_site())
  require has_reached(partner, duty.depot, duty.traffic, numbers, duty.hauled, duty.drop_site())
  require best.is_under(
    duty.depot.limits, driver, partner.now, half.swap, delivery, way_home, width,
  )
  require are_rests_away(is_away, driver, partner.now, half.swap, half.minutes_away)
  claim every k in 0..width {
    end = duty.ending(numbers[k])
    is_stranded = driver.stranded[k] != 0 or (has_bit(is_away, k) and has_bit(best.rests, k))
    best.delivers[k] <= end.delivers
      and half.leaves <= best.home[k] <= end.home
      and (end.is_stranded or not is_stranded)
  } by {
    stops.on_any_night(duty, numbers[k], half.minutes_away, delivery[k], way_home[k])
  }
}
