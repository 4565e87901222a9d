// The terms and lemmas that floor.stet's proofs use.
part of floor

spec fn Half.has_terms_of(self, duty: Duty) -> Bool {
  duty.is_relay()
    and duty.yard is some(yard)
    and @swap == yard.swap
    and @leaves == duty.own.leaves
    and @home_by == duty.own.load.home_by
    and @due == duty.hauled.load.due
    and @late_price == duty.hauled.load.late_price
    and stays_away(duty.depot, yard.site, duty.hauled.load.to, duty.own.load.home, @minutes_away)
}

spec fn Half.is_of(self, duty: Duty, lineup: Lineup, routes: [(Site, Site)]) -> Bool {
  yard = duty.yard else return false
  @has_terms_of(duty)
    and routes.get(@delivery) == (yard.site, duty.hauled.load.to)
    and routes.get(@way_home) == (duty.hauled.load.to, duty.own.load.home)
    and if lineup.legs.get(@leg) is some(leg) {
      duty.depot.departures.get(leg.departure) == duty.own and leg.end == yard.site
    } else {
      true
    }
}

spec fn are_halves(halves: [Half; 2], relay: Relay, scene: Scene, routes: [(Site, Site)]) -> Bool {
  opaque

  Duty.of(scene.depot, scene.traffic, :relay(relay), 0) is some(outbound)
    and Duty.of(scene.depot, scene.traffic, :relay(relay), 1) is some(inbound)
    and halves[0].is_of(outbound, scene.lineup, routes)
    and halves[1].is_of(inbound, scene.lineup, routes)
}

spec fn Batch.is_for(self, scene: Scene) -> Bool {
  @halves.size == @relays.size
    and every i, relay in @relays { are_halves(@halves[i], relay, scene, @routes) }
}

spec fn Batch.has_floors(self, sums: [Size], scene: Scene, numbers: [Size]) -> Bool {
  opaque

  @is_for(scene) and are_floors(sums, scene.depot, scene.traffic, @relays, numbers)
}

proof fn floors_add_up(scene: Scene, relays: [Relay], earlier: [Size], later: [Size]) {
  claim every relay in relays {
    true_points(scene.depot, scene.traffic, relay, earlier + later)
      == true_points(scene.depot, scene.traffic, relay, earlier)
        + true_points(scene.depot, scene.traffic, relay, later)
  } by {
    points_add_up(scene.depot, scene.traffic, relay, earlier, later)
  }
}

spec fn Batch.has_clear(self, clear: [Row], depot: Depot, block: Block) -> Bool {
  clear.size == @routes.size and every i, ends in @routes {
    is_under_clear(clear[i], block.traffic.nights, depot.way(ends.0, ends.1))
  }
}

spec fn Least.is_under(self, duty: Duty, nights: BlockNights) -> Bool {
  opaque

  (every k in 0..width { @minutes[k] <= most_minutes })
    and @minutes[..nights.used].sum() <= duty.driver_minutes(nights.counted())
    and @stranded <= duty.stranded(nights.counted())
    and @home_late <= duty.home_late(nights.counted())
    and @late_points <= duty.load_late(nights.counted()) * duty.hauled.load.late_price
}

spec fn Batch.are_sides(self, half: Half, partner: Half, duty: Duty, scene: Scene) -> Bool {
  identical(duty.depot, scene.depot)
    and identical(duty.traffic, scene.traffic)
    and half.is_of(duty, scene.lineup, @routes)
    and partner.is_of(Duty { ..duty, own: duty.hauled, hauled: duty.own }, scene.lineup, @routes)
}

proof fn no_lane_ends_sooner(
  best: Soonest,
  rows: ProspectRows,
  half: Half,
  duty: Duty,
  numbers: NightNumbers,
  partner: DriverRows,
) {
  require half.has_terms_of(duty), are_under_driving(rows.delivery, rows.way_home, duty, numbers)
  require has_reached(rows.arrived, duty.depot, duty.traffic, numbers, duty.own, duty.drop_site())
  require has_reached(partner, duty.depot, duty.traffic, numbers, duty.hauled, duty.drop_site())
  require rows.dropped == partner.now,
    rows.swap == half.swap,
    rows.minutes_away == half.minutes_away
  require best.is_under(duty.depot.limits, rows, width)
  claim every k in 0..width {
    end = duty.ending(numbers[k])
    is_stranded = rows.arrived.stranded[k] != 0 or has_bit(best.rests_away, k)
    best.delivers[k] <= end.delivers
      and half.leaves <= best.home[k] <= end.home
      and (end.is_stranded or not is_stranded)
  } by {
    stops.on_any_night(duty, numbers[k], half.minutes_away, rows.delivery[k], rows.way_home[k])
  }
}
