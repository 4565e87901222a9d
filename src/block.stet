// The vector version of plain.stet: any trip on a block of 64 nights.
import ./depot { Depot, Load, Site, Yard }
import ./lanes { DriverRows, Row, TrafficRows, width }
import ./traffic { Night, Traffic }
import ./trip { Trip }

// An Outcome in each lane.
pub data OutcomeRows { load_arrives: Row, driver_home: Row, stranded: Row }

pub type Block {
  pub readonly first_night: Size,
  pub readonly nights: List<Night>,
  traffic: TrafficRows,
  // Each load's driver on reaching each yard. That doesn't depend on the partner, so it's played
  // once for all pairings. It's none for a driver who passed the horizon.
  at_yards: List<DriverRows?>,
}

pub fn Block.new(depot: Depot, traffic: Traffic, first_night: Size) -> Block {
  nights = List.filled_by(width, k => traffic.night(first_night + k))
  rows = TrafficRows(depot, nights)
  Block { first_night, at_yards: drive_to_yards(depot, rows), nights, traffic: rows }
}

simd fn drive_to_yards(depot: Depot, traffic: TrafficRows) -> List<DriverRows?> {
  var at_yards = List<DriverRows?>()
  at_yards.reserve(depot.loads.size * depot.yards.size)
  for load in depot.loads {
    for yard in depot.yards {
      var driver = DriverRows(depot.limits, u16(load.leaves))
      route = depot.route(load.home, yard.site)
      fits = driver.drive(depot.limits, traffic, route, load.home.place)
      at_yards.push(if fits { driver } else { none })
    }
  }

  at_yards
}

// Fills in a row of outcomes for each of the trip's loads. Returns false if the trip passes the
// horizon on one of the nights.
pub simd fn Block.play(self, depot: Depot, trip: Trip, edit outcomes: [OutcomeRows; 2]) -> Bool {
  match trip {
    :alone(id) => {
      load = depot.loads[id]
      var driver = DriverRows(depot.limits, u16(load.leaves))
      @finish(depot, edit driver, load.home, load.to, load.home, edit outcomes, 0, 0)
    }
    :relay(relay) => {
      yard = depot.yards[relay.yard]
      ids = [relay.outbound, relay.inbound]
      for own in 0..2 {
        other = 1 - own
        var driver = @at_yards[ids[own] * depot.yards.size + relay.yard] else return false
        partner = @at_yards[ids[other] * depot.yards.size + relay.yard] else return false
        home = depot.loads[ids[own]].home
        to = depot.loads[ids[other]].to
        if not driver.collect(depot.limits, partner.now, u16(yard.swap), u16(yard.site != home)) {
          return false
        }

        if not @finish(depot, edit driver, yard.site, to, home, edit outcomes, own, other) {
          return false
        }
      }

      true
    }
  }
}

// Delivers the trailer of load `hauled`, and takes the driver of load `own` home.
inline fn Block.finish(
  self,
  depot: Depot,
  edit driver: DriverRows,
  from: Site,
  to: Site,
  home: Site,
  edit outcomes: [OutcomeRows; 2],
  own: Size,
  hauled: Size,
) -> Bool {
  if not driver.drive(depot.limits, @traffic, depot.route(from, to), home.place) { return false }
  outcomes[hauled].load_arrives = driver.now
  if not driver.drive(depot.limits, @traffic, depot.route(to, home), home.place) { return false }
  outcomes[own].driver_home = driver.now
  outcomes[own].stranded = driver.stranded
  true
}

pub fn blank_outcomes() -> [OutcomeRows; 2] {
  [OutcomeRows { load_arrives: [0; width], driver_home: [0; width], stranded: [0; width] }; 2]
}
