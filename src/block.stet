// The vector version of plain.stet: a lineup's trips on a block of 64 nights.
import ./depot { Depot, Site }
import ./lanes { DriverRows, NightNumbers, Row, TrafficRows, width }
import ./lineup { Lineup }
import ./traffic { Traffic }
import ./trip { Trip }

// An Outcome in each lane.
pub data OutcomeRows { load_arrives: Row, driver_home: Row, stranded: Row }

pub type Block {
  pub readonly traffic: TrafficRows,
  // The driver at the end of each of the lineup's legs, or none for one who passed the horizon.
  pub readonly arrived: List<DriverRows?>,
}

pub fn Block.new(depot: Depot, traffic: Traffic, lineup: Lineup, nights: NightNumbers) -> Block {
  rows = TrafficRows(depot, traffic, nights)
  Block { arrived: drive_first_legs(depot, rows, lineup), traffic: rows }
}

simd fn drive_first_legs(depot: Depot, traffic: TrafficRows, lineup: Lineup) -> List<DriverRows?> {
  var arrived = List<DriverRows?>()
  arrived.reserve(lineup.legs.size)

  // The driver at each stop along the way so far, so that the next leg can branch off it.
  var trail = List<DriverRows>()
  for i, leg in lineup.legs {
    load = depot.loads[leg.load]
    if i == 0 or lineup.legs[i - 1].load != leg.load {
      trail.clear()
      trail.push(DriverRows(depot.limits, u16(load.leaves)))
    }

    route = depot.route(load.home, leg.end)
    if leg.shared < route.size and leg.shared < trail.size {
      trail.truncate(leg.shared + 1)
      var driver = trail[leg.shared]
      for road in route[leg.shared..] {
        if not driver.drive_road(depot.limits, traffic, road, load.home.place) { break }
        trail.push(driver)
      }
    }

    arrived.push(if route.size < trail.size { trail[route.size] } else { none })
  }

  arrived
}

// Fills in a row of outcomes for each of the trip's loads. Returns false if the trip passes the
// horizon on one of the nights.
pub inline fn Block.play(
  self,
  depot: Depot,
  lineup: Lineup,
  trip: Trip,
  edit outcomes: [OutcomeRows; 2],
) -> Bool {
  match trip {
    :alone(id) => {
      load = depot.loads[id]
      var driver = @arrived[lineup.leg_alone(id)] else return false
      @finish(depot, edit driver, load.to, load.to, load.home, edit outcomes, 0, 0)
    }
    :relay(relay) => {
      yard = depot.yards[relay.yard]
      ids = [relay.outbound, relay.inbound]
      for own in 0..2 {
        other = 1 - own
        var driver = @arrived[lineup.leg_to_yard(ids[own], relay.yard)] else return false
        partner = @arrived[lineup.leg_to_yard(ids[other], relay.yard)] else return false
        home = depot.loads[ids[own]].home
        to = depot.loads[ids[other]].to
        if not driver.collect(depot.limits, partner.now, u16(yard.swap), u16(yard.site != home)) {
          return false
        }

        if not @finish(depot, edit driver, yard.site, to, home, edit outcomes, own, other) {
          return false
        }
      }

      true
    }
  }
}

// Delivers the trailer of load `hauled`, and takes the driver of load `own` home.
inline fn Block.finish(
  self,
  depot: Depot,
  edit driver: DriverRows,
  from: Site,
  to: Site,
  home: Site,
  edit outcomes: [OutcomeRows; 2],
  own: Size,
  hauled: Size,
) -> Bool {
  if not driver.drive(depot.limits, @traffic, depot.route(from, to), home.place) { return false }
  outcomes[hauled].load_arrives = driver.now
  if not driver.drive(depot.limits, @traffic, depot.route(to, home), home.place) { return false }
  outcomes[own].driver_home = driver.now
  outcomes[own].stranded = driver.stranded
  true
}

pub fn blank_outcomes() -> [OutcomeRows; 2] {
  [OutcomeRows { load_arrives: [0; width], driver_home: [0; width], stranded: [0; width] }; 2]
}
