// The vector version of plain.stet: a lineup's trips on a block of 64 nights.
import ./depot { Depot, Site }
import ./lanes { DriverRows, NightNumbers, Row, width }
import ./lineup { Lineup }
import ./traffic { Traffic }
import ./traffic_rows { TrafficRows }
import ./trip { Trip }

// An Outcome in each lane.
pub data OutcomeRows { load_arrives: Row, driver_home: Row, stranded: Row }

// A core reuses one of these for all its blocks.
pub type Block {
  pub readonly traffic: TrafficRows,
  // The driver at the end of each of the lineup's legs, unless the driver passed the horizon.
  pub readonly arrived: List<DriverRows>,
  pub readonly is_past_horizon: List<Bool>,
  // A driver at each stop along the way so far, so that the next leg can branch off it.
  trail: List<DriverRows>,
}

pub fn Block.new(depot: Depot) -> Block {
  // Room that's never used takes no memory, whereas a list that has moved leaves a hole.
  var arrived = List<DriverRows>()
  arrived.reserve(depot.loads.size * (depot.yards.size + 1))
  Block { traffic: TrafficRows(depot), arrived, is_past_horizon: [], trail: [] }
}

// Draws the nights' traffic, and drives the first legs.
pub simd fn Block.start(
  edit self,
  depot: Depot,
  traffic: Traffic,
  lineup: Lineup,
  nights: NightNumbers,
) {
  proved require traffic.is_for(depot)

  @traffic.draw(depot, traffic, nights)
  @arrived.grow_to(lineup.legs.size, DriverRows.blank())
  @is_past_horizon.grow_to(lineup.legs.size, false)
  @trail.grow_to(lineup.most_roads + 1, DriverRows.blank())

  var driven: Size = 0
  for i, leg in lineup.legs {
    load = depot.loads[leg.load]
    if i == 0 or lineup.legs[i - 1].load != leg.load {
      @trail[0].set(DriverRows(depot.limits, u16(load.leaves)))
      driven = 0
    }

    route = depot.route(load.home, leg.end)
    if leg.shared < route.size and leg.shared <= driven {
      driven = leg.shared
      var driver = @trail[driven].loaded()
      for road in route[driven..] {
        if not driver.drive_road(depot, @traffic, road, load.home.place) { break }
        driven += 1
        @trail[driven].set(driver)
      }
    }

    @is_past_horizon[i] = route.size > driven
    @arrived[i].set(@trail[route.size])
  }
}

// Fills in a row of outcomes for each of the trip's loads. Returns false if the trip passes the
// horizon on one of the nights.
pub inline fn Block.play(
  self,
  depot: Depot,
  lineup: Lineup,
  trip: Trip,
  edit outcomes: [OutcomeRows; 2],
) -> Bool {
  match trip {
    :alone(id) => {
      load = depot.loads[id]
      leg = lineup.leg_alone(id)
      if @is_past_horizon[leg] { return false }
      var driver = @arrived[leg].loaded()
      @finish(depot, edit driver, load.to, load.to, load.home, edit outcomes, 0, 0)
    }
    :relay(relay) => {
      yard = depot.yards[relay.yard]
      ids = [relay.outbound, relay.inbound]
      legs = [lineup.leg_to_yard(ids[0], relay.yard), lineup.leg_to_yard(ids[1], relay.yard)]
      if @is_past_horizon[legs[0]] or @is_past_horizon[legs[1]] { return false }
      for own in 0..2 {
        other = 1 - own
        var driver = @arrived[legs[own]].loaded()
        partner = @arrived[legs[other]]
        home = depot.loads[ids[own]].home
        to = depot.loads[ids[other]].to
        if not driver.collect(depot.limits, partner.now, u16(yard.swap), u16(yard.site != home)) {
          return false
        }

        if not @finish(depot, edit driver, yard.site, to, home, edit outcomes, own, other) {
          return false
        }
      }

      true
    }
  }
}

// Delivers the trailer of load `hauled`, and takes the driver of load `own` home.
inline fn Block.finish(
  self,
  depot: Depot,
  edit driver: DriverRows,
  from: Site,
  to: Site,
  home: Site,
  edit outcomes: [OutcomeRows; 2],
  own: Size,
  hauled: Size,
) -> Bool {
  if not driver.drive(depot, @traffic, depot.route(from, to), home.place) { return false }
  outcomes[hauled].load_arrives = driver.now
  if not driver.drive(depot, @traffic, depot.route(to, home), home.place) { return false }
  outcomes[own].driver_home = driver.now
  outcomes[own].stranded = driver.stranded
  true
}

pub fn blank_outcomes() -> [OutcomeRows; 2] {
  [OutcomeRows { load_arrives: [0; width], driver_home: [0; width], stranded: [0; width] }; 2]
}
