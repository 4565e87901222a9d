// The vector version of plain.stet: a lineup's trips on a block of 64 nights.
part proofs/block

import ./depot { Departure, DepartureId, Depot, Site }
import ./lanes { DriverRows, Lane, NightNumbers, Row, width }
import ./lineup { Leg, Lineup, are_branches, way_before }
import ./model { Ending }
import ./plain
import ./roads { RoadId }
import ./traffic { Night, Traffic }
import ./traffic_rows { TrafficRows }
import ./trip { Outcome, Relay, Trip }

// An Outcome in each lane.
pub data OutcomeRows { load_arrives: Row, driver_home: Row, stranded: Row }

pub spec fn OutcomeRows.lane(self, k: Lane) -> Outcome {
  Outcome {
    load_arrives: @load_arrives[k],
    driver_home: @driver_home[k],
    is_stranded: @stranded[k] != 0,
  }
}

pub spec fn are_outcomes(
  rows: [OutcomeRows; 2],
  k: Lane,
  depot: Depot,
  night: Night,
  trip: Trip,
) -> Bool {
  model.is_outcome(depot, night, trip, 0, rows[0].lane(k))
    and (trip is :alone(_) or model.is_outcome(depot, night, trip, 1, rows[1].lane(k)))
}

// A core reuses one of these for all its blocks.
pub type Block {
  pub readonly traffic: TrafficRows,
  // The driver at the end of each of the lineup's legs, unless the driver passed the horizon.
  pub readonly arrived: List<DriverRows>,
  pub readonly is_past_horizon: List<Bool>,
  // A driver at each stop along the way so far, so that the next leg can branch off it.
  trail: List<DriverRows>,
}

// The traffic has been drawn, and the lineup's legs driven through it.
pub spec fn Block.is_started(self, depot: Depot, lineup: Lineup) -> Bool {
  lineup.is_for(depot)
    and @traffic.is_drawn(depot)
    and @arrived.size == lineup.legs.size
    and @is_past_horizon.size == lineup.legs.size
    and every i, leg in lineup.legs {
      @is_past_horizon[i] or has_arrived(@arrived[i], depot, @traffic.nights, leg)
    }
}

pub spec fn Block.plays(self, traffic: Traffic, numbers: NightNumbers) -> Bool {
  @traffic.nights.size == width
    and every k in 0..width { @traffic.nights[k] == traffic.night(numbers[k]) }
}

// In each lane, the driver has set out with the load and just reached the site.
pub spec fn has_reached(
  driver: DriverRows,
  depot: Depot,
  traffic: Traffic,
  numbers: NightNumbers,
  departure: Departure,
  site: Site,
) -> Bool {
  opaque

  driver.is_in_range(depot.limits) and every k in 0..width {
    model.first_leg(depot, traffic.night(numbers[k]), departure, site) == driver.state(k)
  }
}

pub fn Block.new(depot: Depot) -> Block {
  // Room that's never used takes no memory, whereas a list that has moved leaves a hole.
  var arrived = List<DriverRows>()
  arrived.reserve(depot.departures.size * (depot.yards.size + 1))
  Block { traffic: TrafficRows(depot), arrived, is_past_horizon: [], trail: [] }
}

// Draws the nights' traffic, and drives the first legs.
pub simd fn Block.start(
  edit self,
  depot: Depot,
  traffic: Traffic,
  lineup: Lineup,
  nights: NightNumbers,
) {
  proved require traffic.is_for(depot), lineup.is_for(depot)
  claim @is_started(depot, lineup), @plays(traffic, nights)

  @traffic.draw(depot, traffic, nights)
  resize(edit @arrived, lineup.legs.size, DriverRows.blank())
  resize(edit @is_past_horizon, lineup.legs.size, false)
  @trail.grow_to(lineup.most_roads + 1, DriverRows.blank())

  var driven: Size = 0
  for i, leg in lineup.legs {
    // Each leg so far has been driven to its end, or has passed the horizon.
    invariant every done in 0..i {
      @is_past_horizon[done]
        or has_arrived(@arrived[done], depot, @traffic.nights, lineup.legs[done])
    }

    invariant if lineup.legs.get(i - 1) is some(last) {
      depot.departures.get(last.departure) is some(departure)
        and is_trail(@trail, driven, depot, @traffic.nights, departure, last.leaves_off_on)
    }

    departure = depot.departures[leg.departure]
    if i == 0 or lineup.legs[i - 1].departure != leg.departure {
      start_trail(edit @trail, depot, @traffic, departure)
      driven = 0
    }

    route = depot.route(departure.load.home, leg.end)

    // The trail so far is also this route's, for its first `shared` roads.
    prove leg.branches_off(depot, way_before(lineup.legs, i, leg.departure))
    if leg.shared < route.size and leg.shared <= driven {
      driven = extend_trail(edit @trail, leg.shared, depot, @traffic, departure, route)
    }

    @is_past_horizon[i] = route.size > driven
    @arrived[i].set(@trail[route.size])
  }
}

inline fn resize<T: Plain>(edit items: List<T>, size: Size, blank: T) {
  items.truncate(size)
  items.grow_to(size, blank)
}

inline fn start_trail(
  edit trail: [DriverRows],
  depot: Depot,
  _traffic: TrafficRows,
  departure: Departure,
) {
  proved require _traffic.is_drawn(depot)
  claim is_trail(trail, 0, depot, _traffic.nights, departure, [])

  trail[0].set(DriverRows(depot.limits, u16(departure.leaves)))
}

// Drives on from the route's first `from` roads. Returns how many have then been driven, which is
// all of them unless the driver passes the horizon.
inline fn extend_trail(
  edit trail: [DriverRows],
  from: Size,
  depot: Depot,
  traffic: TrafficRows,
  departure: Departure,
  route: [RoadId],
) -> Size {
  proved require traffic.is_drawn(depot),
    is_trail(trail, from, depot, traffic.nights, departure, route)
  claim is_trail(trail, result, depot, traffic.nights, departure, route)

  home = departure.load.home.place
  var driver = trail[from].loaded()
  for driven in from..route.size {
    invariant has_driven(driver, depot, traffic.nights, departure, route[..driven])

    if not driver.drive_road(depot, traffic, route[driven], home) { return driven }
    prove has_driven(driver, depot, traffic.nights, departure, route[..driven + 1])
    trail[driven + 1].set(driver)
  }

  route.size
}

// Fills in a row of outcomes for each of the trip's loads. Returns false if the trip passes the
// horizon on one of the nights.
pub inline fn Block.play(
  self,
  depot: Depot,
  lineup: Lineup,
  trip: Trip,
  edit outcomes: [OutcomeRows; 2],
) -> Bool {
  proved require @is_started(depot, lineup)

  claim if result {
    every k in 0..width { are_outcomes(outcomes, k, depot, @traffic.nights[k], trip) }
  }

  // All times match the plain version exactly.
  claim if result {
    every k in 0..width {
      if plain.play(depot, @traffic.nights[k], trip) returns stories {
        every i, story in stories { i < 2 and outcomes[i].lane(k) == story.outcome }
      }
    }
  }

  match trip {
    :alone(id) => @play_alone(depot, lineup, id, edit outcomes)
    :relay(relay) => @play_relay(depot, lineup, relay, edit outcomes)
  }
}

inline fn Block.play_alone(
  self,
  depot: Depot,
  lineup: Lineup,
  id: DepartureId,
  edit outcomes: [OutcomeRows; 2],
) -> Bool {
  proved require @is_started(depot, lineup)
  claim if result {
    every k in 0..width {
      model.is_outcome(depot, @traffic.nights[k], :alone(id), 0, outcomes[0].lane(k))
    }
  }

  departure = depot.departures[id]
  load = departure.load
  leg = lineup.leg_alone(id)
  if @is_past_horizon[leg] { return false }
  var driver = @arrived[leg].loaded()
  prove has_driven(driver, depot, @traffic.nights, departure, depot.way(load.home, load.to))
  @finish(depot, edit driver, load.to, load.to, load.home, edit outcomes, 0, 0)
}

inline fn Block.play_relay(
  self,
  depot: Depot,
  lineup: Lineup,
  relay: Relay,
  edit outcomes: [OutcomeRows; 2],
) -> Bool {
  proved require @is_started(depot, lineup)
  claim if result {
    every k in 0..width {
      every i in 0..2 {
        model.is_outcome(depot, @traffic.nights[k], :relay(relay), i, outcomes[i].lane(k))
      }
    }
  }

  yard = depot.yards[relay.yard]
  ids = [relay.outbound, relay.inbound]
  legs = [lineup.leg_to_yard(ids[0], relay.yard), lineup.leg_to_yard(ids[1], relay.yard)]
  if @is_past_horizon[legs[0]] or @is_past_horizon[legs[1]] { return false }
  for own in 0..2 {
    invariant every done in 0..own {
      every k in 0..width {
        model.ending(depot, @traffic.nights[k], :relay(relay), done)
          == ending(outcomes, done, 1 - done, k)
      }
    }

    other = 1 - own
    var driver = @arrived[legs[own]].loaded()
    partner = @arrived[legs[other]]
    departure = depot.departures[ids[own]]
    hauled = depot.departures[ids[other]]
    (home, to) = (departure.load.home, hauled.load.to)
    spec partners_way = depot.way(hauled.load.home, yard.site)
    prove has_driven(driver, depot, @traffic.nights, departure, depot.way(home, yard.site))
    prove has_driven(partner, depot, @traffic.nights, hauled, partners_way)

    away = u16(yard.site.place != home.place)
    if not driver.collect(depot.limits, partner.now, u16(yard.swap), away) { return false }
    if not @finish(depot, edit driver, yard.site, to, home, edit outcomes, own, other) {
      return false
    }
  }

  true
}

// Delivers the trailer of load `hauled`, and takes the driver of load `own` home.
inline fn Block.finish(
  self,
  depot: Depot,
  edit driver: DriverRows,
  from: Site,
  to: Site,
  home: Site,
  edit outcomes: [OutcomeRows; 2],
  own: Size,
  hauled: Size,
) -> Bool {
  proved require @traffic.is_drawn(depot), driver.is_in_range(depot.limits), own < 2, hauled < 2
  claim if result {
    every k in 0..width {
      (old driver).state(k).finish(depot, @traffic.nights[k], from, to, home)
        == ending(outcomes, own, hauled, k)
    }
  }

  claim every k in 0..width {
    ending(outcomes, 1 - own, 1 - hauled, k) == ending(old outcomes, 1 - own, 1 - hauled, k)
  }

  if not driver.drive(depot, @traffic, depot.route(from, to), home.place) { return false }
  outcomes[hauled].load_arrives = driver.now
  if not driver.drive(depot, @traffic, depot.route(to, home), home.place) { return false }
  outcomes[own].driver_home = driver.now
  outcomes[own].stranded = driver.stranded
  true
}

pub fn blank_outcomes() -> [OutcomeRows; 2] {
  [OutcomeRows { load_arrives: [0; width], driver_home: [0; width], stranded: [0; width] }; 2]
}
