// The ways to move a load, and how one of them ends on a night.
import ./depot { Depot, DepartureId, LoadId, YardId }
import ./duty { true_move_points }

// Two drivers leave their own trailers in a yard. Each delivers the other's, and then drives home.
pub data Relay { outbound: DepartureId, inbound: DepartureId, yard: YardId }

// A driver without a partner takes the load all the way, and then drives home.
pub type Trip = alone(DepartureId) | relay(Relay)

pub fn Trip.departures(self) -> List<DepartureId> {
  match self {
    :alone(id) => [id]
    :relay(relay) => [relay.outbound, relay.inbound]
  }
}

pub fn Trip.loads(self, depot: Depot) -> List<LoadId> { @departures().map(id => depot.load_id(id)) }

pub fn Trip.minutes_moved(self, depot: Depot) -> Size {
  match self {
    :alone(id) => depot.departures[id].minutes_moved()
    :relay(relay) => depot.departures[relay.outbound].minutes_moved()
      + depot.departures[relay.inbound].minutes_moved()
  }
}

pub fn Trip.move_points(self, depot: Depot) -> Size {
  claim result == true_move_points(depot, self)

  match self {
    :alone(id) => depot.move_points(id)
    :relay(relay) => depot.move_points(relay.outbound) + depot.move_points(relay.inbound)
  }
}

// What became of a load, and of the driver who set out with it.
pub data Outcome { load_arrives: Size, driver_home: Size, is_stranded: Bool }

// Drivers can meet in any yard but one where either load is bound, since that load has no second
// half to hand over.
pub fn Relay.is_possible(self, depot: Depot) -> Bool {
  yard = depot.yards[@yard].site
  yard != depot.departures[@outbound].load.to and yard != depot.departures[@inbound].load.to
}

// Every relay that the two loads could make at that yard.
pub fn relays(depot: Depot, outbound: LoadId, inbound: LoadId, yard: YardId) -> List<Trip> {
  depot.departures_of(outbound)
    .flat_map(one => depot.departures_of(inbound)
      .map(other => Relay { outbound: one, inbound: other, yard }))
    .filter(relay => relay.is_possible(depot))
    .map(relay => Trip.relay(relay))
}
