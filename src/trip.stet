// The ways to move a load, and how one of them ends on a night.
import ./depot { Depot, DepartureId, YardId }

// Two drivers leave their own trailers in a yard. Each delivers the other's, and then drives home.
pub data Relay { outbound: DepartureId, inbound: DepartureId, yard: YardId }

// A driver without a partner takes the load all the way, and then drives home.
pub type Trip = alone(DepartureId) | relay(Relay)

pub fn Trip.departures(self) -> List<DepartureId> {
  match self {
    :alone(id) => [id]
    :relay(relay) => [relay.outbound, relay.inbound]
  }
}

// What became of a load, and of the driver who set out with it.
pub data Outcome { load_arrives: Size, driver_home: Size, is_stranded: Bool }

// Drivers can meet in any yard but one where either load is bound, since that load has no second
// half to hand over.
pub fn Relay.is_possible(self, depot: Depot) -> Bool {
  yard = depot.yards[@yard].site
  yard != depot.departures[@outbound].to and yard != depot.departures[@inbound].to
}

// Every relay that the two departures could make, in the order of the yards.
pub fn relays(depot: Depot, outbound: DepartureId, inbound: DepartureId) -> List<Trip> {
  List
    .filled_by(depot.yards.size, yard => Relay { outbound, inbound, yard })
    .filter(relay => relay.is_possible(depot))
    .map(relay => Trip.relay(relay))
}
