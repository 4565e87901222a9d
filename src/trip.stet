// The ways to move a load, and how one of them ends on a night.
import ./depot { Depot, LoadId, YardId }

// Two drivers leave their own trailers in a yard. Each delivers the other's, and then drives home.
pub data Relay { outbound: LoadId, inbound: LoadId, yard: YardId }

// A driver without a partner takes the load all the way, and then drives home.
pub type Trip = alone(LoadId) | relay(Relay)

pub fn Trip.loads(self) -> List<LoadId> {
  match self {
    :alone(load) => [load]
    :relay(relay) => [relay.outbound, relay.inbound]
  }
}

// What became of a load, and of the driver who set out with it.
pub data Outcome { load_arrives: Size, driver_home: Size, is_stranded: Bool }

// Drivers can meet in any yard but one where either load is bound, since that load has no second
// half to hand over.
pub fn Relay.is_possible(self, depot: Depot) -> Bool {
  yard = depot.yards[@yard].site
  yard != depot.loads[@outbound].to and yard != depot.loads[@inbound].to
}

// Every relay that the two loads could make, in the order of the yards.
pub fn relays(depot: Depot, outbound: LoadId, inbound: LoadId) -> List<Trip> {
  List
    .filled_by(depot.yards.size, yard => Relay { outbound, inbound, yard })
    .filter(relay => relay.is_possible(depot))
    .map(relay => Trip.relay(relay))
}
