// The ways to move a load, and how one of them ends on a night.
import ./depot { LoadId, YardId }

// Two drivers leave their own trailers in a yard. Each delivers the other's, and then drives home.
pub data Relay { outbound: LoadId, inbound: LoadId, yard: YardId }

// A driver without a partner takes the load all the way, and then drives home.
pub type Trip = alone(LoadId) | relay(Relay)

// What became of a load, and of the driver who set out with it.
pub data Outcome { load_arrives: Size, driver_home: Size, is_stranded: Bool }
