// The plain version: one trip on one night, with everything that happened.
import ./depot { Depot, LoadId }
import ./driver { Driver, Entry }
import ./roads { PlaceId }
import ./traffic { Night }
import ./trip { Outcome, Relay, Trip }

// A driver goes by the load that they set out with. A load's two ends count as yards.
pub type Holder = driver(LoadId) | yard(PlaceId)

// Who has a trailer from one minute up to, but not including, another. The last holder keeps it.
pub data Custody { holder: Holder, from: Size, until: Size? }

// The night of one load, and of the driver who set out with it.
pub data Story { load: LoadId, outcome: Outcome, diary: List<Entry>, trailer: List<Custody> }

spec fn Custody.covers(self, minute: Int) -> Bool {
  @from <= minute and if @until is some(until) { minute < until } else { true }
}

// Exactly one driver or yard has the trailer at that minute.
spec fn Story.has_one_holder(self, minute: Int) -> Bool {
  @trailer.count(custody => custody.covers(minute)) == 1
}

spec fn Story.is_hauled_by(self, driver: LoadId, minute: Int) -> Bool {
  @trailer.any(custody => custody.holder == :driver(driver) and custody.covers(minute))
}

// Returns a story for each of the trip's loads, with the outbound one first.
pub fn play(depot: Depot, night: Night, trip: Trip) -> List<Story> {
  claim result.size == if trip is :alone(_) { 1 } else { 2 }
  claim every story in result {
    every minute: Size { story.has_one_holder(minute) }
  }

  match trip {
    :alone(load) => [play_alone(depot, night, load)]
    :relay(relay) => {
      (outbound, inbound) = play_relay(depot, night, relay)
      [outbound, inbound]
    }
  }
}

fn play_alone(depot: Depot, night: Night, id: LoadId) -> Story {
  claim every minute: Size { result.has_one_holder(minute) }

  load = depot.loads[id]
  var driver = Driver(depot, load)
  driver.drive_to(depot, night, load.to)
  load_arrives = driver.now()
  driver.drive_to(depot, night, load.home)

  Story {
    load: id,
    outcome: Outcome { load_arrives, driver_home: driver.now(), is_stranded: driver.is_stranded },
    diary: driver.diary,
    trailer: [
      Custody { holder: :yard(load.home.place), from: 0, until: load.leaves },
      Custody { holder: :driver(id), from: load.leaves, until: load_arrives },
      Custody { holder: :yard(load.to.place), from: load_arrives, until: none },
    ],
  }
}

fn play_relay(depot: Depot, night: Night, relay: Relay) -> (Story, Story) {
  require relay.outbound != relay.inbound
  claim every minute: Size {
    result.0.has_one_holder(minute) and result.1.has_one_holder(minute)
  }

  // Nobody hauls both trailers at once.
  claim every driver: LoadId, minute: Size {
    not (result.0.is_hauled_by(driver, minute) and result.1.is_hauled_by(driver, minute))
  }

  yard = depot.yards[relay.yard].site
  var outbound = Driver(depot, depot.loads[relay.outbound])
  var inbound = Driver(depot, depot.loads[relay.inbound])
  outbound.drive_to(depot, night, yard)
  inbound.drive_to(depot, night, yard)

  outbound_drops = outbound.now()
  inbound_drops = inbound.now()
  first = finish(depot, night, relay, outbound, relay.outbound, relay.inbound, inbound_drops)
  second = finish(depot, night, relay, inbound, relay.inbound, relay.outbound, outbound_drops)
  (tell(depot, relay, first, second), tell(depot, relay, second, first))
}

// One driver's half of a relay. The driver drops `load`, and hitches and delivers the partner's.
data Half { load: LoadId, driver: Driver, drops: Size, hitches: Size, delivers: Size }

// Takes a driver who has just reached the yard through the rest of the night.
fn finish(
  depot: Depot,
  night: Night,
  relay: Relay,
  take arrived: Driver,
  own_load: LoadId,
  other_load: LoadId,
  partner_drops: Size,
) -> Half {
  claim result.load == own_load and result.drops == (old arrived).now()
  claim max(result.drops, partner_drops) <= result.hitches <= result.delivers

  var driver = arrived
  drops = driver.now()
  driver.collect(partner_drops, depot.yards[relay.yard].swap)
  hitches = driver.now()
  driver.drive_to(depot, night, depot.loads[other_load].to)
  delivers = driver.now()
  driver.drive_to(depot, night, depot.loads[own_load].home)
  Half { load: own_load, driver, drops, hitches, delivers }
}

fn tell(depot: Depot, relay: Relay, own: Half, partner: Half) -> Story {
  load = depot.loads[own.load]
  yard = depot.yards[relay.yard].site.place
  Story {
    load: own.load,
    outcome: Outcome {
      load_arrives: partner.delivers,
      driver_home: own.driver.now(),
      is_stranded: own.driver.is_stranded,
    },
    diary: own.driver.diary,
    trailer: [
      Custody { holder: :yard(load.home.place), from: 0, until: load.leaves },
      Custody { holder: :driver(own.load), from: load.leaves, until: own.drops },
      Custody { holder: :yard(yard), from: own.drops, until: partner.hitches },
      Custody { holder: :driver(partner.load), from: partner.hitches, until: partner.delivers },
      Custody { holder: :yard(load.to.place), from: partner.delivers, until: none },
    ],
  }
}
