// The plain version: one trip on one night, with everything that happened.
import ./depot { DepartureId, Depot, Site, Yard, max_route_roads }
import ./diary { Entry, inspect, is_at, was_at }
import ./driver { Driver, longest_step }
import ./model { Ending, is_outcome }
import ./roads { PlaceId }
import ./traffic { Night, all_clear }
import ./trip { Outcome, Relay, Trip }

// A driver goes by their departure. A load's two ends count as yards.
pub type Holder = driver(DepartureId) | yard(PlaceId)

// Who has a trailer from one minute up to, but not including, another. The last holder keeps it.
pub data Custody { holder: Holder, from: Size, until: Size? }

// The night of one load, and of the driver who set out with it.
pub data Story {
  departure: DepartureId,
  outcome: Outcome,
  diary: List<Entry>,
  trailer: List<Custody>,
}

spec fn Custody.covers(self, minute: Int) -> Bool {
  @from <= minute and if @until is some(until) { minute < until } else { true }
}

// Exactly one driver or yard has the trailer at that minute.
spec fn Story.has_one_holder(self, minute: Int) -> Bool {
  @trailer.count(custody => custody.covers(minute)) == 1
}

spec fn Story.is_hauled_by(self, driver: DepartureId, minute: Int) -> Bool {
  @trailer.any(custody => custody.holder == :driver(driver) and custody.covers(minute))
}

// The diary passes its inspection, and ends at home just as the outcome says.
spec fn Story.keeps_the_rules(self, depot: Depot, night: Night) -> Bool {
  depot.departures.get(@departure) is some(departure)
    and inspect(depot, night, departure, @diary) is some(found)
    and found.place == departure.load.home.place
    and found.now == @outcome.driver_home
    and found.is_stranded == @outcome.is_stranded
}

// The trailer starts at home, and is left where it's bound when the outcome says.
spec fn Story.is_delivered(self, depot: Depot) -> Bool {
  depot.departures.get(@departure) is some(departure)
    and @trailer.first()?.holder == Holder.yard(departure.load.home.place)
    and @trailer.last() == Custody {
      holder: :yard(departure.load.to.place),
      from: @outcome.load_arrives,
      until: none,
    }
}

// The trailer only passes between a yard and a driver who is there at that minute.
spec fn Story.changes_hands_in_person(self, depot: Depot, night: Night, stories: [Story]) -> Bool {
  every i in 1..@trailer.size {
    @trailer[i - 1].until == @trailer[i].from
      and match (@trailer[i - 1].holder, @trailer[i].holder) {
        (:yard(place), :driver(id)) | (:driver(id), :yard(place)) => any story in stories {
          story.departure == id and story.has_driver_at(depot, night, @trailer[i].from, place)
        }
        else => false
      }
  }
}

spec fn Story.has_driver_at(self, depot: Depot, night: Night, minute: Int, place: PlaceId) -> Bool {
  depot.departures.get(@departure) is some(departure)
    and is_at(depot, night, departure, @diary, minute, place)
}

// Even the longest trip is over by this minute.
pub const last_minute = 2_000_000_000

// Returns a story for each of the trip's loads, with the outbound one first.
pub fn play(depot: Depot, night: Night, trip: Trip) -> List<Story> {
  // Nobody is held at a stop for ever.
  claim terminates
  claim every story in result { story.outcome.driver_home <= last_minute }

  claim result.map(story => story.departure) == trip.departures()
  claim every i, story in result { is_outcome(depot, night, trip, i, story.outcome) }
  claim every story in result {
    story.keeps_the_rules(depot, night) and story.is_delivered(depot)
  }

  claim every story in result { story.changes_hands_in_person(depot, night, result) }
  claim every story in result {
    every minute: Size { story.has_one_holder(minute) }
  }

  match trip {
    :alone(id) => [play_alone(depot, night, id)]
    :relay(relay) => {
      (outbound, inbound) = play_relay(depot, night, relay)
      [outbound, inbound]
    }
  }
}

fn play_alone(depot: Depot, night: Night, id: DepartureId) -> Story {
  claim result.departure == id
    and result.keeps_the_rules(depot, night)
    and result.is_delivered(depot)
  claim result.changes_hands_in_person(depot, night, [result])
  claim result.outcome.driver_home <= last_minute
  claim is_outcome(depot, night, :alone(id), 0, result.outcome)
  claim every minute: Size { result.has_one_holder(minute) }

  departure = depot.departures[id]
  var driver = Driver(depot, night, departure)
  driver.drive(departure.load.home, departure.load.to)
  load_arrives = driver.now()
  spec on_delivery = driver.diary
  driver.drive(departure.load.to, departure.load.home)

  // The diary up to each handover puts the driver at that place.
  proof {
    was_at(depot, night, departure, [], driver.diary)
    was_at(depot, night, departure, on_delivery, driver.diary)
  }

  Story {
    departure: id,
    outcome: Outcome { load_arrives, driver_home: driver.now(), is_stranded: driver.is_stranded },
    diary: driver.diary,
    trailer: [
      Custody { holder: :yard(departure.load.home.place), from: 0, until: departure.leaves },
      Custody { holder: :driver(id), from: departure.leaves, until: load_arrives },
      Custody { holder: :yard(departure.load.to.place), from: load_arrives, until: none },
    ],
  }
}

fn play_relay(depot: Depot, night: Night, relay: Relay) -> (Story, Story) {
  require relay.outbound != relay.inbound
  claim result.0.departure == relay.outbound and result.1.departure == relay.inbound
  claim max(result.0.outcome.driver_home, result.1.outcome.driver_home) <= last_minute
  claim is_outcome(depot, night, :relay(relay), 0, result.0.outcome)
  claim is_outcome(depot, night, :relay(relay), 1, result.1.outcome)
  claim result.0.keeps_the_rules(depot, night) and result.0.is_delivered(depot)
  claim result.1.keeps_the_rules(depot, night) and result.1.is_delivered(depot)
  claim result.0.changes_hands_in_person(depot, night, [result.0, result.1])
  claim result.1.changes_hands_in_person(depot, night, [result.0, result.1])
  claim every minute: Size {
    result.0.has_one_holder(minute) and result.1.has_one_holder(minute)
  }

  // Nobody hauls both trailers at once.
  claim every driver: DepartureId, minute: Size {
    not (result.0.is_hauled_by(driver, minute) and result.1.is_hauled_by(driver, minute))
  }

  yard = depot.yards[relay.yard]
  var outbound = Driver(depot, night, depot.departures[relay.outbound])
  var inbound = Driver(depot, night, depot.departures[relay.inbound])
  outbound.drive(outbound.home(), yard.site)
  inbound.drive(inbound.home(), yard.site)

  outbound_drops = outbound.now()
  inbound_drops = inbound.now()
  first =
    finish(outbound, relay.outbound, yard, depot.departures[relay.inbound].load.to, inbound_drops)
  second =
    finish(inbound, relay.inbound, yard, depot.departures[relay.outbound].load.to, outbound_drops)
  (tell(depot, relay, first, second), tell(depot, relay, second, first))
}

// One driver's half of a relay. The driver drops one trailer, and hitches and delivers the other.
data Half { departure: DepartureId, driver: Driver, drops: Size, hitches: Size, delivers: Size }

spec fn Half.ending(self) -> Ending {
  Ending { delivers: @delivers, home: @driver.now(), is_stranded: @driver.is_stranded }
}

// Takes a driver who has just reached the yard through the rest of the night.
fn finish(
  take arrived: Driver,
  own: DepartureId,
  yard: Yard,
  to: Site,
  partner_drops: Size,
) -> Half {
  proved require arrived.place == yard.site.place
  proved require every site in [yard.site, to, arrived.home()] { arrived.depot.has_site(site) }
  claim result.departure == own and result.drops == (old arrived).now()
  claim result.driver.follows(old arrived) and result.driver.place == (old arrived).home().place
  claim max(result.drops, partner_drops) <= result.hitches <= result.delivers
  claim result.driver.now()
    <= max(max(result.drops, partner_drops), all_clear) + (2 * max_route_roads + 1) * longest_step
  claim result.driver.was_at(result.drops, yard.site.place)
  claim result.driver.was_at(result.hitches, yard.site.place)
  claim result.driver.was_at(result.delivers, to.place)
  claim result.driver.was_at(old arrived.departure.leaves, (old arrived).home().place)
  claim (old arrived).state()
      .collect(
        result.driver.depot.limits,
        partner_drops,
        yard.swap,
        yard.site.place != result.driver.place,
      )
      .finish(result.driver.depot, result.driver.night, yard.site, to, result.driver.home())
    == result.ending()

  var driver = arrived
  drops = driver.now()
  spec on_arrival = driver.diary
  driver.collect(partner_drops, yard.swap)
  hitches = driver.now()
  spec on_hitching = driver.diary
  driver.drive(yard.site, to)
  delivers = driver.now()
  spec on_delivery = driver.diary
  driver.drive(to, driver.home())

  // The diary up to each handover puts the driver at that place.
  proof {
    was_at(driver.depot, driver.night, driver.departure, [], driver.diary)
    was_at(driver.depot, driver.night, driver.departure, on_arrival, driver.diary)
    was_at(driver.depot, driver.night, driver.departure, on_hitching, driver.diary)
    was_at(driver.depot, driver.night, driver.departure, on_delivery, driver.diary)
  }

  Half { departure: own, driver, drops, hitches, delivers }
}

fn tell(depot: Depot, relay: Relay, own: Half, partner: Half) -> Story {
  departure = depot.departures[own.departure]
  yard = depot.yards[relay.yard].site.place
  Story {
    departure: own.departure,
    outcome: Outcome {
      load_arrives: partner.delivers,
      driver_home: own.driver.now(),
      is_stranded: own.driver.is_stranded,
    },
    diary: own.driver.diary,
    trailer: [
      Custody { holder: :yard(departure.load.home.place), from: 0, until: departure.leaves },
      Custody { holder: :driver(own.departure), from: departure.leaves, until: own.drops },
      Custody { holder: :yard(yard), from: own.drops, until: partner.hitches },
      Custody {
        holder: :driver(partner.departure),
        from: partner.hitches,
        until: partner.delivers,
      },
      Custody { holder: :yard(departure.load.to.place), from: partner.delivers, until: none },
    ],
  }
}
