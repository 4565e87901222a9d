// The vector version of tally.stet, on all cores.
part proofs/sweep

import masks
import ./block { Block, OutcomeRows, are_outcomes, blank_outcomes }
import ./depot { Departure, Depot }
import ./duty { Duty, Played, nights_add_up }
import ./lanes {
  NightNumbers, Row, any_lane, count_nights, first_lanes, first_lanes_mask, lanes_where,
  sum_first_lanes, sum_nights, width,
}
import ./lineup { Lineup }
import ./nights { BlockNights, NightSet }
import ./sweeper { Scene, Sweeper }
import ./tally { Tallies, Tally, are_all_true, are_true }
import ./traffic { Night, Traffic }
import ./trip { Trip }

// Every core has tallies and first legs of its own, so a lineup has at most this many trips.
pub const chunk_trips = 2048

pub fn play_all(
  edit sweeper: Sweeper,
  trips: [Trip],
  nights: NightSet,
  chunk_size: Size = chunk_trips,
) -> List<Tallies> {
  require chunk_size > 0
  claim are_all_true(result, sweeper.depot, sweeper.traffic, trips, nights.all())

  var played = List<Tallies>()
  while played.size < trips.size {
    played.append(play_chunk(edit sweeper, trips[played.size..].first_items(chunk_size), nights))
  }

  played
}

fn play_chunk(edit sweeper: Sweeper, trips: [Trip], nights: NightSet) -> List<Tallies> {
  claim are_all_true(result, sweeper.depot, sweeper.traffic, trips, nights.all())

  sweeper.fold(
    Lineup.of(sweeper.depot, trips),
    nights,
    List.filled(trips.size, [Tally {}; 2]),
    (edit all, scene, block, numbers) => {
      add_block(edit all, scene.depot, scene.traffic, scene.lineup, trips, block, numbers)
    },
    (edit all, more) => tally.join_all(edit all, more),
    (all, scene, played) => is_sum(all, scene, trips, played),
  )
}

fn is_sum(
  all: [Tallies],
  scene: Scene,
  trips: [Trip],
  played: ProofOnly<Played>,
) -> ProofOnly<Bool> {
  proof_only(are_all_true(all, scene.depot, scene.traffic, trips, played.numbers))
}

pub simd fn add_block(
  edit all: [Tallies],
  depot: Depot,
  traffic: Traffic,
  lineup: Lineup,
  trips: [Trip],
  block: Block,
  nights: BlockNights,
) {
  proved require block.is_started(depot, lineup), block.plays(traffic, nights.numbers)
  claim every earlier: Played {
    if are_all_true(old all, depot, traffic, trips, earlier.numbers) {
      are_all_true(all, depot, traffic, trips, earlier.numbers + nights.counted())
    }
  }

  var rows = blank_outcomes(), plain_nights = List<Night>()
  for i, trip in trips {
    invariant plain_nights.is_empty() or are_nights(plain_nights, traffic, nights.counted())
    invariant every j, tallies in all {
      if j < i {
        adds_nights((old all)[j], tallies, depot, traffic, trips[j], nights.counted())
      } else {
        tallies == (old all)[j]
      }
    }

    if block.play(depot, lineup, trip, edit rows) {
      add_trip(edit all[i], depot, trip, rows, nights)
      continue
    }

    if plain_nights.is_empty() {
      plain_nights = nights.numbers[..nights.used].map(number => traffic.night(number))
    }

    add_plainly(edit all[i], depot, trip, plain_nights, nights)
  }
}

// For a trip that passes the horizon.
fn add_plainly(
  edit tallies: Tallies,
  depot: Depot,
  trip: Trip,
  drawn: [Night],
  nights: BlockNights,
) {
  claim every traffic: Traffic {
    if are_nights(drawn, traffic, nights.counted()) {
      adds_nights(old tallies, tallies, depot, traffic, trip, nights.counted())
    }
  }

  for k, night in drawn {
    invariant every traffic: Traffic {
      if are_nights(drawn, traffic, nights.counted()) {
        adds_nights(old tallies, tallies, depot, traffic, trip, nights.counted()[..k])
      }
    }

    tally.add_night(edit tallies, depot, trip, night, nights.numbers[k])
  }
}

inline fn add_trip(
  edit tallies: Tallies,
  depot: Depot,
  trip: Trip,
  rows: [OutcomeRows; 2],
  nights: BlockNights,
) {
  claim every traffic: Traffic {
    if every k in 0..width {
      are_outcomes(rows, k, depot, traffic.night(nights.numbers[k]), trip)
    } {
      adds_nights(old tallies, tallies, depot, traffic, trip, nights.counted())
    }
  }

  prove every traffic: Traffic {
    if every k in 0..width {
      are_outcomes(rows, k, depot, traffic.night(nights.numbers[k]), trip)
    } {
      Duty.of(depot, traffic, trip, 0) is some(first)
        and Duty.of(depot, traffic, trip, 1) is some(second)
        and shows(rows[0], first.own, first, second, nights)
        and (trip is :alone(_) or shows(rows[1], second.own, second, first, nights))
    }
  } by {
    prove are_outcomes(rows, 0, depot, traffic.night(nights.numbers[0]), trip)
  }

  match trip {
    :alone(id) => add_rows(edit tallies[0], depot.departures[id], rows[0], nights)
    :relay(relay) => {
      add_rows(edit tallies[0], depot.departures[relay.outbound], rows[0], nights)
      add_rows(edit tallies[1], depot.departures[relay.inbound], rows[1], nights)
    }
  }
}

inline fn add_rows(
  edit total: Tally,
  departure: Departure,
  rows: OutcomeRows,
  nights: BlockNights,
) {
  spec numbers = nights.counted()
  claim every driver: Duty, hauler: Duty, earlier: Played {
    if shows(rows, departure, driver, hauler, nights)
        and (old total).is_of(driver, hauler, earlier.numbers) {
      total.is_of(driver, hauler, earlier.numbers + numbers)
    }
  } by {
    nights_add_up(driver, earlier.numbers, numbers)
    nights_add_up(hauler, earlier.numbers, numbers)
  }

  home = first_lanes(rows.driver_home, nights.used)
  counted = first_lanes_mask(nights.used)
  stranded = lanes_where(k => rows.stranded[k] != 0) & counted
  home_late = lanes_where(k => rows.driver_home[k] > u16(departure.load.home_by)) & counted
  load_late = lanes_where(k => rows.load_arrives[k] > u16(departure.load.due)) & counted
  driver_minutes = sum_first_lanes(rows.driver_home, nights.used) - nights.used * departure.leaves
  load_minutes = sum_first_lanes(rows.load_arrives, nights.used) - nights.used * departure.leaves
  prove every driver: Duty, hauler: Duty {
    if shows(rows, departure, driver, hauler, nights) {
      stranded.count_ones() == driver.stranded(numbers)
        and home_late.count_ones() == driver.home_late(numbers)
        and load_late.count_ones() == hauler.load_late(numbers)
        and driver_minutes == driver.driver_minutes(numbers)
        and load_minutes == hauler.load_minutes(numbers)
    }
  } by {
    count_nights(stranded, numbers, number => driver.ending(number).is_stranded)
    count_nights(home_late, numbers, number => driver.ending(number).home > driver.own.load.home_by)
    count_nights(
      load_late,
      numbers,
      number => hauler.ending(number).delivers > hauler.hauled.load.due,
    )
    sum_nights(
      rows.driver_home,
      departure.leaves,
      numbers,
      number => driver.ending(number).home - driver.own.leaves,
    )
    sum_nights(
      rows.load_arrives,
      departure.leaves,
      numbers,
      number => hauler.ending(number).delivers - hauler.hauled.leaves,
    )
  }

  total.stranded += stranded.count_ones()
  total.home_late += home_late.count_ones()
  total.load_late += load_late.count_ones()
  total.driver_minutes += driver_minutes
  total.load_minutes += load_minutes
  note_latest(edit total, home, nights)
  prove every driver: Duty, hauler: Duty, earlier: Played {
    if shows(rows, departure, driver, hauler, nights)
        and (old total).has_worst_of(driver, earlier.numbers) {
      total.has_worst_of(driver, earlier.numbers + numbers)
    }
  } by {
    prove every k, number in numbers { not total.is_beaten_by(driver.ending(number).home, number) }
    prove every k in 0..width {
      home[k] == 0
        or (numbers.get(k) == nights.numbers[k]
          and home[k] == driver.ending(nights.numbers[k]).home)
    }
  }
}

inline fn note_latest(edit total: Tally, home: Row, nights: BlockNights) {
  spec numbers = nights.numbers
  claim every k in 0..width { not total.is_beaten_by(home[k], numbers[k]) }
  claim total == old total
    or (has_lane(total, home, numbers)
      and (old total).is_beaten_by(total.latest_home, total.worst_night))

  record = u16(min(total.latest_home, u16.max_value()))
  if not any_lane(k => home[k] >= record) { return }
  var latest: u16 = 0
  for k in 0..width { latest = max(latest, home[k]) }
  prove (every k in 0..width { home[k] <= latest }) and any k in 0..width { home[k] == latest }

  var worst = lanes_where(k => home[k] == latest)
  while worst != 0 {
    invariant every k in 0..width {
      if has_bit(worst, k) {
        home[k] == latest
      } else {
        home[k] != latest or not total.is_beaten_by(latest, numbers[k])
      }
    }

    total.note_home(latest, nights.numbers[masks.first_set_bit(worst)])
    worst = masks.clear_first_set_bit(worst)
  }
}
