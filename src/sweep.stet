// The vector version of tally.stet, on all cores.
import masks
import ./block { Block, OutcomeRows, blank_outcomes }
import ./depot { Depot, Load }
import ./lanes { any_lane, count_lanes, first_lanes, lanes_where, sum_lanes, width }
import ./lineup { Lineup }
import ./nights { BlockNights, NightSet }
import ./sweeper { Sweeper }
import ./tally { Tallies, Tally }
import ./traffic { Night, Traffic }
import ./trip { Trip }

// Every core has tallies and first legs of its own, so a lineup has at most this many trips.
pub const chunk_trips = 2048

pub fn play_all(
  edit sweeper: Sweeper,
  trips: [Trip],
  nights: NightSet,
  chunk_size: Size = chunk_trips,
) -> List<Tallies> {
  depot = sweeper.depot
  var played = List<Tallies>()
  for chunk in trips.chunks(chunk_size) {
    lineup = Lineup.of(depot, chunk)
    played.append(
      sweeper.fold(
        lineup,
        nights,
        List.filled(chunk.size, [Tally {}; 2]),
        (edit all, traffic, block, numbers) => {
          add_block(edit all, depot, traffic, lineup, chunk, block, numbers)
        },
        (edit all, more) => {
          for i, tallies in more { tally.join(edit all[i], tallies) }
        },
      )
    )
  }

  played
}

pub simd fn add_block(
  edit all: [Tallies],
  depot: Depot,
  traffic: Traffic,
  lineup: Lineup,
  trips: [Trip],
  block: Block,
  nights: BlockNights,
) {
  proved require block.is_started(depot, lineup), block.plays(traffic, nights.numbers)

  var rows = blank_outcomes(), plain_nights = List<Night>()
  for i, trip in trips {
    if not block.play(depot, lineup, trip, edit rows) {
      if plain_nights.is_empty() {
        plain_nights = nights.numbers[..nights.used].map(number => traffic.night(number))
      }

      for k, night in plain_nights {
        tally.add_night(edit all[i], depot, trip, night, nights.numbers[k])
      }

      continue
    }

    match trip {
      :alone(load) => add_rows(edit all[i][0], depot.loads[load], rows[0], nights)
      :relay(relay) => {
        add_rows(edit all[i][0], depot.loads[relay.outbound], rows[0], nights)
        add_rows(edit all[i][1], depot.loads[relay.inbound], rows[1], nights)
      }
    }
  }
}

inline fn add_rows(edit total: Tally, load: Load, rows: OutcomeRows, nights: BlockNights) {
  home = first_lanes(rows.driver_home, nights.used)
  arrives = first_lanes(rows.load_arrives, nights.used)
  stranded = first_lanes(rows.stranded, nights.used)
  total.stranded += count_lanes(k => stranded[k] != 0)
  total.home_late += count_lanes(k => home[k] > u16(load.home_by))
  total.load_late += count_lanes(k => arrives[k] > u16(load.due))
  total.driver_minutes += sum_lanes(home) - nights.used * load.leaves
  total.load_minutes += sum_lanes(arrives) - nights.used * load.leaves

  record = u16(min(total.latest_home, u16.max_value()))
  if not any_lane(k => home[k] >= record) { return }
  var latest: u16 = 0
  for k in 0..width { latest = max(latest, home[k]) }
  var worst = lanes_where(k => home[k] == latest)
  while worst != 0 {
    total.note_home(latest, nights.numbers[masks.first_set_bit(worst)])
    worst = masks.clear_first_set_bit(worst)
  }
}
