// The vector version of tally.stet, on all cores.
import parallel
import ./block { Block, OutcomeRows, blank_outcomes }
import ./depot { Depot, Load }
import ./lanes { Row, count_lanes, sum_lanes, width }
import ./lineup { Lineup }
import ./tally { Tallies, Tally }
import ./traffic { Traffic }
import ./trip { Trip }

// Only a batch of nights is kept at a time, so memory doesn't grow with their number.
const batch_nights = 8 * width

// One core takes this many trips through a block, while the block's traffic is in its cache.
const chunk_trips = 128

pub fn play_all(depot: Depot, traffic: Traffic, trips: [Trip], nights: Size) -> List<Tallies> {
  var all = List.filled(trips.size, [Tally {}; 2])
  lineup = Lineup.of(depot, trips)
  for done in 0..nights by batch_nights {
    block_count = min(nights - done, batch_nights).ceil_div(width)
    blocks = parallel.filled_by(block_count, i => {
      var numbers: lanes.NightNumbers = [0; width]
      for k in 0..width { numbers[k] = done + i * width + k + 1 }
      Block(depot, traffic, lineup, numbers)
    })

    all.parallel_chunks(chunk_trips, (start, edit chunk) => {
      part = trips[start..start + chunk.size]
      for i, block in blocks {
        add_block(edit chunk, depot, traffic, lineup, part, block, done + i * width + 1, nights)
      }
    })
  }

  all
}

simd fn add_block(
  edit all: [Tallies],
  depot: Depot,
  traffic: Traffic,
  lineup: Lineup,
  trips: [Trip],
  block: Block,
  first_night: Size,
  last_night: Size,
) {
  // The last block may run past the last night. Those lanes are played, but not counted.
  used = min(last_night - first_night + 1, width)
  var rows = blank_outcomes()
  for i, trip in trips {
    if not block.play(depot, lineup, trip, edit rows) {
      for k in 0..used {
        tally.add_night(edit all[i], depot, trip, traffic.night(first_night + k), first_night + k)
      }

      continue
    }

    match trip {
      :alone(load) => add_rows(edit all[i][0], depot.loads[load], rows[0], first_night, used)
      :relay(relay) => {
        add_rows(edit all[i][0], depot.loads[relay.outbound], rows[0], first_night, used)
        add_rows(edit all[i][1], depot.loads[relay.inbound], rows[1], first_night, used)
      }
    }
  }
}

inline fn add_rows(
  edit total: Tally,
  load: Load,
  rows: OutcomeRows,
  first_night: Size,
  used: Size,
) {
  home = first_lanes(rows.driver_home, used)
  arrives = first_lanes(rows.load_arrives, used)
  stranded = first_lanes(rows.stranded, used)
  total.stranded += count_lanes(k => stranded[k] != 0)
  total.home_late += count_lanes(k => home[k] > u16(load.home_by))
  total.load_late += count_lanes(k => arrives[k] > u16(load.due))
  total.driver_minutes += sum_lanes(home) - used * load.leaves
  total.load_minutes += sum_lanes(arrives) - used * load.leaves

  latest = u16(min(total.latest_home, u16.max_value()))
  if count_lanes(k => home[k] > latest) > 0 {
    for k in 0..used { total.note_home(rows.driver_home[k], first_night + k) }
  }
}

// The row with zeros after its first `count` lanes.
inline fn first_lanes(row: Row, count: Size) -> Row {
  end = u16(count)
  var kept = row
  for k in 0..width {
    kept[k] = if u16(k) < end { row[k] } else { 0 }
  }

  kept
}
