// The vector version of tally.stet, on all cores.
import parallel
import ./block { Block, OutcomeRows, blank_outcomes }
import ./depot { Depot, Load }
import ./lanes { Mask, bit, width }
import ./tally { Tallies, Tally }
import ./traffic { Traffic }
import ./trip { Trip }

// Only a batch of nights is kept at a time, so memory doesn't grow with their number.
const batch_nights = 16 * width

// One core takes this many trips through a block, while the block's traffic is in its cache.
const chunk_trips = 128

pub fn play_all(depot: Depot, traffic: Traffic, trips: [Trip], nights: Size) -> List<Tallies> {
  var all = List.filled(trips.size, [Tally {}; 2])
  for done in 0..nights by batch_nights {
    block_count = min(nights - done, batch_nights).ceil_div(width)
    blocks = parallel.filled_by(block_count, i => Block(depot, traffic, done + i * width + 1))
    all.parallel_chunks(chunk_trips, (start, edit chunk) => {
      for block in blocks {
        add_block(edit chunk, depot, trips[start..start + chunk.size], block, last_night: nights)
      }
    })
  }

  all
}

simd fn add_block(
  edit all: [Tallies],
  depot: Depot,
  trips: [Trip],
  block: Block,
  last_night: Size,
) {
  // The last block may run past the last night. Those lanes are played, but not counted.
  used = min(last_night - block.first_night + 1, width)
  var rows = blank_outcomes()
  for i, trip in trips {
    if not block.play(depot, trip, edit rows) {
      for k in 0..used {
        tally.add_night(edit all[i], depot, trip, block.nights[k], block.first_night + k)
      }

      continue
    }

    match trip {
      :alone(load) => add_rows(edit all[i][0], depot.loads[load], rows[0], block.first_night, used)
      :relay(relay) => {
        add_rows(edit all[i][0], depot.loads[relay.outbound], rows[0], block.first_night, used)
        add_rows(edit all[i][1], depot.loads[relay.inbound], rows[1], block.first_night, used)
      }
    }
  }
}

// The sums are of 32 numbers of 16 bits, so they can't wrap.
inline fn add_rows(
  edit total: Tally,
  load: Load,
  rows: OutcomeRows,
  first_night: Size,
  used: Size,
) {
  home_by = i16(load.home_by)
  due = i16(load.due)
  latest = i16(min(total.latest_home, i16.max_value()))
  var counted: Mask = 0, home_late: Mask = 0, load_late: Mask = 0, later: Mask = 0
  var home_sum: i32 = 0, arrival_sum: i32 = 0
  for k in 0..width {
    is_counted = i16(k) < i16(used)
    home: i16 = if is_counted { rows.driver_home[k] } else { 0 }
    arrives: i16 = if is_counted { rows.load_arrives[k] } else { 0 }
    counted |= bit(k, is_counted)
    home_late |= bit(k, home > home_by)
    load_late |= bit(k, arrives > due)
    later |= bit(k, home > latest)
    home_sum +%= i32(home)
    arrival_sum +%= i32(arrives)
  }

  total.stranded += (rows.stranded & counted).count_ones()
  total.home_late += home_late.count_ones()
  total.load_late += load_late.count_ones()
  total.driver_minutes += home_sum - used * load.leaves
  total.load_minutes += arrival_sum - used * load.leaves
  if later != 0 {
    for k in 0..used { total.note_home(rows.driver_home[k], first_night + k) }
  }
}
