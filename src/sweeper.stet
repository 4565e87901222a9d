// Takes blocks of nights through the cores. Each core holds one block at a time, so memory doesn't
// grow with the number of nights, and keeps that space from one sweep to the next.
import parallel
import ./block { Block }
import ./depot { Depot }
import ./lanes { width }
import ./lineup { Lineup }
import ./nights { BlockNights, NightSet }
import ./traffic { Traffic }

pub type Cores = Int where it >= 1

pub type Sweeper {
  pub readonly depot: read Depot,
  pub readonly traffic: Traffic,
  blocks: List<Block>,
}
  claim @traffic.is_for(@depot)

pub fn Sweeper.new(depot: Depot, seed: u64, cores: Cores) -> Sweeper {
  Sweeper { depot, traffic: Traffic(depot, seed), blocks: List.filled_by(cores, _ => Block(depot)) }
}

// Adds up something over all the nights' blocks, which come in no particular order.
pub inline fn Sweeper.fold<T: Owned + Copy>(
  edit self,
  lineup: Lineup,
  nights: NightSet,
  zero: T,
  add: pure fn(edit T, Traffic, Block, BlockNights),
  join: fn(edit T, T),
) -> T {
  proved require lineup.is_for(@depot)

  block_count = nights.count().ceil_div(width)
  parts = block_count.clamp(1, @blocks.size)
  var sums = List.filled(parts, zero)
  edit blocks = @blocks
  (depot, traffic) = (@depot, @traffic)
  parallel.each_index(parts, part => {
    edit sum = sums[part]
    edit block = blocks[part]

    // The hardest nights may come first, so the blocks are dealt out to and fro.
    for round in 0..block_count.ceil_div(parts) {
      index = round * parts + if round % 2 == 0 { part } else { parts - 1 - part }
      if index >= block_count { break }
      block_nights = nights.block(index)
      block.start(depot, traffic, lineup, block_nights.numbers)
      add(edit sum, traffic, block, block_nights)
    }
  })

  var total = sums.swap_remove(0)
  for sum in sums { join(edit total, sum) }
  total
}
