// Takes blocks of nights through the cores. Each core holds one block at a time, so memory doesn't
// grow with the number of nights, and keeps that space from one sweep to the next.
import parallel
import ./block { Block }
import ./deal { hand, hands }
import ./depot { Depot }
import ./duty { Played }
import ./lanes { width }
import ./lineup { Lineup }
import ./nights { BlockNights, NightSet }
import ./traffic { Traffic }

pub type Cores = Int where it >= 1

pub type Sweeper {
  pub readonly depot: read Depot,
  pub readonly traffic: Traffic,
  blocks: List<Block>,
}
  claim @traffic.is_for(@depot)

pub fn Sweeper.new(depot: Depot, seed: u64, cores: Cores) -> Sweeper {
  Sweeper { depot, traffic: Traffic(depot, seed), blocks: List.filled_by(cores, _ => Block(depot)) }
}

// What's the same for every block of a sweep.
pub data Scene { depot: read Depot, traffic: read Traffic, lineup: read Lineup }

pub fn Sweeper.scene(self, lineup: Lineup) -> Scene {
  Scene { depot: @depot, traffic: @traffic, lineup }
}

// Adds up something over all the nights' blocks, which come in no particular order. `is_sum` says
// what's true of the sum of some nights, and is only used by the proof.
pub inline fn Sweeper.fold<T: Owned + Copy>(
  edit self,
  lineup: Lineup,
  nights: NightSet,
  zero: T,
  add: pure fn(edit T, Scene, Block, BlockNights),
  join: fn(edit T, T),
  is_sum: pure fn(T, Scene, ProofOnly<Played>) -> ProofOnly<Bool>,
) -> T {
  proved require lineup.is_for(@depot), is_sum(zero, @scene(lineup), played([]))
  claim any order: Played {
    is_permutation(order.numbers, nights.all())
      and is_sum(result, @scene(lineup), proof_only(order))
  }

  block_count = nights.count().ceil_div(width)
  parts = block_count.clamp(1, @blocks.size)
  rounds = block_count.ceil_div(parts)
  var sums = List.filled(parts, zero)
  edit blocks = @blocks
  scene = Scene { depot: @depot, traffic: @traffic, lineup }
  parallel.each_index(parts, part => {
    invariant sums.size == parts and every other, sum in sums {
      is_sum(
        sum,
        scene,
        played(if other < part { hand(nights.all(), rounds, other, parts) } else { [] }),
      )
    }

    add_hand(edit sums[part], edit blocks[part], scene, nights, rounds, part, parts, add, is_sum)
  })

  var total = sums.remove(0)
  for i, sum in sums {
    invariant is_sum(total, scene, played(hands(nights.all(), rounds, i + 1, parts)))

    join(edit total, sum)
  }

  spec order = Played { numbers: hands(nights.all(), rounds, parts, parts) }
  prove is_permutation(order.numbers, nights.all()) and is_sum(total, scene, proof_only(order)) by {
    deal.each_night_is_dealt_once(nights.all(), rounds, parts)
  }

  total
}

inline fn add_hand<T: Owned + Copy>(
  edit sum: T,
  edit block: Block,
  scene: Scene,
  nights: NightSet,
  rounds: Size,
  part: Size,
  parts: Size,
  add: pure fn(edit T, Scene, Block, BlockNights),
  _is_sum: pure fn(T, Scene, ProofOnly<Played>) -> ProofOnly<Bool>,
) {
  proved require scene.traffic.is_for(scene.depot), scene.lineup.is_for(scene.depot)
  spec was_zero = _is_sum(old sum, scene, played([]))
  claim not was_zero or _is_sum(sum, scene, played(hand(nights.all(), rounds, part, parts)))

  for round in 0..rounds {
    // The sum is of just the nights that this part has been dealt so far.
    invariant not was_zero or _is_sum(sum, scene, played(hand(nights.all(), round, part, parts)))

    index = deal.block_index(round, part, parts)
    if index * width >= nights.count() { continue }
    block_nights = nights.block(index)
    block.start(scene.depot, scene.traffic, scene.lineup, block_nights.numbers)
    add(edit sum, scene, block, block_nights)
  }
}

spec fn played(numbers: [Size]) -> ProofOnly<Played> { proof_only(Played { numbers }) }
