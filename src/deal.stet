// Deals blocks of nights out to the cores, so that each night goes to exactly one.
import ./lanes { width }
import ./nights { in_blocks }

// The hardest nights may come first, so the blocks are dealt out to and fro.
pub inline fn block_index(round: Int, part: Int, parts: Int) -> Int {
  claim result == dealt_index(round, part, parts)

  round * parts + if round % 2 == 0 { part } else { parts - 1 - part }
}

spec fn dealt_index(round: Int, part: Int, parts: Int) -> Int {
  round * parts + if round % 2 == 0 { part } else { parts - 1 - part }
}

// The nights that one part has been dealt after some rounds.
pub spec fn hand(numbers: [Size], rounds: Int, part: Int, parts: Int) -> [Size] {
  if rounds <= 0 { return [] }
  index = dealt_index(rounds - 1, part, parts)
  hand(numbers, rounds - 1, part, parts) + in_blocks(numbers, index, index + 1)
}

// The hands of the first `count` parts, one after another.
pub spec fn hands(numbers: [Size], rounds: Int, count: Int, parts: Int) -> [Size] {
  if count <= 0 { return [] }
  hands(numbers, rounds, count - 1, parts) + hand(numbers, rounds, count - 1, parts)
}

pub proof fn each_night_is_dealt_once(numbers: [Size], rounds: Int, parts: Int) {
  require rounds >= 0, parts >= 0, rounds * parts * width >= numbers.size
  claim is_permutation(hands(numbers, rounds, parts, parts), numbers)

  prove every number: Size {
    hands(numbers, rounds, parts, parts).count_of(number) == numbers.count_of(number)
  } by {
    whole_rounds(numbers, number, rounds, parts)
  }
}

proof fn whole_rounds(numbers: [Size], number: Size, rounds: Int, parts: Int) {
  require rounds >= 0, parts >= 0
  claim hands(numbers, rounds, parts, parts).count_of(number)
    == times_before(numbers, number, rounds * parts)

  if rounds == 0 {
    prove every count in 0..parts + 1 { hands(numbers, 0, count, parts).is_empty() }
  } else {
    whole_rounds(numbers, number, rounds - 1, parts)
    one_round(numbers, number, rounds - 1, parts, parts)
  }
}

// In any round, the first `count` parts get a run of blocks from one end or the other.
proof fn one_round(numbers: [Size], number: Size, round: Int, count: Int, parts: Int) {
  require round >= 0, 0 <= count <= parts

  spec first = round * parts + if round % 2 == 0 { 0 } else { parts - count }
  claim hands(numbers, round + 1, count, parts).count_of(number)
      - hands(numbers, round, count, parts).count_of(number)
    == times_before(numbers, number, first + count) - times_before(numbers, number, first)

  if count > 0 {
    one_round(numbers, number, round, count - 1, parts)
    one_block(numbers, number, dealt_index(round, count - 1, parts))
  }
}

proof fn one_block(numbers: [Size], number: Size, index: Int) {
  claim in_blocks(numbers, index, index + 1).count_of(number)
    == times_before(numbers, number, index + 1) - times_before(numbers, number, index)
}

spec fn times_before(numbers: [Size], number: Size, index: Int) -> Int {
  opaque

  in_blocks(numbers, 0, index).count_of(number)
}
