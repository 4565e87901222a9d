// Sorts the nights into tiers, with the worst traffic first. A floor knows nothing of the jams
// after the swap, so those are the nights on which playing a relay tells the most. The order only
// affects how soon a poor relay is dropped.
import parallel
import ./depot { Depot }
import ./lanes
import ./nights { NightSet, numbered }
import ./traffic { Traffic }

// Any later nights are left in their order, so that memory doesn't grow with their number.
const most_sorted = 1 << 18

// Where each tier ends, in fortieths of the nights.
const tier_ends = [1, 2, 4, 8, 13, 20, 29, 40]

// A tier is a whole number of these, which keeps the lanes and a few cores busy.
pub const step_nights = 4 * lanes.width

spec fn nights_of(tiers: [NightSet]) -> [Size] { tiers.flat_map(tier => tier.all()) }

spec fn widened(numbers: [u32]) -> [Size] { numbers.map(number => Size(number)) }

pub fn sort_nights(
  depot: Depot,
  traffic: Traffic,
  nights: Size,
  step: Size = step_nights,
  sort_limit: Size = most_sorted,
) -> List<NightSet> {
  require step > 0

  // Every night is in exactly one tier.
  claim is_permutation(nights_of(result), numbered(1, nights))

  sorted_count = min(nights, sort_limit)
  hardness = parallel.filled_by(sorted_count, i => night_hardness(depot, traffic, i + 1))
  var numbers = List.filled_by(sorted_count, i => u32(i + 1))
  prove widened(numbers) == numbered(1, sorted_count)
  numbers.sort_by_int(number => -hardness[number - 1])
  prove is_permutation(widened(numbers), numbered(1, sorted_count))

  var tiers = List<NightSet>(), start: Size = 0
  for i, fortieths in tier_ends {
    invariant start <= sorted_count and nights_of(tiers) == widened(numbers[..start])
    invariant i < tier_ends.size or start == sorted_count

    end = min((sorted_count * fortieths).ceil_div(40).round_up(step), sorted_count)
    if end <= start { continue }
    tiers.push(:listed(copy numbers[start..end]))
    start = end
  }

  prove nights == sorted_count
    or numbered(1, nights)
      == numbered(1, sorted_count) + numbered(sorted_count + 1, nights - sorted_count)
  if nights > sorted_count { tiers.push(:range(sorted_count + 1, nights - sorted_count)) }
  tiers
}

// A delay of two hours spoils a night about as surely as any longer one.
fn night_hardness(depot: Depot, traffic: Traffic, number: Size) -> Int {
  key = traffic.night_key(number)
  var hardness = 0
  for id in 0..depot.jams.size {
    if traffic.jams[id].draw(key) is some(jam) { hardness += min(jam.delay, 120) * jam.lasts }
  }

  hardness
}
