import random

fn assign(rows: Size, columns: Size, costs: [Int]) -> List<u32?> {
  least = costs.min() else 0
  graph.min_cost_assignment(rows, columns, costs.map(cost => u32(cost - least)))
}

test "the second row outbids the first" {
  // The first row takes column 0 for 1, and is then pushed to column 1 for 4.
  expect ceilings(2, 3, [1, 4, 9, 2, 8, 9]) == [1, 4, 4, 2, 5, 5]
}

// The two versions would agree without this. It shows that hiding costs from the library leaves
// ties as the library alone would break them.
test "costs above their ceilings have no say, even in how ties are broken" (seed: u64) {
  var rng = random.new(seed)
  for _ in 0..20 {
    rows = rng.below(20)
    columns = rng.below(20)
    spread = [2, 5, 30, 1000][rng.below(4)]
    offsets = List.filled_by(columns, _ => rng.below(spread))
    costs = List.filled_by(rows * columns, i => offsets[i % columns] - rng.below(spread))
    limits = ceilings(rows, columns, costs)
    changed = List.filled_by(costs.size, i => {
      expect costs[i] >= limits[i]
      if costs[i] > limits[i] { limits[i] + 1 + rng.below(spread) } else { costs[i] }
    })

    expect assign(rows, columns, changed) == assign(rows, columns, costs)
    expect ceilings(rows, columns, changed) == limits
  }
}

// Both sets of costs show the library the very same numbers, so it can't tell them apart.
fn expect_alike(rows: Size, columns: Size, costs: [Int], change: fn(Int) -> Int) {
  limits = ceilings(rows, columns, costs)
  changed =
    List.filled_by(costs.size, i => if costs[i] > limits[i] { change(limits[i]) } else { costs[i] })
  expect with_a_say(changed, ceilings(rows, columns, changed)) == with_a_say(costs, limits)
}

test "the library isn't shown a cost above its ceiling, in any small problem" {
  for (rows, columns, choices) in [(2, 3, 3), (3, 2, 3), (3, 3, 2), (2, 2, 5)] {
    for number in 0..choices.pow(rows * columns) {
      costs = List.filled_by(rows * columns, i => -(number / choices.pow(i) % choices))
      expect_alike(rows, columns, costs, _ => 0)
      expect_alike(rows, columns, costs, limit => limit + 1)
    }
  }
}

test "nor is it in larger ones that are full of ties" (seed: u64) {
  var rng = random.new(seed)
  for spread in [2, 3, 5, 30, 1000] {
    (rows, columns) = (rng.below(20), rng.below(20))
    offsets = List.filled_by(columns, _ => rng.below(spread))
    costs = List.filled_by(rows * columns, i => -offsets[i % columns] - rng.below(spread))
    expect_alike(rows, columns, costs, limit => rng.between(limit + 1, 0))
  }
}
