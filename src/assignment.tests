import graph
import random

fn assign(rows: Size, columns: Size, costs: [Int]) -> List<u32?> {
  least = costs.min() else 0
  graph.min_cost_assignment(rows, columns, costs.map(cost => u32(cost - least)))
}

test "the second row outbids the first" {
  // The first row takes column 0 for 1, and is then pushed to column 1 for 4.
  expect ceilings(2, 3, [1, 4, 9, 2, 8, 9]) == [1, 4, 4, 2, 5, 5]
}

// This also watches for a release of the library that works in another way.
test "costs above their ceilings have no say, even in how ties are broken" (seed: u64) {
  var rng = random.new(seed)
  for _ in 0..20 {
    rows = rng.below(20)
    columns = rng.below(20)
    spread = [2, 5, 30, 1000][rng.below(4)]
    offsets = List.filled_by(columns, _ => rng.below(spread))
    costs = List.filled_by(rows * columns, i => offsets[i % columns] - rng.below(spread))
    limits = ceilings(rows, columns, costs)
    changed = List.filled_by(costs.size, i => {
      expect costs[i] >= limits[i]
      if costs[i] > limits[i] { limits[i] + 1 + rng.below(spread) } else { costs[i] }
    })

    expect assign(rows, columns, changed) == assign(rows, columns, costs)
    expect ceilings(rows, columns, changed) == limits
  }
}
