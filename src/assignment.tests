import random

fn assign(rows: Size, columns: Size, costs: [Int]) -> List<u32?> {
  least = costs.min() else 0
  graph.min_cost_assignment(rows, columns, costs.map(cost => u32(cost - least)))
}

test "the second row outbids the first" {
  // The first row takes column 0 for 1, and is then pushed to column 1 for 4.
  expect find_ceilings(2, 3, [1, 4, 9, 2, 8, 9]) == [1, 4, 4, 2, 5, 5]
}

// The two versions would agree without this. It shows that hiding costs from the library leaves
// ties as the library alone would break them.
test "costs above their ceilings have no say, even in how ties are broken" (seed: u64) {
  var rng = random.new(seed)
  for _ in 0..20 {
    rows = rng.below(20)
    columns = rng.below(20)
    spread = [2, 5, 30, 1000][rng.below(4)]
    offsets = List.filled_by(columns, _ => rng.below(spread))
    costs = List.filled_by(rows * columns, i => offsets[i % columns] - rng.below(spread))
    ceilings = find_ceilings(rows, columns, costs)
    changed = List.filled_by(costs.size, i => {
      expect costs[i] >= ceilings[i]
      if costs[i] > ceilings[i] { ceilings[i] + 1 + rng.below(spread) } else { costs[i] }
    })

    expect assign(rows, columns, changed) == assign(rows, columns, costs)
    expect find_ceilings(rows, columns, changed) == ceilings
  }
}

// Both sets of costs show the library the very same numbers, so it can't tell them apart.
fn expect_alike(rows: Size, columns: Size, costs: [Int], change: fn(Int) -> Int) {
  ceilings = find_ceilings(rows, columns, costs)
  changed = List.filled_by(costs.size, i => if costs[i] > ceilings[i] {
    change(ceilings[i])
  } else {
    costs[i]
  })

  expect with_a_say(changed, find_ceilings(rows, columns, changed)) == with_a_say(costs, ceilings)
}

test "the library isn't shown a cost above its ceiling, in any small problem" {
  for (rows, columns, choices) in [(2, 3, 3), (3, 2, 3), (3, 3, 2), (2, 2, 5)] {
    for number in 0..choices.pow(rows * columns) {
      costs = List.filled_by(rows * columns, i => -(number / choices.pow(i) % choices))
      expect_alike(rows, columns, costs, _ => 0)
      expect_alike(rows, columns, costs, ceiling => ceiling + 1)
    }
  }
}

test "the library isn't shown a cost above its ceiling, in larger problems full of ties" (
  seed: u64,
) {
  var rng = random.new(seed)
  for spread in [2, 3, 5, 30, 1000] {
    (rows, columns) = (rng.below(20), rng.below(20))
    offsets = List.filled_by(columns, _ => rng.below(spread))
    costs = List.filled_by(rows * columns, i => -offsets[i % columns] - rng.below(spread))
    expect_alike(rows, columns, costs, ceiling => rng.between(ceiling + 1, 0))
  }
}

// The lowest cost, and then the lowest tie cost, of giving each row a column from those in `free`.
fn lowest(costs: [List<(Int, Int)>], free: [Size]) -> (Int, Int) {
  if costs.is_empty() or free.is_empty() { return (0, 0) }
  var options = free.map(column => {
    rest = lowest(costs[1..], free.filter(other => other != column))
    (costs[0][column].0 + rest.0, costs[0][column].1 + rest.1)
  })

  if costs.size > free.size { options.push(lowest(costs[1..], free)) }
  options.min() else panic("a column is free")
}

test "a tie goes to the lowest tie costs, and those above their ceilings have no say" (seed: u64) {
  var rng = random.new(seed)
  for spread in [1, 2, 3, 5, 30] {
    (rows, columns) = (rng.below(6), rng.below(6))
    costs = List.filled_by(rows * columns, _ => -rng.below(spread))
    ties = List.filled_by(costs.size, _ => 6000 * rng.between(-2, 2))
    var solution = solve(rows, columns, costs)
    before = copy solution.columns
    solution.break_ties(costs, ties)

    both = List.filled_by(rows, row => {
      List.filled_by(
        columns,
        column => (costs[row * columns + column], ties[row * columns + column]),
      )
    })

    best = lowest(both, List.filled_by(columns, column => Size(column)))
    expect (total(solution.columns, columns, costs), total(solution.columns, columns, ties)) == best
    if total(before, columns, ties) == best.1 { expect solution.columns == before }

    ceilings = find_ceilings(rows, columns, costs)
    hidden = List.filled_by(costs.size, i => if costs[i] > ceilings[i] { 0 } else { costs[i] })
    var other = solve(rows, columns, hidden)
    other.break_ties(hidden, List.filled_by(costs.size, i => if costs[i] > ceilings[i] {
      -12_000
    } else {
      ties[i]
    }))

    expect other.columns == solution.columns
  }
}
