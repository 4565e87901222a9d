// Solves an assignment problem, and finds which of its costs have a say in the answer.
//
// Prices are found by adding one row at a time, with a price on each row and column. No entry ever
// costs less than its two prices, and the most that those two come to is the entry's ceiling. An
// entry above its ceiling has had no effect on a price, and is in no cheapest assignment.
import graph

// An entry's two prices come to no more than its cost, and all the prices to the cheapest total.
pub data Prices { rows: List<Int>, columns: List<Int> }

pub data Solution { columns: List<u32?>, prices: Prices }

// Gives each row its own column, as far as there are enough. No cost may be above 0.
pub fn solve(rows: Size, columns: Size, costs: [Int]) -> Solution {
  (ceilings, prices) = appraise(rows, columns, costs)
  Solution {
    columns: graph.min_cost_assignment(rows, columns, with_a_say(costs, ceilings)),
    prices,
  }
}

// The costs that the library is shown. Those above their ceilings are all made 0 first, so however
// it breaks ties, they can't be what decides.
fn with_a_say(costs: [Int], ceilings: [Int]) -> List<u32> {
  require costs.size == ceilings.size

  shown = List.filled_by(costs.size, i => if costs[i] > ceilings[i] { 0 } else { costs[i] })
  least = shown.min() else 0
  shown.map(cost => u32(cost - least))
}

// Changes to a cheapest assignment with the lowest total of `tie_costs`, unless this is one.
//
// The cheapest are those whose entries cost just their two prices, and that leave out nothing on
// the longer side that has a price. So the library is shown a toll for breaking either rule, which
// is more than any tie costs could make up for. An entry above its ceiling still has no say.
pub fn Solution.break_ties(edit self, costs: [Int], tie_costs: [Int]) {
  (rows, columns) = (@prices.rows.size, @prices.columns.size)
  usable: List<Int?> = List.filled_by(costs.size, i => {
    is_usable = costs[i] == @prices.rows[i / columns] + @prices.columns[i % columns]
    if is_usable { tie_costs[i] } else { none }
  })

  ties = usable.filter_map(tie => tie)
  (least, most) = (ties.min() else 0, ties.max() else 0)
  toll = min(rows, columns) * (most - least) + 1
  shown = List.filled_by(costs.size, i => {
    price = if rows <= columns { @prices.columns[i % columns] } else { @prices.rows[i / columns] }
    entry = if usable[i] is some(tie) { tie - least } else { toll }
    u32(if price == 0 { entry + toll } else { entry })
  })

  other = graph.min_cost_assignment(rows, columns, shown)
  if total(other, columns, tie_costs) < total(@columns, columns, tie_costs) { @columns = other }
}

fn total(assigned: [u32?], columns: Size, costs: [Int]) -> Int {
  var sum = 0
  for row, choice in assigned {
    if choice is some(column) { sum += costs[row * columns + column] }
  }

  sum
}

// Returns each entry's ceiling, in the order of `costs`, which is row by row. Costs that are above
// their ceilings can be changed to any others that are, and the solution stays the very same.
pub fn find_ceilings(rows: Size, columns: Size, costs: [Int]) -> List<Int> {
  appraise(rows, columns, costs).0
}

fn appraise(rows: Size, columns: Size, costs: [Int]) -> (List<Int>, Prices) {
  require costs.size == rows * columns

  // Each line has to find an item, so the lines are along the shorter side.
  (lines, length) = (min(rows, columns), max(rows, columns))
  (line_step, item_step) = if rows <= columns { (columns, 1) } else { (1, columns) }
  groups = length.ceil_div(group_size)
  var grouped = List.filled(lines * groups, [far; group_size])
  for line in 0..lines {
    for i in 0..length {
      grouped[line * groups + i / group_size][i % group_size] =
        costs[line * line_step + i * item_step]
    }
  }

  (grouped_ceilings, prices) = add_rows(lines, groups, grouped)
  var ceilings = List.filled(costs.size, 0)
  for line in 0..lines {
    for i in 0..length {
      ceilings[line * line_step + i * item_step] =
        grouped_ceilings[line * groups + i / group_size][i % group_size]
    }
  }

  items = copy prices.columns[..length]
  if rows <= columns {
    (ceilings, Prices { rows: prices.rows, columns: items })
  } else {
    (ceilings, Prices { rows: items, columns: prices.rows })
  }
}

// Columns are worked on a vector at a time. Those that fill out the last one cost `far`.
const group_size = 8
type Group = [Int; group_size]

// Far more than any real cost. Prices and distances stay within a few times the spread of the real
// costs, so the wrapping operators below only leave out overflow guards.
const far = 1 << 60

// A column that the search for a free one has gone through, and the row that it then went on to.
data Step { column: Size, row: Size, distance: Int }

// What's known of a group of columns. One that the search has gone through has `far` as both its
// distance and its floor, so it's never picked again.
data Columns { price: Group, distance: Group, floor: Group, reached_from: Group }

simd fn add_rows(rows: Size, groups: Size, costs: [Group]) -> (List<Group>, Prices) {
  zeros: Group = [0; group_size]
  var ceilings = List.filled(costs.size, [-far; group_size])
  var columns = List.filled(groups, Columns {
    price: zeros,
    distance: zeros,
    floor: zeros,
    reached_from: zeros,
  })

  var row_prices = List.filled(rows, 0), steps = List<Step>()
  var row_in = List<Size?>.filled(groups * group_size, none), column_of = List<Size>.filled(rows, 0)
  for added in 0..rows {
    for edit group in columns {
      group.distance = [far; group_size]
      group.floor = [-far; group_size]
    }

    // Dijkstra's algorithm finds the cheapest chain of moves that ends in a free column.
    steps.clear()
    var row = added, column: Size = 0, distance = 0
    loop {
      (column, distance) =
        extend(edit columns, row, distance - row_prices[row], costs.chunk(row, groups))
      row = row_in[column] else break
      steps.push(Step { column, row, distance })
    }

    row_prices[added] = distance
    for step in steps {
      row_prices[step.row] += distance - step.distance
      columns[step.column / group_size].price[step.column % group_size] -= distance - step.distance
    }

    // A column's price only falls, so only these rows can have reached new ceilings.
    raise(edit ceilings.chunk(added, groups), distance, columns)
    for step in steps {
      raise(edit ceilings.chunk(step.row, groups), row_prices[step.row], columns)
    }

    loop {
      moved = columns[column / group_size].reached_from[column % group_size]
      row_in[column] = moved
      column = replace(edit column_of[moved], column)
      if moved == added { break }
    }
  }

  (ceilings, Prices { rows: row_prices, columns: columns.flat_map(group => copy group.price[..]) })
}

inline fn raise(edit ceilings: [Group], row_price: Int, columns: [Columns]) {
  require ceilings.size == columns.size

  for i, group in columns {
    for k in 0..group_size {
      ceilings[i][k] = max(ceilings[i][k], row_price +% group.price[k])
    }
  }
}

// Tries each move from one more row. Returns the nearest column that's left, and its distance.
inline fn extend(edit columns: [Columns], row: Size, start: Int, costs: [Group]) -> (Size, Int) {
  require costs.size == columns.size

  var nearest: Group = [far; group_size], nearest_group: Group = [0; group_size]
  for i, edit group in columns {
    for k in 0..group_size {
      through_row = max(start +% costs[i][k] -% group.price[k], group.floor[k])
      distance = min(through_row, group.distance[k])
      group.reached_from[k] = if through_row < group.distance[k] {
        row
      } else {
        group.reached_from[k]
      }

      group.distance[k] = distance
      nearest_group[k] = if distance < nearest[k] { i } else { nearest_group[k] }
      nearest[k] = min(nearest[k], distance)
    }
  }

  var least = far, column = far
  for k in 0..group_size { least = min(least, nearest[k]) }
  for k in 0..group_size {
    column =
      min(column, if nearest[k] == least { nearest_group[k] *% group_size +% k } else { far })
  }

  edit group = columns[column / group_size]
  group.distance[column % group_size] = far
  group.floor[column % group_size] = far
  (column, least)
}
