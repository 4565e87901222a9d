// Finds which costs of an assignment problem have a say in its answer.
//
// graph.min_cost_assignment adds one row at a time, and keeps a price on each row and column. It
// only ever follows an entry whose cost equals its two prices, so the most that those two come to
// is the entry's ceiling. The prices don't depend on how ties are broken, so they can be worked out
// here, though the library doesn't give them out.

// Returns each entry's ceiling, in the order of `costs`, which is row by row. Costs that are above
// their ceilings can be changed to any others that are, and the assignment stays the very same.
pub fn ceilings(rows: Size, columns: Size, costs: [Int]) -> List<Int> {
  require costs.size == rows * columns

  // The library works along the shorter side too.
  if rows <= columns { return add_rows(rows, columns, costs) }
  transposed(columns, rows, add_rows(columns, rows, transposed(rows, columns, costs)))
}

fn transposed(rows: Size, columns: Size, items: [Int]) -> List<Int> {
  var turned = List<Int>()
  for column in 0..columns {
    for row in 0..rows { turned.push(items[row * columns + column]) }
  }

  turned
}

const far = Int.max_value()

// A column that the search for a free one has gone through, and the row that it then went on to.
data Step { column: Size, row: Size, distance: Int }

simd fn add_rows(rows: Size, columns: Size, costs: [Int]) -> List<Int> {
  var highest = List.filled(costs.size, Int.min_value())
  var row_prices = List.filled(rows, 0), column_prices = List.filled(columns, 0)
  var row_in = List<Size?>.filled(columns, none), column_of = List<Size>.filled(rows, 0)
  var search = Search.new(columns), steps = List<Step>()
  for added in 0..rows {
    // Dijkstra's algorithm finds the cheapest chain of moves that ends in a free column.
    search.restart()
    steps.clear()
    var row = added, column: Size = 0, distance = 0
    loop {
      (column, distance) =
        search.extend(row, distance - row_prices[row], costs.chunk(row, columns), column_prices)
      row = row_in[column] else break
      steps.push(Step { column, row, distance })
    }

    row_prices[added] = distance
    for step in steps {
      row_prices[step.row] += distance - step.distance
      column_prices[step.column] -= distance - step.distance
    }

    // A column's price only falls, so only these rows can have reached new ceilings.
    raise(edit highest.chunk(added, columns), distance, column_prices)
    for step in steps {
      raise(edit highest.chunk(step.row, columns), row_prices[step.row], column_prices)
    }

    loop {
      moved = search.reached_from[column]
      row_in[column] = moved
      column = replace(edit column_of[moved], column)
      if moved == added { break }
    }
  }

  highest
}

inline fn raise(edit highest: [Int], row_price: Int, column_prices: [Int]) {
  require highest.size == column_prices.size

  for j in 0..highest.size { highest[j] = max(highest[j], row_price + column_prices[j]) }
}

// A column that's been gone through has `far` as both its distance and its floor, so it's never
// picked again.
type Search { distances: List<Int>, floors: List<Int>, reached_from: List<Int> }

fn Search.new(columns: Size) -> Search {
  zeros = List.filled(columns, 0)
  Search { distances: zeros, floors: zeros, reached_from: zeros }
}

inline fn Search.restart(edit self) {
  @distances.fill(far)
  @floors.fill(Int.min_value())
}

// Tries each move from one more row. Returns the nearest column that's left, and its distance.
inline fn Search.extend(
  edit self,
  row: Size,
  start: Int,
  costs: [Int],
  column_prices: [Int],
) -> (Size, Int) {
  require costs.size == column_prices.size, costs.size == @distances.size
  require costs.size == @floors.size, costs.size == @reached_from.size

  var nearest = far
  for j in 0..costs.size {
    distance = max(start + costs[j] - column_prices[j], @floors[j])
    @reached_from[j] = if distance < @distances[j] { row } else { @reached_from[j] }
    @distances[j] = min(distance, @distances[j])
    nearest = min(nearest, @distances[j])
  }

  column = @distances.find(nearest) else panic("there are at least as many columns as rows")
  @distances[column] = far
  @floors[column] = far
  (column, nearest)
}
