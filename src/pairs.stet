// Gives each pair of an outbound id and an inbound one a position in a list. The ids may be those
// of loads or of departures. In either case the outbound ones come first, and the inbound ones
// follow.
//
// The list has a row for each outbound id and a column for each inbound one, as the assignment's
// costs do.
pub data Pairs { rows: Size, columns: Size }

pub fn Pairs.size(self) -> Size { @rows * @columns }

pub fn Pairs.at(self, row: Size, column: Size) -> Size { row * @columns + column }

pub fn Pairs.position(self, outbound: Size, inbound: Size) -> Size {
  @at(outbound, inbound - @rows)
}

// The outbound id and the inbound one.
pub fn Pairs.ids(self, position: Size) -> (Size, Size) {
  (position / @columns, @rows + position % @columns)
}

// A list with an item for each pair, made from its two ids.
pub inline fn Pairs.map<T: Owned>(self, item: fn(Size, Size) -> T) -> List<T> {
  var items = List<T>()
  items.reserve(@size())
  for outbound in 0..@rows {
    for inbound in @rows..@rows + @columns { items.push(item(outbound, inbound)) }
  }

  items
}

test "each pair has one position, which leads back to its ids" {
  pairs = Pairs { rows: each(0..4), columns: each(0..4) }
  all = pairs.map((outbound, inbound) => (outbound, inbound))
  expect all.size == pairs.size()
  for position, (outbound, inbound) in all {
    expect pairs.position(outbound, inbound) == position
    expect pairs.ids(position) == (outbound, inbound)
  }
}

expect Pairs { rows: 2, columns: 3 }.ids(4) == (1, 3)
