const example: [u8] = embed "../examples/tomei.json"

fn numbers_in(set: NightSet) -> List<Size> {
  match set {
    :range(first, count) => List.filled_by(count, i => first + i)
    :listed(numbers) => numbers.map(number => Size(number))
  }
}

test "every night is in exactly one tier" (nights: u8, step: u8, sort_limit: u8) {
  depot = Depot.read(example)
  tiers = sort_nights(depot, Traffic(depot, 1), nights, 1 + step % 20, sort_limit)
  expect tiers.all(tier => tier.count() > 0)
  expect tiers.flat_map(tier => numbers_in(tier)).sorted() == numbers_in(:range(1, nights))
}

test "the snowy night is in the first tier" {
  depot = Depot.read(example)
  tiers = sort_nights(depot, Traffic(depot, 1), 10_000)
  expect tiers.size == 8 and numbers_in(tiers[0]).has(7606)
}
