type Small = Int where 0 <= it <= 9

fn of_pairs(pairs: [(Int, Int)]) -> Numbers {
  Numbers.of(pairs.map(((first, last)) => Span { first, last }))
}

fn of_items(items: [Small]) -> Numbers {
  Numbers.of(items.map(item => Span { first: item, last: item }))
}

test "spans that touch or overlap are merged and put in order" {
  expect "{of_pairs([(7, 9), (1, 1), (3, 4), (5, 5), (8, 8)])}" == "1, 3..5, 7..9"
}

test "the ends of Int don't overflow" {
  (low, high) = (Int.min_value(), Int.max_value())
  expect of_pairs([(high, high), (low, low), (low, high - 1)]) == of_pairs([(low, high)])
  expect of_pairs([(high, high), (low, low)]).spans.size == 2
}

test "each operation agrees with a plain list" (a: List<Small>, b: List<Small>) {
  (left, right) = (of_items(a), of_items(b))
  expect left.union(right) == of_items(a + b)
  expect left.intersection(right) == of_items(a.filter(item => b.has(item)))
  expect left.overlaps(right) == a.any(item => b.has(item))
  expect left.includes(right) == b.all(item => a.has(item))
  expect left.lowest() == a.min().map(item => Int(item))
  expect left.highest() == a.max().map(item => Int(item))
}
