import ./ranked_world { Drawn, rows_of, stronger_than, with_any_loops }

test "giving way carries through, even around a loop" (drawn: List<Drawn>) {
  rules = with_any_loops(drawn)
  found = stronger_rows(rows_of(rules))
  expect found.size == rules.size
  for at, positions in found {
    expect positions.list().map(other => Int(other)) == stronger_than(rules, at)
  }
}
