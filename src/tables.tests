import ./ranked_world { Drawn, on_loops, rows_of, with_any_loops, without_loops }
import ./small_world { everyone, position_of }

fn refused_rows(rows: [Row]) -> List<Int> {
  _ = Table.of(everyone(), rows) catch e { return e.rows.map(row => position_of(row)) }
  []
}

test "each row on a loop is refused, and no other" (drawn: List<Drawn>) {
  rules = with_any_loops(drawn)
  expect refused_rows(rows_of(rules)) == on_loops(rules)
  expect refused_rows(rows_of(without_loops(drawn))).is_empty()
}
