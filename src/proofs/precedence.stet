// Why Warshall's algorithm finds just the rows that a row gives way to, and why their order does
// not matter.
part of precedence

pub proof fn carries_through(rows: [Row], a: Row, b: Row, c: Row) {
  require any row in rows { identical(row, b) }
  claim if gives_way(rows, a, b) and gives_way(rows, b, c) { gives_way(rows, a, c) }

  prove every first: Steps {
    every second: Steps {
      if gives_way_within(rows, a, b, first.count) and gives_way_within(rows, b, c, second.count) {
        gives_way(rows, a, c)
      }
    }
  } by {
    steps_add_up(rows, a, b, c, first.count, second.count)
  }
}

proof fn steps_add_up(rows: [Row], a: Row, b: Row, c: Row, first: Int, second: Int) {
  require any row in rows { identical(row, b) }
  claim if gives_way_within(rows, a, b, first) and gives_way_within(rows, b, c, second) {
    gives_way_within(rows, a, c, max(first, 0) + max(second, 0) + 1)
  }

  decreases max(first, 0)

  more_steps_will_do(rows, b, c, second, max(first, 0) + max(second, 0))
  if first > 0 {
    prove every next in rows {
      if gives_way_within(rows, next, b, first - 1) and gives_way_within(rows, b, c, second) {
        gives_way_within(rows, next, c, first + max(second, 0))
      }
    } by {
      steps_add_up(rows, next, b, c, first - 1, second)
    }
  }
}

proof fn more_steps_will_do(rows: [Row], a: Row, b: Row, steps: Int, more: Int) {
  require steps <= more
  claim if gives_way_within(rows, a, b, steps) { gives_way_within(rows, a, b, more) }
  decreases max(steps, 0)

  if steps > 0 {
    prove every next in rows {
      if gives_way_within(rows, next, b, steps - 1) { gives_way_within(rows, next, b, more - 1) }
    } by {
      more_steps_will_do(rows, next, b, steps - 1, more - 1)
    }
  }
}

// The sets have each row that's given way to directly, and none that isn't given way to at all.
spec fn are_partly_filled(stronger: [BitSet], rows: [Row]) -> Bool {
  stronger.size == rows.size and every at in 0..rows.size {
    (every other in 0..rows.size {
      if gives_way_directly(rows[at], rows[other]) { stronger[at].has(other) }
    })
      and every other: Int {
        if stronger[at].has(other) {
          0 <= other < rows.size and gives_way(rows, rows[at], rows[other])
        }
      }
  }
}

// The sets carry through each of the first `count` rows.
spec fn carry_through(stronger: [BitSet], count: Int) -> Bool {
  count <= stronger.size and every at in 0..stronger.size {
    every middle in 0..count {
      every other: Int {
        if stronger[at].has(middle) and stronger[middle].has(other) { stronger[at].has(other) }
      }
    }
  }
}

proof fn none_is_missed(stronger: [BitSet], rows: [Row], at: Int, other: Int, steps: Int) {
  require are_partly_filled(stronger, rows), carry_through(stronger, rows.size)
  require 0 <= at < rows.size, 0 <= other < rows.size
  claim if gives_way_within(rows, rows[at], rows[other], steps) { stronger[at].has(other) }
  decreases max(steps, 0)

  if steps > 0 {
    prove every next in 0..rows.size {
      if gives_way_within(rows, rows[next], rows[other], steps - 1) { stronger[next].has(other) }
    } by {
      none_is_missed(stronger, rows, next, other, steps - 1)
    }
  }
}

pub proof fn order_does_not_matter(
  rows: [Row],
  moved: [Row],
  a: Row,
  b: Row,
  same_a: Row,
  same_b: Row,
) {
  require every row in rows {
    any same in moved { same.is_same_as(row) }
  }

  require same_a.is_same_as(a), same_b.is_same_as(b)
  claim if gives_way(rows, a, b) { gives_way(moved, same_a, same_b) }

  prove every steps: Steps {
    if gives_way_within(rows, a, b, steps.count) {
      gives_way_within(moved, same_a, same_b, steps.count)
    }
  } by {
    steps_can_be_moved(rows, moved, a, b, same_a, same_b, steps.count)
  }
}

proof fn steps_can_be_moved(
  rows: [Row],
  moved: [Row],
  a: Row,
  b: Row,
  same_a: Row,
  same_b: Row,
  steps: Int,
) {
  require every row in rows {
    any same in moved { same.is_same_as(row) }
  }

  require same_a.is_same_as(a), same_b.is_same_as(b)
  claim if gives_way_within(rows, a, b, steps) { gives_way_within(moved, same_a, same_b, steps) }
  decreases max(steps, 0)

  if steps > 0 {
    prove every next in rows {
      every same in moved {
        if same.is_same_as(next) and gives_way_within(rows, next, b, steps - 1) {
          gives_way_within(moved, same, same_b, steps - 1)
        }
      }
    } by {
      steps_can_be_moved(rows, moved, next, b, same, same_b, steps - 1)
    }
  }
}
