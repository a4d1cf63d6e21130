// Works out which rows each row gives way to, whether directly or through other rows.
part proofs/precedence

import bitset { BitSet }
import ./tables { Row }

// Whether the row's own cell says that it gives way to the other. The claims take this as a
// definition.
pub fn gives_way_directly(row: Row, other: Row) -> Bool {
  match row.gives_way_to {
    :named(names) => names.has(other.name)
    :all_but_fallbacks => other.gives_way_to is not :all_but_fallbacks
  }
}

// Giving way carries through, here by no more than `steps` rows in between.
pub spec fn gives_way_within(rows: [Row], row: Row, other: Row, steps: Int) -> Bool {
  decreases max(steps, 0)

  gives_way_directly(row, other)
    or (steps > 0 and any next in rows {
      gives_way_directly(row, next) and gives_way_within(rows, next, other, steps - 1)
    })
}

// Unlike a bare Int, this has no limit.
pub spec data Steps { count: Int }

pub spec fn gives_way(rows: [Row], row: Row, other: Row) -> Bool {
  opaque

  any steps: Steps { gives_way_within(rows, row, other, steps.count) }
}

// Each row has a set, which holds the positions of the rows that it gives way to.
pub spec fn are_stronger_rows(stronger: [BitSet], rows: [Row]) -> Bool {
  stronger.size == rows.size and every at in 0..rows.size {
    every other: Int {
      stronger[at].has(other) == (0 <= other < rows.size and gives_way(rows, rows[at], rows[other]))
    }
  }
}

// A row that's on a loop is in its own set.
pub fn stronger_rows(rows: [Row]) -> List<BitSet> {
  claim are_stronger_rows(result, rows)

  // This is Warshall's algorithm.
  var stronger = rows.map(row => directly_stronger(row, rows))
  for middle in 0..rows.size {
    invariant are_partly_filled(stronger, rows) and carry_through(stronger, middle)

    prove every row in rows {
      every other in rows {
        if gives_way(rows, row, rows[middle]) and gives_way(rows, rows[middle], other) {
          gives_way(rows, row, other)
        }
      }
    } by {
      carries_through(rows, row, rows[middle], other)
    }

    carry_past(edit stronger, middle)
  }

  prove every at in 0..rows.size {
    every other in 0..rows.size {
      every steps: Steps {
        if gives_way_within(rows, rows[at], rows[other], steps.count) { stronger[at].has(other) }
      }
    }
  } by {
    none_is_missed(stronger, rows, at, other, steps.count)
  }

  stronger
}

// Has each row that gives way to the middle one give way to all that it does.
fn carry_past(edit stronger: [BitSet], middle: Size) {
  require middle < stronger.size
  claim every at in 0..stronger.size {
    every other: Int {
      stronger[at].has(other)
        == ((old stronger)[at].has(other)
          or ((old stronger)[at].has(middle) and (old stronger)[middle].has(other)))
    }
  }

  beyond = copy stronger[middle]
  if beyond.is_empty() { return }
  for edit positions in stronger {
    if positions.has(middle) { positions.add_all(beyond) }
  }
}

fn directly_stronger(row: Row, rows: [Row]) -> BitSet {
  claim every at: Int {
    result.has(at) == (0 <= at < rows.size and gives_way_directly(row, rows[at]))
  }

  var positions = BitSet.new()
  if row.gives_way_to is :named(names) and names.is_empty() { return positions }
  for at, other in rows {
    if gives_way_directly(row, other) { positions.add(at) }
  }

  positions
}
