// Why giving way leaves nobody out, and why the order of the rows doesn't change which apply.
part of tables

// Each row that takes the applicant gives way to fewer rows than the last, so one of them applies.
proof fn some_row_applies(table: Table, at: Int, applicant: Applicant) {
  require 0 <= at < table.rows.size, table.rows[at].matches(applicant)
  claim any row in table.rows { table.applies(row, applicant) }
  decreases table.rows.count(other => table.gives_way(table.rows[at], other))

  row = table.rows[at]
  if table.rows.find_where(other => table.gives_way(row, other) and other.matches(applicant))
      is some(next) {
    prove every other in table.rows {
      if table.gives_way(table.rows[next], other) { table.gives_way(row, other) }
    } by {
      precedence.carries_through(table.rows, row, table.rows[next], other)
    }

    some_row_applies(table, next, applicant)
  }
}

pub proof fn still_applies(table: Table, moved: Table, row: Row, same: Row, applicant: Applicant) {
  require table.has_rows_of(moved)
  claim if same.is_same_as(row) and table.applies(row, applicant) { moved.applies(same, applicant) }

  prove every other in moved.rows {
    every original in table.rows {
      if same.is_same_as(row) and original.is_same_as(other) and moved.gives_way(same, other) {
        table.gives_way(row, original)
      }
    }
  } by {
    precedence.order_does_not_matter(moved.rows, table.rows, same, other, row, original)
  }
}
