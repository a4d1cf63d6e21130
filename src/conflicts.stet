// Finds the pairs of rows that both apply to some applicant, and give them different outcomes.
import bitset { BitSet }
import ./groups { Applicant, Group }
import ./tables { Row, Table }
import ./unmatched

// `first` and `second` are positions in the table's rows.
pub data Conflict { first: Size, second: Size, example: Applicant }

pub spec fn Conflict.is_real(self, table: Table) -> Bool {
  @first < @second < table.rows.size
    and table.disagrees(table.rows[@first], table.rows[@second], @example)
}

pub spec fn Conflict.has_simplest_example(self, table: Table) -> Bool {
  @first < @second < table.rows.size and every other: Applicant {
    if table.disagrees(table.rows[@first], table.rows[@second], other) {
      @example.is_as_simple_as(other)
    }
  }
}

pub spec fn rows_agree(table: Table, first: Int, second: Int) -> Bool {
  if 0 <= first < second < table.rows.size {
    every applicant: Applicant {
      not table.disagrees(table.rows[first], table.rows[second], applicant)
    }
  }
}

pub spec fn has_pair(conflicts: [Conflict], first: Int, second: Int) -> Bool {
  conflicts.any(conflict => conflict.first == first and conflict.second == second)
}

pub spec fn are_in_order(conflicts: [Conflict]) -> Bool {
  every at, later in conflicts {
    every before in 0..at {
      (conflicts[before].second, conflicts[before].first) < (later.second, later.first)
    }
  }
}

pub fn find(table: Table) -> List<Conflict> {
  // There are no false alarms.
  claim every conflict in result { conflict.is_real(table) }
  claim every conflict in result { conflict.has_simplest_example(table) }

  // No pair is missed.
  claim every second in 0..table.rows.size {
    every first in 0..second {
      rows_agree(table, first, second) or has_pair(result, first, second)
    }
  }

  // No pair is repeated, since they're in order of their later row and then their earlier one.
  claim are_in_order(result)

  var conflicts = List<Conflict>()
  for second in 0..table.rows.size {
    invariant are_in_order(conflicts) and every conflict in conflicts { conflict.second < second }

    conflicts.append(with_earlier_rows(table, second))
  }

  conflicts
}

fn with_earlier_rows(table: Table, second: Size) -> List<Conflict> {
  require second < table.rows.size
  claim every conflict in result { conflict.is_real(table) }
  claim every conflict in result { conflict.has_simplest_example(table) }
  claim every first in 0..second {
    rows_agree(table, first, second) or has_pair(result, first, second)
  }

  claim are_in_order(result) and every conflict in result { conflict.second == second }

  var conflicts = List<Conflict>()
  for first in 0..second {
    if disputed_applicant(table, first, second) is some(example) {
      conflicts.push(Conflict { first, second, example })
    }
  }

  conflicts
}

fn disputed_applicant(table: Table, first: Size, second: Size) -> Applicant? {
  require first < second < table.rows.size
  claim match result {
    some(example) => Conflict { first, second, example }.is_real(table)
      and Conflict { first, second, example }.has_simplest_example(table)
    none => rows_agree(table, first, second)
  }

  (a, b) = (table.rows[first], table.rows[second])
  if a.outcome == b.outcome or not a.conditions.may_overlap(b.conditions) { return none }

  // The search would find nobody, but a long chain of rows has too many such pairs to search.
  if table.stronger[first].has(second) or table.stronger[second].has(first) { return none }
  stronger = table.conditions_at(stronger_than_either(table, first, second))
  unmatched.simplest(overlap(table, a, b), stronger)
}

fn stronger_than_either(table: Table, first: Size, second: Size) -> BitSet {
  proved require first < second < table.rows.size

  var positions = copy table.stronger[first]
  positions.add_all(table.stronger[second])
  positions
}

pub spec fn matches_both(table: Table, a: Row, b: Row, applicant: Applicant) -> Bool {
  table.is_valid(applicant) and a.matches(applicant) and b.matches(applicant)
}

// One of the two gives way to the row, and someone matches all three.
pub spec fn is_exception(row: Row, table: Table, a: Row, b: Row) -> Bool {
  (table.gives_way(a, row) or table.gives_way(b, row)) and any applicant: Applicant {
    matches_both(table, a, b, applicant) and row.matches(applicant)
  }
}

// The rows that take some of the applicants who match both of the conflict's rows, in table order.
pub fn exceptions(table: Table, conflict: Conflict) -> List<read Row> {
  proved require conflict.is_real(table)
  spec a = table.rows[conflict.first]
  spec b = table.rows[conflict.second]
  claim every row in result { is_exception(row, table, a, b) }
  claim every row in table.rows {
    if is_exception(row, table, a, b) {
      any named in result { identical(named, row) }
    }
  }

  // So the Who line describes just the applicants who have the conflict.
  claim every applicant: Applicant {
    table.disagrees(a, b, applicant)
      == (matches_both(table, a, b, applicant) and not result.any(row => row.matches(applicant)))
  }

  stronger = stronger_than_either(table, conflict.first, conflict.second).list()
  prove every at, row in table.rows {
    if is_exception(row, table, a, b) {
      any listed in stronger { listed == at }
    }
  }

  if stronger.is_empty() { return [] }
  both = overlap(table, table.rows[conflict.first], table.rows[conflict.second])
  var rows = List<read Row>()
  for index, at in stronger {
    invariant every done in stronger[..index] {
      if is_exception(table.rows[done], table, a, b) {
        any named in rows { identical(named, table.rows[done]) }
      }
    }

    row = table.rows[at]
    if both.intersection(row.conditions).example() is not none { rows.push(row) }
  }

  rows
}

// The valid applicants who match both rows.
pub fn overlap(table: Table, a: Row, b: Row) -> Group {
  claim every applicant: Applicant {
    result.has(applicant)
      == (table.is_valid(applicant) and a.matches(applicant) and b.matches(applicant))
  }

  table.everyone.intersection(a.conditions).intersection(b.conditions)
}
