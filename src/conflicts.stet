// Finds the pairs of rows that give some applicant different outcomes.
import ./groups { Applicant, Group }
import ./tables { Row, Table }

// `first` and `second` are positions in the table's rows.
pub data Conflict { first: Size, second: Size, example: Applicant }

pub spec fn Conflict.is_real(self, table: Table) -> Bool {
  @first < @second < table.rows.size
    and table.disagrees(table.rows[@first], table.rows[@second], @example)
}

pub spec fn rows_agree(table: Table, first: Int, second: Int) -> Bool {
  if 0 <= first < second < table.rows.size {
    every applicant: Applicant {
      not table.disagrees(table.rows[first], table.rows[second], applicant)
    }
  }
}

pub spec fn has_pair(conflicts: [Conflict], first: Int, second: Int) -> Bool {
  conflicts.any(conflict => conflict.first == first and conflict.second == second)
}

pub spec fn are_in_order(conflicts: [Conflict]) -> Bool {
  every at, later in conflicts {
    every before in 0..at {
      (conflicts[before].second, conflicts[before].first) < (later.second, later.first)
    }
  }
}

pub fn find(table: Table) -> List<Conflict> {
  // There are no false alarms.
  claim every conflict in result { conflict.is_real(table) }

  // No pair is missed.
  claim every second in 0..table.rows.size {
    every first in 0..second {
      rows_agree(table, first, second) or has_pair(result, first, second)
    }
  }

  // No pair is repeated, since they're in order of their later row and then their earlier one.
  claim are_in_order(result)

  var conflicts = List<Conflict>()
  for second in 0..table.rows.size {
    invariant are_in_order(conflicts) and every conflict in conflicts { conflict.second < second }

    conflicts.append(with_earlier_rows(table, second))
  }

  conflicts
}

fn with_earlier_rows(table: Table, second: Size) -> List<Conflict> {
  require second < table.rows.size
  claim every conflict in result { conflict.is_real(table) }
  claim every first in 0..second {
    rows_agree(table, first, second) or has_pair(result, first, second)
  }

  claim are_in_order(result) and every conflict in result { conflict.second == second }

  var conflicts = List<Conflict>()
  for first in 0..second {
    if disputed_applicant(table, table.rows[first], table.rows[second]) is some(example) {
      conflicts.push(Conflict { first, second, example })
    }
  }

  conflicts
}

fn disputed_applicant(table: Table, a: Row, b: Row) -> Applicant? {
  claim match result {
    some(applicant) => table.disagrees(a, b, applicant)
    none => every applicant: Applicant { not table.disagrees(a, b, applicant) }
  }

  if a.outcome == b.outcome or not a.conditions.may_overlap(b.conditions) { return none }
  overlap(table, a, b).example()
}

// The valid applicants who match both rows.
pub fn overlap(table: Table, a: Row, b: Row) -> Group {
  claim every applicant: Applicant {
    result.has(applicant)
      == (table.is_valid(applicant) and a.matches(applicant) and b.matches(applicant))
  }

  table.everyone.intersection(a.conditions).intersection(b.conditions)
}
