// Checks a table, and classifies applicants by one that has passed.
import ./conflicts { Conflict }
import ./gaps { Gap }
import ./groups { Applicant }
import ./tables { Row, Table }
import ./unmatched

// Every valid applicant has a row that applies, and all that apply agree.
pub spec fn is_sound(table: Table) -> Bool {
  every applicant: Applicant {
    (if table.is_valid(applicant) {
      any row in table.rows { table.applies(row, applicant) }
    })
      and every a in table.rows {
        every b in table.rows { not table.disagrees(a, b, applicant) }
      }
  }
}

// Only this type can classify, so nobody is classified by a table that has a gap or a conflict.
pub type Checked { pub readonly table: Table }
  claim is_sound(@table)

pub data Findings { gaps: List<Gap>, conflicts: List<Conflict> }
pub type Verdict = passed(Checked) | failed(Findings)

pub fn check(table: Table) -> Verdict {
  // The check ends without a crash. The stack only has to hold the cuts that lead to one piece.
  claim terminates
  claim never panics except ["deep recursion"]

  // Every sound table passes, and no other does.
  claim (result is :passed(_)) == is_sound(table)
  claim match result {
    :passed(checked) => identical(checked.table, table)
    :failed(findings) => identical(findings.gaps, gaps.find(table))
      and identical(findings.conflicts, conflicts.find(table))
  }

  prove every applicant: Applicant {
    table.rows.any(row => row.matches(applicant))
      == any row in table.rows { table.applies(row, applicant) }
  } by {
    tables.giving_way_leaves_nobody_out(table, applicant)
  }

  findings = Findings { gaps: gaps.find(table), conflicts: conflicts.find(table) }
  if findings.gaps.is_empty() and findings.conflicts.is_empty() {
    :passed(Checked { table })
  } else {
    :failed(findings)
  }
}

pub spec fn never_applies(row: Row, table: Table) -> Bool {
  every applicant: Applicant {
    not (table.is_valid(applicant) and table.applies(row, applicant))
  }
}

// The rows that apply to nobody, in table order.
pub fn Checked.idle_rows(self) -> List<read Row> {
  claim result == @table.rows.filter(row => never_applies(row, @table))

  var rows = List<read Row>()
  for at, row in @table.rows {
    invariant rows == @table.rows[..at].filter(done => never_applies(done, @table))

    proof tables.applies_unless_taken(@table, at)
    matching = @table.everyone.intersection(row.conditions)
    if not unmatched.exists(matching, @table.conditions_at(@table.stronger[at])) { rows.push(row) }
  }

  rows
}

// `rows` apply to the applicant, and those that are `set_aside` match them but give way.
pub data Decision { outcome: Str, rows: List<read Row>, set_aside: List<read Row> }

// Returns none for an applicant who has a value that the table doesn't declare.
pub fn Checked.classify(self, applicant: Applicant) -> Decision? {
  claim never panics
  claim (result is not none) == @table.is_valid(applicant)
  claim if result is some(decision) {
    decision.rows == @table.rows.filter(row => @table.applies(row, applicant))
      and decision.set_aside
        == @table.rows.filter(row => row.matches(applicant) and not @table.applies(row, applicant))
      and decision.rows.size > 0
      and every row in decision.rows { row.outcome == decision.outcome }
  }

  if not @table.is_valid(applicant) { return none }
  matched = @table.matching_positions(applicant)
  var rows = List<read Row>(), set_aside = List<read Row>()
  for at, row in @table.rows {
    invariant rows == @table.rows[..at].filter(done => @table.applies(done, applicant))
    invariant set_aside == @table.rows[..at].filter(
      done => done.matches(applicant) and not @table.applies(done, applicant)
    )

    proof tables.applies_unless_taken(@table, at)
    prove @table.stronger[at].has_any(matched) == @table.matches_any(@table.stronger[at], applicant)
    if not matched.has(at) { continue }
    if @table.stronger[at].has_any(matched) { set_aside.push(row) } else { rows.push(row) }
  }

  prove rows.size > 0
  Decision { outcome: rows[0].outcome, rows, set_aside }
}

pub spec fn is_reordering(a: Table, b: Table) -> Bool {
  identical(a.everyone, b.everyone) and a.has_rows_of(b) and b.has_rows_of(a)
}

pub proof fn order_does_not_change_which_rows_apply(a: Table, b: Table, applicant: Applicant) {
  require is_reordering(a, b)
  claim every row in a.rows {
    every same in b.rows {
      if same.is_same_as(row) { a.applies(row, applicant) == b.applies(same, applicant) }
    }
  } by {
    // The same argument goes both ways.
    tables.still_applies(a, b, row, same, applicant)
    tables.still_applies(b, a, same, row, applicant)
  }
}

pub proof fn order_does_not_change_the_verdict(a: Table, b: Table) {
  require is_reordering(a, b)
  claim if check(a) returns first and check(b) returns second {
    (first is :passed(_)) == (second is :passed(_))
  }

  stays_sound(a, b)
  stays_sound(b, a)
}

pub proof fn order_does_not_change_an_outcome(a: Checked, b: Checked, applicant: Applicant) {
  require is_reordering(a.table, b.table)
  claim if a.classify(applicant) returns first and b.classify(applicant) returns second {
    first?.outcome == second?.outcome
  }

  order_does_not_change_which_rows_apply(a.table, b.table, applicant)
}

proof fn stays_sound(a: Table, b: Table) {
  require is_reordering(a, b)
  claim if is_sound(a) { is_sound(b) }

  prove every applicant: Applicant {
    if a.rows.any(row => a.applies(row, applicant)) { b.rows.any(row => b.applies(row, applicant)) }
  } by {
    order_does_not_change_which_rows_apply(a, b, applicant)
  }
}
