// A decision table, as it was written. It may still have gaps and conflicts.
part proofs/tables

import bitset { BitSet }
import ./groups { Applicant, Group }
import ./precedence

// A row that gives way to all but the fallbacks is itself a fallback.
pub type GivesWayTo = named(Set<Text>) | all_but_fallbacks

pub data Row {
  name: Text,
  line: Int,
  conditions: Group,
  outcome: Text,
  gives_way_to: GivesWayTo = :named(Set()),
}

// `everyone` has each applicant whose values the table declares. For each row, `stronger` has the
// positions of all the rows that it gives way to.
pub type Table {
  pub readonly everyone: Group,
  pub readonly rows: List<Row>,
  pub readonly stronger: List<BitSet>,
}
  claim precedence.are_stronger_rows(@stronger, @rows)
  claim every row in @rows { not precedence.gives_way(@rows, row, row) }

// The rows that give way to themselves, through other rows.
pub data Loops { rows: List<Row> }

pub fn Table.of(take everyone: Group, take rows: List<Row>) -> Table {
  claim if succeeds {
    identical(result.everyone, old everyone) and identical(result.rows, old rows)
  }

  claim if fails loops {
    loops.rows.size > 0
      and identical(loops.rows, (old rows).filter(row => precedence.gives_way(old rows, row, row)))
  }

  stronger = precedence.stronger_rows(rows)
  var on_loops = List<Row>()
  for at, row in rows {
    if stronger[at].has(at) { on_loops.push(row) }
  }

  if not on_loops.is_empty() { fail Loops { rows: on_loops } }
  Table { everyone, rows, stronger }
}

pub fn Row.matches(self, applicant: Applicant) -> Bool { @conditions.has(applicant) }

// This ignores the line number, since moving a row in the file changes it.
pub spec fn Row.is_same_as(self, other: Row) -> Bool {
  @name == other.name
    and identical(@conditions, other.conditions)
    and @outcome == other.outcome
    and identical(@gives_way_to, other.gives_way_to)
}

pub fn Table.is_valid(self, applicant: Applicant) -> Bool { @everyone.has(applicant) }

pub spec fn Table.leaves_out(self, applicant: Applicant) -> Bool {
  @is_valid(applicant) and not @rows.any(row => row.matches(applicant))
}

pub spec fn Table.gives_way(self, row: Row, other: Row) -> Bool {
  precedence.gives_way(@rows, row, other)
}

pub spec fn Table.applies(self, row: Row, applicant: Applicant) -> Bool {
  row.matches(applicant)
    and not any other in @rows { @gives_way(row, other) and other.matches(applicant) }
}

pub spec fn Table.disagrees(self, a: Row, b: Row, applicant: Applicant) -> Bool {
  @is_valid(applicant)
    and @applies(a, applicant)
    and @applies(b, applicant)
    and a.outcome != b.outcome
}

// Whether the applicant matches a row at any of the positions.
pub spec fn Table.matches_any(self, positions: BitSet, applicant: Applicant) -> Bool {
  any at, row in @rows { positions.has(at) and row.matches(applicant) }
}

pub proof fn applies_unless_taken(table: Table, at: Int) {
  require 0 <= at < table.rows.size
  claim every applicant: Applicant {
    table.applies(table.rows[at], applicant)
      == (table.rows[at].matches(applicant)
        and not table.matches_any(table.stronger[at], applicant))
  }
}

pub fn Table.matching_positions(self, applicant: Applicant) -> BitSet {
  claim every at: Int {
    result.has(at) == (0 <= at < @rows.size and @rows[at].matches(applicant))
  }

  var positions = BitSet.new()
  for at, row in @rows {
    if row.matches(applicant) { positions.add(at) }
  }

  positions
}

pub fn Table.conditions_at(self, positions: BitSet) -> List<read Group> {
  proved require every at: Int {
    if positions.has(at) { 0 <= at < @rows.size }
  }

  claim every applicant: Applicant {
    result.any(group => group.has(applicant)) == @matches_any(positions, applicant)
  }

  var groups = List<read Group>()
  for at in positions.list() { groups.push(@rows[at].conditions) }
  groups
}

pub proof fn giving_way_leaves_nobody_out(table: Table, applicant: Applicant) {
  claim if table.rows.any(row => row.matches(applicant)) {
    any row in table.rows { table.applies(row, applicant) }
  }

  if table.rows.find_where(row => row.matches(applicant)) is some(at) {
    some_row_applies(table, at, applicant)
  }
}

pub spec fn Table.has_rows_of(self, other: Table) -> Bool {
  every row in other.rows {
    any same in @rows { same.is_same_as(row) }
  }
}
