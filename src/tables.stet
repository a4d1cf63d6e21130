// A decision table, as it was written. It may still have gaps and conflicts.
import ./groups { Applicant, Group }

pub data Row { name: Text, line: Int, conditions: Group, outcome: Text }

// `everyone` has each applicant whose values the table declares.
pub data Table { everyone: Group, rows: List<Row> }

pub fn Row.matches(self, applicant: Applicant) -> Bool { @conditions.has(applicant) }

pub fn Table.is_valid(self, applicant: Applicant) -> Bool { @everyone.has(applicant) }

pub spec fn Table.leaves_out(self, applicant: Applicant) -> Bool {
  @is_valid(applicant) and not @rows.any(row => row.matches(applicant))
}

pub spec fn Table.disagrees(self, a: Row, b: Row, applicant: Applicant) -> Bool {
  @is_valid(applicant) and a.matches(applicant) and b.matches(applicant) and a.outcome != b.outcome
}
