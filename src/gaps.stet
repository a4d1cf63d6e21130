// Finds the valid applicants whom no row covers, without trying them one by one.
import ./cuts
import ./groups { Applicant, Group }
import ./neighbors
import ./tables { Table }

pub data Gap { applicants: Group, example: Applicant }

pub spec fn Gap.is_real(self, table: Table) -> Bool {
  @applicants.has(@example) and table.leaves_out(@example)
}

pub fn find(table: Table) -> List<Gap> {
  // An applicant who's left out is in exactly one gap, and anyone else is in none.
  claim every applicant: Applicant {
    result.count(gap => gap.applicants.has(applicant))
      == if table.leaves_out(applicant) { 1 } else { 0 }
  }

  // There are no false alarms.
  claim every gap in result { gap.is_real(table) }

  var rows = List<read Group>()
  for row in table.rows { rows.push(row.conditions) }
  pieces = uncovered(table.everyone, rows)
  with_examples(neighbors.join_all(pieces, table.everyone.allowed.keys()))
}

// Cuts the group until each piece is either inside a row or clear of them all.
fn uncovered(group: Group, rows: [read Group]) -> List<Group> {
  claim every applicant: Applicant {
    result.count(piece => piece.has(applicant))
      == if group.has(applicant) and not rows.any(row => row.has(applicant)) { 1 } else { 0 }
  }

  decreases cuts.room_to_cut(group)

  nearby = rows.filter(row => row.may_overlap(group))
  if nearby.is_empty() { return [group] }
  if nearby.any(row => row.includes(group)) { return [] }
  halves = cuts.halve(group, nearby)
  pieces = uncovered(halves.first, nearby)

  // Without this, each special case beside some complete rows could double the search.
  if pieces.is_empty() and halves.first_is_harder { return [] }
  pieces + uncovered(halves.second, nearby)
}

fn with_examples(pieces: [Group]) -> List<Gap> {
  claim every applicant: Applicant {
    result.count(gap => gap.applicants.has(applicant))
      == pieces.count(piece => piece.has(applicant))
  }

  claim every gap in result { gap.applicants.has(gap.example) }

  var gaps = List<Gap>()
  for piece in pieces {
    if piece.example() is some(example) { gaps.push(Gap { applicants: piece, example }) }
  }

  gaps
}
