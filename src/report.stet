// Words the results for a housing officer.
import ./cells
import ./conflicts { Conflict }
import ./decisions { Checked, Findings }
import ./gaps { Gap }
import ./groups { Applicant, Group }
import ./tables { Row, Table }

pub fn passed(checked: Checked) -> Text {
  "The table passes: {checked.table.rows.size.with_noun("row", "rows")}, no gaps and no conflicts.\n"
}

pub fn failed(table: Table, findings: Findings) -> Text {
  var text = ""
  for at, gap in findings.gaps { text.add("Gap {at + 1}: {describe_gap(table, gap)}\n") }
  for at, conflict in findings.conflicts {
    text.add("Conflict {at + 1}: {describe_conflict(table, conflict)}\n")
  }

  gap_count = findings.gaps.size.with_noun("gap", "gaps")
  conflict_count = findings.conflicts.size.with_noun("conflict", "conflicts")
  text.add("The table fails: {gap_count} and {conflict_count}. Nobody was classified.\n")
  text
}

fn describe_gap(table: Table, gap: Gap) -> Text {
  """
    no row covers these applicants
      Who:      {describe_group(gap.applicants, table.everyone)}
      Example:  {describe_applicant(gap.example, table.everyone)}
      As a row: NAME | {cells.write_conditions(gap.applicants, table.everyone)} | OUTCOME

    """
}

fn describe_conflict(table: Table, conflict: Conflict) -> Text {
  (first, second) = (table.rows[conflict.first], table.rows[conflict.second])
  """
    {describe_row(first)}, but {describe_row(second)}
      Who:      {describe_group(conflicts.overlap(table, first, second), table.everyone)}
      Example:  {describe_applicant(conflict.example, table.everyone)}

    """
}

fn describe_row(row: Row) -> Text { "row {row.name} (line {row.line}) gives {row.outcome}" }

fn describe_group(group: Group, everyone: Group) -> Text {
  var parts: List<Text> = [
    if group.years == everyone.years { "any year" } else { "year {group.years}" },
    if group.ages == everyone.ages { "any age" } else { "age {group.ages}" },
  ]
  absent = everyone.allowed.difference(group.allowed)
  if not group.required.is_empty() { parts.push("asks for {listed(group.required, everyone)}") }
  if not absent.is_empty() {
    parts.push("doesn't ask for {listed(absent, everyone, " or ")}")
  }

  if group.required.is_empty() and absent.is_empty() { parts.push("any requests") }
  parts.join("; ")
}

fn describe_applicant(applicant: Applicant, everyone: Group) -> Text {
  requests = if applicant.requests.is_empty() {
    "nothing"
  } else {
    listed(applicant.requests, everyone)
  }

  "year {applicant.year}; age {applicant.age}; asks for {requests}"
}

// Lists requests in the order that the table declares them.
fn listed(requests: Set<Text>, everyone: Group, separator: Str = ", ") -> Text {
  everyone.allowed.keys().filter(name => requests.has(name)).join(separator)
}
