// Words the report on a table: that it passes, or what its gaps and conflicts are.
import unicode
import ./cells
import ./citations { cite }
import ./clauses { Clause }
import ./conflicts { Conflict }
import ./decisions { Checked, Findings }
import ./gaps { Gap }
import ./groups { Applicant, Group }
import ./tables { Row, Table }

const no_requests = "nothing"

pub fn passed(checked: Checked) -> Text {
  claim terminates

  row_count = checked.table.rows.size.with_noun("row", "rows")
  var text = "The table passes: {row_count}, no gaps and no conflicts.\n"
  for row in checked.idle_rows() {
    text.add("Row {row.name} (line {row.line}) never applies: it always gives way.\n")
  }

  text
}

pub fn failed(table: Table, findings: Findings) -> Text {
  proved require every gap in findings.gaps { gap.is_real(table) }
  proved require every conflict in findings.conflicts { conflict.is_real(table) }
  claim terminates
  claim never panics

  var text = ""
  for at, gap in findings.gaps { text.add("Gap {at + 1}: {describe_gap(table, gap)}\n") }
  for at, conflict in findings.conflicts {
    text.add("Conflict {at + 1}: {describe_conflict(table, conflict)}\n")
  }

  gap_count = findings.gaps.size.with_noun("gap", "gaps")
  conflict_count = findings.conflicts.size.with_noun("conflict", "conflicts")
  text.add("The table fails: {gap_count} and {conflict_count}. Nobody was classified.\n")
  text
}

fn describe_gap(table: Table, gap: Gap) -> Text {
  proved require gap.is_real(table)

  """
    no row covers these applicants
      Who:      {describe_group(gap.applicants, table.everyone)}
      Example:  {describe_applicant(gap.example, table.everyone)}
      As a row: NAME | {cells.write_conditions(gap.applicants, table.everyone)} | OUTCOME

    """
}

fn describe_conflict(table: Table, conflict: Conflict) -> Text {
  proved require conflict.is_real(table)

  (first, second) = (table.rows[conflict.first], table.rows[conflict.second])
  both = describe_group(conflicts.overlap(table, first, second), table.everyone)
  exceptions = conflicts.exceptions(table, conflict)
  """
    {describe_row(first)}, but {describe_row(second)}
      Who:      {both}{if exceptions.is_empty() { "" } else { "; not matching {cite(exceptions)}" }}
      Example:  {describe_applicant(conflict.example, table.everyone)}

    """
}

fn describe_row(row: Row) -> Text { "row {row.name} (line {row.line}) gives {row.outcome}" }

fn describe_group(group: Group, everyone: Group) -> Text {
  proved require everyone.allowed.has_all(group.required)
  claim result == clauses.of(group, everyone).map(clause => describe_clause(clause)).join("; ")

  clauses.of(group, everyone).map(clause => describe_clause(clause)).join("; ")
}

fn describe_clause(clause: Clause) -> Text {
  match clause {
    :any_year => "any year"
    :year_in(years) => "year {years}"
    :any_age => "any age"
    :age_in(ages) => "age {ages}"
    :any_requests => "any requests"
    :asks_for_all(names) => "asks for {listed(names, ", ")}"
    :asks_for_none(names) => "doesn't ask for {listed(names, " or ")}"
  }
}

fn describe_applicant(applicant: Applicant, everyone: Group) -> Text {
  requests = if applicant.requests.is_empty() {
    no_requests
  } else {
    listed(clauses.in_declared_order(applicant.requests, everyone), ", ")
  }

  "year {applicant.year}; age {applicant.age}; asks for {requests}"
}

fn listed(names: [Text], separator: Str) -> Text { names.map(shown_request).join(separator) }

// Quotes a name that could pass for no requests, for two of them, or for a name that's been quoted.
fn shown_request(name: Text) -> Text {
  is_plain =
    name != no_requests and not unicode.words(name).has("or") and not name.starts_with("\"")
  if is_plain { name } else { "\"" + name.replace("\"", "\"\"") + "\"" }
}
