// Words the results for a housing officer.
import printf
import ./applicant_file { Entry }
import ./cells { Mistake }
import ./conflicts { Conflict }
import ./decisions { Checked, Decision, Findings }
import ./gaps { Gap }
import ./groups { Applicant, Group }
import ./tables { Row, Table }

const no_requests = "nothing"

pub fn passed(checked: Checked) -> Text {
  "The table passes: {checked.table.rows.size.with_noun("row", "rows")}, no gaps and no conflicts.\n"
}

pub fn failed(table: Table, findings: Findings) -> Text {
  var text = ""
  for at, gap in findings.gaps { text.add("Gap {at + 1}: {describe_gap(table, gap)}\n") }
  for at, conflict in findings.conflicts {
    text.add("Conflict {at + 1}: {describe_conflict(table, conflict)}\n")
  }

  gap_count = findings.gaps.size.with_noun("gap", "gaps")
  conflict_count = findings.conflicts.size.with_noun("conflict", "conflicts")
  text.add("The table fails: {gap_count} and {conflict_count}. Nobody was classified.\n")
  text
}

fn describe_gap(table: Table, gap: Gap) -> Text {
  """
    no row covers these applicants
      Who:      {describe_group(gap.applicants, table.everyone)}
      Example:  {describe_applicant(gap.example, table.everyone)}
      As a row: NAME | {cells.write_conditions(gap.applicants, table.everyone)} | OUTCOME

    """
}

fn describe_conflict(table: Table, conflict: Conflict) -> Text {
  (first, second) = (table.rows[conflict.first], table.rows[conflict.second])
  """
    {describe_row(first)}, but {describe_row(second)}
      Who:      {describe_group(conflicts.overlap(table, first, second), table.everyone)}
      Example:  {describe_applicant(conflict.example, table.everyone)}

    """
}

fn describe_row(row: Row) -> Text { "row {row.name} (line {row.line}) gives {row.outcome}" }

fn describe_group(group: Group, everyone: Group) -> Text {
  var parts: List<Text> = [
    if group.years == everyone.years { "any year" } else { "year {group.years}" },
    if group.ages == everyone.ages { "any age" } else { "age {group.ages}" },
  ]
  absent = everyone.allowed.difference(group.allowed)
  if not group.required.is_empty() { parts.push("asks for {listed(group.required, everyone)}") }
  if not absent.is_empty() {
    parts.push("doesn't ask for {listed(absent, everyone, " or ")}")
  }

  if group.required.is_empty() and absent.is_empty() { parts.push("any requests") }
  parts.join("; ")
}

fn describe_applicant(applicant: Applicant, everyone: Group) -> Text {
  requests = if applicant.requests.is_empty() {
    no_requests
  } else {
    listed(applicant.requests, everyone)
  }

  "year {applicant.year}; age {applicant.age}; asks for {requests}"
}

// Lists requests in the order that the table declares them.
fn listed(requests: Set<Text>, everyone: Group, separator: Str = ", ") -> Text {
  everyone.allowed.keys().filter(name => requests.has(name)).map(shown_request).join(separator)
}

// Without the quotes, someone who makes this request would seem to make none.
fn shown_request(name: Text) -> Text {
  if name == no_requests { "\"{name}\"" } else { name }
}

pub data Listing { text: Text, unclassified: Int }

// Everyone in the file gets a line, so that nobody is overlooked for being invalid.
pub fn classified(checked: Checked, entries: [Entry]) -> Listing {
  var text = "", unclassified = 0
  for entry in entries {
    answer = describe_decision(decide(checked, entry)) catch e {
      unclassified += 1
      "NOT CLASSIFIED: {e.message}"
    }

    name = if entry.name.is_empty() { "Someone" } else { entry.name }
    text.add(printf.replace_control_chars("{name} (line {entry.line}): {answer}") + "\n")
  }

  total = entries.size.with_noun("applicant", "applicants")
  text.add("Classified {(entries.size - unclassified).with_commas()} of {total}.\n")
  Listing { text, unclassified }
}

fn decide(checked: Checked, entry: Entry) -> Decision {
  match entry.details {
    :unreadable(mistake) => fail mistake
    :readable(applicant) =>
      checked.classify(applicant) else fail why_invalid(applicant, checked.table.everyone)
  }
}

fn why_invalid(applicant: Applicant, everyone: Group) -> Mistake {
  if not everyone.years.has(applicant.year) {
    return cells.undeclared_number("year", applicant.year, everyone.years)
  }

  if not everyone.ages.has(applicant.age) {
    return cells.undeclared_number("age", applicant.age, everyone.ages)
  }

  request = applicant.requests.keys().first_where(name => not everyone.allowed.has(name))
    else panic("an invalid applicant has an undeclared value")
  cells.undeclared_name("request", request, everyone.allowed)
}

fn describe_decision(decision: Decision) -> Text {
  names = decision.rows.map(row => row.name).join(", ")
  "{decision.outcome}, by {if decision.rows.size == 1 { "row" } else { "rows" }} {names}"
}
