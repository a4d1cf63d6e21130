// Words the results for a housing officer.
import unicode
import ./applicant_file { Entry }
import ./cells { Mistake }
import ./clauses { Clause }
import ./conflicts { Conflict }
import ./decisions { Checked, Decision, Findings }
import ./gaps { Gap }
import ./groups { Applicant, Group }
import ./meaning
import ./repeats { Repeat }
import ./tables { Row, Table }

const no_requests = "nothing"

pub fn passed(checked: Checked) -> Text {
  claim terminates

  row_count = checked.table.rows.size.with_noun("row", "rows")
  var text = "The table passes: {row_count}, no gaps and no conflicts.\n"
  for row in checked.idle_rows() {
    text.add("Row {row.name} (line {row.line}) never applies: it always gives way.\n")
  }

  text
}

pub fn failed(table: Table, findings: Findings) -> Text {
  proved require every gap in findings.gaps { gap.is_real(table) }
  proved require every conflict in findings.conflicts { conflict.is_real(table) }
  claim terminates
  claim never panics

  var text = ""
  for at, gap in findings.gaps { text.add("Gap {at + 1}: {describe_gap(table, gap)}\n") }
  for at, conflict in findings.conflicts {
    text.add("Conflict {at + 1}: {describe_conflict(table, conflict)}\n")
  }

  gap_count = findings.gaps.size.with_noun("gap", "gaps")
  conflict_count = findings.conflicts.size.with_noun("conflict", "conflicts")
  text.add("The table fails: {gap_count} and {conflict_count}. Nobody was classified.\n")
  text
}

fn describe_gap(table: Table, gap: Gap) -> Text {
  proved require gap.is_real(table)

  """
    no row covers these applicants
      Who:      {describe_group(gap.applicants, table.everyone)}
      Example:  {describe_applicant(gap.example, table.everyone)}
      As a row: NAME | {cells.write_conditions(gap.applicants, table.everyone)} | OUTCOME

    """
}

fn describe_conflict(table: Table, conflict: Conflict) -> Text {
  proved require conflict.is_real(table)

  (first, second) = (table.rows[conflict.first], table.rows[conflict.second])
  both = describe_group(conflicts.overlap(table, first, second), table.everyone)
  exceptions = conflicts.exceptions(table, conflict)
  """
    {describe_row(first)}, but {describe_row(second)}
      Who:      {both}{if exceptions.is_empty() { "" } else { "; not matching {cite(exceptions)}" }}
      Example:  {describe_applicant(conflict.example, table.everyone)}

    """
}

fn describe_row(row: Row) -> Text { "row {row.name} (line {row.line}) gives {row.outcome}" }

// As in "row access" or "rows access, minors".
fn cite(rows: [read Row]) -> Text {
  "{if rows.size == 1 { "row" } else { "rows" }} {names_of(rows)}"
}

fn names_of(rows: [read Row]) -> Text { rows.map(row => row.name).join(", ") }

fn describe_group(group: Group, everyone: Group) -> Text {
  proved require everyone.allowed.has_all(group.required)
  claim result == clauses.of(group, everyone).map(clause => describe_clause(clause)).join("; ")

  clauses.of(group, everyone).map(clause => describe_clause(clause)).join("; ")
}

fn describe_clause(clause: Clause) -> Text {
  match clause {
    :any_year => "any year"
    :year_in(years) => "year {years}"
    :any_age => "any age"
    :age_in(ages) => "age {ages}"
    :any_requests => "any requests"
    :asks_for_all(names) => "asks for {listed(names, ", ")}"
    :asks_for_none(names) => "doesn't ask for {listed(names, " or ")}"
  }
}

fn describe_applicant(applicant: Applicant, everyone: Group) -> Text {
  requests = if applicant.requests.is_empty() {
    no_requests
  } else {
    listed(clauses.in_declared_order(applicant.requests, everyone), ", ")
  }

  "year {applicant.year}; age {applicant.age}; asks for {requests}"
}

fn listed(names: [Text], separator: Str) -> Text { names.map(shown_request).join(separator) }

// Quotes a name that could pass for no requests, for two of them, or for a name that's been quoted.
fn shown_request(name: Text) -> Text {
  is_plain =
    name != no_requests and not unicode.words(name).has("or") and not name.starts_with("\"")
  if is_plain { name } else { "\"" + name.replace("\"", "\"\"") + "\"" }
}

// `lines` has a line for each applicant, then one for each repeated name, and then the count.
pub data Listing { lines: List<Text>, unclassified: Int }

pub spec fn is_valid_entry(entry: Entry, table: Table) -> Bool {
  entry.details is :readable(applicant)
    and table.is_valid(applicant)
    and if entry.after_requests is some(cell) and table.everyone.allowed.has(cell) {
      applicant.requests.has(cell)
    }
}

// Everyone in the file gets a line, so that nobody is overlooked for being invalid.
pub fn classified(checked: Checked, entries: [Entry]) -> Listing {
  proved require checked.table.everyone.required.is_empty()
  spec repeated = repeats.find(entries)
  claim terminates
  claim never panics
  claim result.lines.size == entries.size + repeated.size + 1
  claim every at, entry in entries {
    result.lines[at] == line_for(entry, answer_for(checked, entry).text)
  }

  claim every at, repeat in repeated { result.lines[entries.size + at] == line_for_repeat(repeat) }
  claim result.unclassified == entries.count(entry => not is_valid_entry(entry, checked.table))
  claim result.lines[entries.size + repeated.size]
    == "Classified "
      + decimal_with_commas(entries.size - result.unclassified)
      + " of {entries.size.with_noun("applicant", "applicants")}.\n"

  var lines = List<Text>(), unclassified = 0
  for entry in entries {
    answer = answer_for(checked, entry)
    if not answer.is_classified { unclassified += 1 }
    lines.push(line_for(entry, answer.text))
  }

  lines.append(repeats.find(entries).map(repeat => line_for_repeat(repeat)))
  total = entries.size.with_noun("applicant", "applicants")
  lines.push("Classified {(entries.size - unclassified).with_commas()} of {total}.\n")
  Listing { lines, unclassified }
}

// Nobody is classified while a declared request of theirs is in the cell after their requests.
pub proof fn no_spilled_request_is_lost(checked: Checked, text: Str, request: Text) {
  require checked.table.everyone.allowed.has(request)
  claim if applicant_file.read(text) returns entries {
    every at, entry in entries {
      if applicant_file.has_spilled(text, at, request)
          and answer_for(checked, entry) returns answer {
        not answer.is_classified
      }
    }
  }
}

fn line_for(entry: Entry, answer: Str) -> Text {
  spec who = if entry.name == "" { "Someone" } else { entry.name }
  claim result == printable("{who} (line {entry.line}): {answer}") + "\n"

  // No name can break its line, and so pass for another applicant's.
  claim result.bytes.find('\n') == result.size - 1

  name = if entry.name.is_empty() { "Someone" } else { entry.name }
  printable("{name} (line {entry.line}): {answer}") + "\n"
}

fn line_for_repeat(repeat: Repeat) -> Text {
  claim result.bytes.find('\n') == result.size - 1

  numbers = repeat.lines.map(line => "{line}").join(", ")
  printable("Repeated name: {repeat.name} (lines {numbers})") + "\n"
}

spec fn without_strays(chars: [Char]) -> [Char] {
  chars.map(char => if meaning.is_stray(char) { '\u{fffd}' } else { char })
}

// Replaces control characters with U+FFFD, apart from tabs, which a table's names may have.
fn printable(text: Str) -> Text {
  claim result.chars.remaining() == without_strays(text.chars.remaining())
  claim not result.has('\n')

  var shown = ""
  for char in text.chars {
    invariant shown.chars.remaining() + without_strays(_rest.chars.remaining())
      == without_strays(text.chars.remaining())

    shown.push_char(if char == '\t' or not char.is_unsafe_to_print() { char } else { '\u{fffd}' })
  }

  shown
}

data Answer { text: Text, is_classified: Bool }

// The text gives the outcome of each row that applies, and cites just those rows. It goes on to
// name every other row that the applicant matches.
spec fn cites_rows(text: Str, table: Table, applicant: Applicant) -> Bool {
  rows = table.rows.filter(row => table.applies(row, applicant))
  others = table.rows.filter(row => row.matches(applicant) and not table.applies(row, applicant))
  noun = if rows.size == 1 { "row" } else { "rows" }
  rows.size > 0 and every row in rows {
    text
      == "{row.outcome}, by {noun} "
        + rows.map(each => each.name).join(", ")
        + (if others.is_empty() { "" } else { "; set aside: " })
        + others.map(each => each.name).join(", ")
  }
}

fn answer_for(checked: Checked, entry: Entry) -> Answer {
  claim result.is_classified == is_valid_entry(entry, checked.table)
  claim if result.is_classified {
    entry.details is :readable(applicant) and cites_rows(result.text, checked.table, applicant)
  } else {
    result.text.starts_with("NOT CLASSIFIED: ")
  }

  decision = decide(checked, entry) catch e {
    return Answer { text: "NOT CLASSIFIED: {e.message}", is_classified: false }
  }

  Answer { text: describe_decision(decision), is_classified: true }
}

fn decide(checked: Checked, entry: Entry) -> Decision {
  match entry.details {
    :unreadable(mistake) => fail mistake
    :readable(applicant) => {
      everyone = checked.table.everyone
      decision = checked.classify(applicant) else fail why_invalid(applicant, everyone)
      if entry.after_requests is some(cell)
          and everyone.allowed.has(cell)
          and not applicant.requests.has(cell) {
        fail Mistake { message: "the request \"{cell}\" is outside the requests column" }
      }

      decision
    }
  }
}

fn why_invalid(applicant: Applicant, everyone: Group) -> Mistake {
  if not everyone.years.has(applicant.year) {
    return cells.undeclared_number("year", applicant.year, everyone.years)
  }

  if not everyone.ages.has(applicant.age) {
    return cells.undeclared_number("age", applicant.age, everyone.ages)
  }

  request = applicant.requests.keys().first_where(name => not everyone.allowed.has(name))
    else panic("an invalid applicant has an undeclared value")
  cells.undeclared_name("request", request, everyone.allowed)
}

fn describe_decision(decision: Decision) -> Text {
  claim result
    == "{decision.outcome}, by {if decision.rows.size == 1 { "row" } else { "rows" }} "
      + decision.rows.map(each => each.name).join(", ")
      + (if decision.set_aside.is_empty() { "" } else { "; set aside: " })
      + decision.set_aside.map(each => each.name).join(", ")

  var text = "{decision.outcome}, by {cite(decision.rows)}"
  if not decision.set_aside.is_empty() { text.add("; set aside: {names_of(decision.set_aside)}") }
  text
}
