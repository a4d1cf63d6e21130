// Words the listing of applicants. Who gets an outcome is decided in screening.stet.
import ./applicant_file { Entry }
import ./characters { printable }
import ./citations { cite, names_of }
import ./decisions { Checked, Decision }
import ./groups { Applicant }
import ./repeats { Repeat }
import ./screening { can_be_classified }
import ./tables { Table }

// `lines` has a line for each applicant, then one for each repeated name, and then the count.
pub data Listing { lines: List<Text>, unclassified: Int }

// Everyone in the file gets a line, so that nobody is overlooked for having no outcome.
pub fn of(checked: Checked, entries: [Entry]) -> Listing {
  proved require checked.table.everyone.required.is_empty()
  spec repeated = repeats.find(entries)
  claim terminates
  claim never panics
  claim result.lines.size == entries.size + repeated.size + 1
  claim every at, entry in entries {
    result.lines[at] == line_for(entry, answer_for(checked, entry).text)
  }

  claim every at, repeat in repeated { result.lines[entries.size + at] == line_for_repeat(repeat) }
  claim result.unclassified == entries.count(entry => not can_be_classified(entry, checked.table))
  claim result.lines[entries.size + repeated.size]
    == "Classified "
      + decimal_with_commas(entries.size - result.unclassified)
      + " of {entries.size.with_noun("applicant", "applicants")}.\n"

  var lines = List<Text>(), unclassified = 0
  for entry in entries {
    answer = answer_for(checked, entry)
    if not answer.is_classified { unclassified += 1 }
    lines.push(line_for(entry, answer.text))
  }

  lines.append(repeats.find(entries).map(repeat => line_for_repeat(repeat)))
  total = entries.size.with_noun("applicant", "applicants")
  lines.push("Classified {(entries.size - unclassified).with_commas()} of {total}.\n")
  Listing { lines, unclassified }
}

// Nobody is classified while a declared request of theirs is in the cell after their requests.
pub proof fn no_spilled_request_is_lost(checked: Checked, text: Str, request: Text) {
  require checked.table.everyone.allowed.has(request)
  claim if applicant_file.read(text) returns entries {
    every at, entry in entries {
      if applicant_file.has_spilled(text, at, request)
          and answer_for(checked, entry) returns answer {
        not answer.is_classified
      }
    }
  }
}

data Answer { text: Text, is_classified: Bool }

fn answer_for(checked: Checked, entry: Entry) -> Answer {
  claim result.is_classified == can_be_classified(entry, checked.table)
  claim if result.is_classified {
    entry.details is :readable(applicant) and cites_rows(result.text, checked.table, applicant)
  } else {
    result.text.starts_with("NOT CLASSIFIED: ")
  }

  decision = screening.decide(checked, entry) catch e {
    return Answer { text: "NOT CLASSIFIED: {e.message}", is_classified: false }
  }

  Answer { text: describe_decision(decision), is_classified: true }
}

// The text gives the outcome of each row that applies, and cites just those rows. It goes on to
// name every other row that the applicant matches.
spec fn cites_rows(text: Str, table: Table, applicant: Applicant) -> Bool {
  rows = table.rows.filter(row => table.applies(row, applicant))
  others = table.rows.filter(row => row.matches(applicant) and not table.applies(row, applicant))
  noun = if rows.size == 1 { "row" } else { "rows" }
  rows.size > 0 and every row in rows {
    text
      == "{row.outcome}, by {noun} "
        + rows.map(each => each.name).join(", ")
        + (if others.is_empty() { "" } else { "; set aside: " })
        + others.map(each => each.name).join(", ")
  }
}

fn describe_decision(decision: Decision) -> Text {
  claim result
    == "{decision.outcome}, by {if decision.rows.size == 1 { "row" } else { "rows" }} "
      + decision.rows.map(each => each.name).join(", ")
      + (if decision.set_aside.is_empty() { "" } else { "; set aside: " })
      + decision.set_aside.map(each => each.name).join(", ")

  var text = "{decision.outcome}, by {cite(decision.rows)}"
  if not decision.set_aside.is_empty() { text.add("; set aside: {names_of(decision.set_aside)}") }
  text
}

fn line_for(entry: Entry, answer: Str) -> Text {
  spec who = if entry.name == "" { "Someone" } else { entry.name }
  claim result == printable("{who} (line {entry.line}): {answer}") + "\n"

  // No name can break its line, and so pass for another applicant's.
  claim result.bytes.find('\n') == result.size - 1

  name = if entry.name.is_empty() { "Someone" } else { entry.name }
  printable("{name} (line {entry.line}): {answer}") + "\n"
}

fn line_for_repeat(repeat: Repeat) -> Text {
  claim result.bytes.find('\n') == result.size - 1

  numbers = repeat.lines.map(line => "{line}").join(", ")
  printable("Repeated name: {repeat.name} (lines {numbers})") + "\n"
}
