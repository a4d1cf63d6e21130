// Reads a table's file: four declarations, a header, and then a row on each line.
import unicode
import ./cells
import ./characters
import ./groups { Applicant, Group }
import ./meaning
import ./mistakes { LineMistake, Mistake, non_ascii_note, undeclared_name }
import ./numbers { Numbers }
import ./tables { Loops, Row, Table }

pub data Unreadable { mistakes: List<LineMistake> }

const header = "row | year | age | requests | outcome"
const long_header = "row | year | age | requests | outcome | gives way to"
const comment_mark = "//"

data Line { number: Int, text: Str }
data Declared { everyone: Group, outcomes: Set<Text>, has_sixth_column: Bool }

// The first row that has some name.
data Owner { line: Int, is_fallback: Bool }

// The declarations that have been read so far.
data Draft {
  years: Numbers? = none,
  ages: Numbers? = none,
  requests: Set<Text>? = none,
  outcomes: Set<Text>? = none,
}

spec fn declare_everyone(lines: [Line], everyone: Group) -> Bool {
  everyone.required.is_empty()
    and (any line in lines { meaning.declares_numbers(line.text, "year", everyone.years) })
    and (any line in lines { meaning.declares_numbers(line.text, "age", everyone.ages) })
    and (any line in lines {
      meaning.declares_names(line.text, "requests", everyone.allowed)
    })
}

// The lines above the header declare who's valid, and each line below it is a row.
spec fn is_table_on(table: Table, lines: [Line]) -> Bool {
  any at, line in lines {
    meaning.is_header(line.text)
      and declare_everyone(lines[..at], table.everyone)
      and are_rows_on(table.rows, lines[at + 1..], table.everyone)
  }
}

// Every faulty row is reported. A mistake above the rows is reported alone, since the rows can't be
// judged without their declarations.
pub fn read(text: Str) -> Table {
  claim terminates
  claim never panics
  claim if succeeds { is_table_on(result, meaningful_lines(text)) }

  // Only rows give outcomes, and none comes from a line that starts with #.
  claim if succeeds {
    every row in result.rows {
      text.lines().get(row.line - 1) is some(whole) and not unicode.trim(whole).starts_with("#")
    }
  }

  lines = meaningful_lines(text)
  var draft = Draft {}
  for at, line in lines {
    invariant if draft.years is some(years) {
      any done in lines[..at] { meaning.declares_numbers(done.text, "year", years) }
    }

    invariant if draft.ages is some(ages) {
      any done in lines[..at] { meaning.declares_numbers(done.text, "age", ages) }
    }

    invariant if draft.requests is some(names) {
      any done in lines[..at] { meaning.declares_names(done.text, "requests", names) }
    }

    titles = cells.split_trimmed(line.text, '|').join(" | ")
    if titles == header or titles == long_header {
      declared = draft.finish(has_sixth_column: titles == long_header) catch e {
        fail unreadable_at(line.number, e.message)
      }

      rows = read_rows(lines[at + 1..], declared)
      return Table.of(declared.everyone, rows) catch e { fail unreadable_for(e) }
    }

    draft.declare(line.text) catch e { fail unreadable_at(line.number, e.message) }
  }

  fail unreadable_at(max(text.lines().size, 1), "the table ends without its header: {header}")
}

fn unreadable_at(line: Int, message: Str) -> Unreadable {
  Unreadable { mistakes: [LineMistake { line, message }] }
}

fn unreadable_for(loops: Loops) -> Unreadable {
  claim result.mistakes.size == loops.rows.size
  claim every at, row in loops.rows { result.mistakes[at].line == row.line }

  Unreadable {
    mistakes: loops.rows.map(row => LineMistake {
      line: row.line,
      message: "row \"{row.name}\" gives way in a loop that leads back to it",
    }),
  }
}

spec fn is_line_of(line: Line, all_lines: [Str]) -> Bool {
  all_lines.get(line.number - 1) is some(whole)
    and line.text == unicode.trim(whole)
    and not meaning.is_ignored(whole)
}

fn meaningful_lines(text: Str) -> List<Line> {
  // These are the file's lines, apart from blank ones and comments.
  claim are_in_order(result)
  claim every line in result { is_line_of(line, text.lines()) }
  claim every at, whole in text.lines() {
    meaning.is_ignored(whole) or any line in result { line.number == at + 1 }
  }

  var lines = List<Line>()
  for at, whole in text.lines() {
    invariant are_in_order(lines) and every line in lines { line.number <= at }

    trimmed = unicode.trim(whole)
    if not trimmed.is_empty() and not is_comment(trimmed) {
      lines.push(Line { number: at + 1, text: trimmed })
    }
  }

  lines
}

// What follows an unusual line break may look like a row, so such a line is refused, not skipped.
fn is_comment(line: Str) -> Bool {
  line.starts_with(comment_mark)
    and not line.chars.any(char => char is '\n'..='\r' | '\u{85}' | '\u{2028}' | '\u{2029}')
}

// An invisible character or a comment would otherwise become part of a name.
fn refuse_stray_text(line: Str) {
  claim fails == meaning.has_stray_text(line)

  for char in line.chars {
    invariant meaning.has_stray_text(line)
      == (line.contains(comment_mark)
        or any later in _rest.chars { later != '\t' and later.is_unsafe_to_print() })

    if characters.is_stray(char) {
      fail Mistake { message: "there's an invisible character here (U+{Int(char).hex(4)})" }
    }
  }

  if line.contains(comment_mark) {
    fail Mistake { message: "a comment needs a line of its own" }
  }
}

fn Draft.declare(edit self, line: Str) {
  claim identical(@years, old @years)
    or (@years is some(years) and meaning.declares_numbers(line, "year", years))
  claim identical(@ages, old @ages)
    or (@ages is some(ages) and meaning.declares_numbers(line, "age", ages))
  claim identical(@requests, old @requests)
    or (@requests is some(names) and meaning.declares_names(line, "requests", names))

  refuse_stray_text(line)
  (before, after) = line.cut(':')
  (key, values) = (unicode.trim(before), after.map(rest => unicode.trim(rest)))
  match (key, values) {
    ("year", some(text)) => set_once(edit @years, key, cells.read_declared_numbers(text))
    ("age", some(text)) => set_once(edit @ages, key, cells.read_declared_numbers(text))
    ("requests", some(text)) => set_once(edit @requests, key, cells.read_declared_requests(text))
    ("outcomes", some(text)) =>
      set_once(edit @outcomes, key, cells.read_declared_names(text, "an outcome"))
    else => fail Mistake {
      message: "expected year:, age:, requests:, outcomes: or the header: {header}",
    }
  }
}

fn set_once<T>(edit slot: T?, key: Str, take value: T) {
  if slot is not none {
    fail Mistake { message: "there's already a line for {key}:" }
  }

  slot = value
}

fn Draft.finish(self, has_sixth_column: Bool) -> Declared {
  years = @years else fail not_declared("year")
  ages = @ages else fail not_declared("age")
  allowed = @requests else fail not_declared("requests")
  outcomes = @outcomes else fail not_declared("outcomes")
  Declared { everyone: Group { years, ages, required: Set(), allowed }, outcomes, has_sixth_column }
}

fn not_declared(key: Str) -> Mistake {
  Mistake { message: "a line for {key}: has to come before the header" }
}

// The row has the line's name and outcome, gives way as it says, and matches just the valid
// applicants whom it describes.
spec fn is_row_on(row: Row, line: Line, everyone: Group) -> Bool {
  row.line == line.number
    and meaning.pieces(line.text, '|') is [name, _, _, _, outcome, ..]
    and row.name == name
    and row.outcome == outcome
    and gives_way_as_written(row, line.text)
    and every applicant: Applicant {
      if everyone.has(applicant) {
        row.matches(applicant) == meaning.row_has(line.text, applicant)
      }
    }
}

spec fn gives_way_as_written(row: Row, line: Str) -> Bool {
  match row.gives_way_to {
    :all_but_fallbacks => meaning.is_fallback(line)
    :named(names) => not meaning.is_fallback(line)
      and every name: Text { names.has(name) == meaning.names_row(line, name) }
  }
}

spec fn are_rows_on(rows: [Row], lines: [Line], everyone: Group) -> Bool {
  rows.size == lines.size and every at, row in rows { is_row_on(row, lines[at], everyone) }
}

spec fn are_in_order(lines: [Line]) -> Bool {
  every at, line in lines {
    every before in 0..at { lines[before].number < line.number }
  }
}

spec fn is_well_formed(line: Line, declared: Declared) -> Bool {
  columns = if declared.has_sixth_column { 6 } else { 5 }
  meaning.is_row(line.text, declared.everyone, declared.outcomes, columns)
}

spec fn is_first_named(lines: [Line], at: Int, name: Str) -> Bool {
  0 <= at < lines.size
    and lines[at].first_cell() == name
    and every before in 0..at { lines[before].first_cell() != name }
}

spec fn can_be_named(lines: [Line], name: Str) -> Bool {
  any at, line in lines {
    is_first_named(lines, at, name) and not meaning.is_fallback(line.text)
  }
}

// The row repeats an earlier row's name, or it names itself, a fallback or a row that doesn't
// exist.
spec fn misuses_a_name(lines: [Line], at: Int) -> Bool {
  0 <= at < lines.size
    and (not is_first_named(lines, at, lines[at].first_cell()) or any name: Text {
      meaning.names_row(lines[at].text, name)
        and (name == lines[at].first_cell() or not can_be_named(lines, name))
    })
}

spec fn is_faulty(lines: [Line], at: Int, declared: Declared) -> Bool {
  0 <= at < lines.size and (not is_well_formed(lines[at], declared) or misuses_a_name(lines, at))
}

spec fn is_reported(line: Line, mistakes: [LineMistake]) -> Bool {
  any mistake in mistakes { mistake.line == line.number }
}

fn read_rows(lines: [Line], declared: Declared) -> List<Row> {
  proved require are_in_order(lines)
  claim if succeeds { are_rows_on(result, lines, declared.everyone) }

  // Every faulty row is reported, and no other.
  claim fails == any at in 0..lines.size { is_faulty(lines, at, declared) }
  claim if fails refusal {
    every at, line in lines {
      is_reported(line, refusal.mistakes) == is_faulty(lines, at, declared)
    }
  }

  owners = owners_of_names(lines)
  var rows = List<Row>(), mistakes = List<LineMistake>()
  for at, line in lines {
    invariant if mistakes.is_empty() { are_rows_on(rows, lines[..at], declared.everyone) }
    invariant every mistake in mistakes {
      any done in 0..at {
        lines[done].number == mistake.line and is_faulty(lines, done, declared)
      }
    }

    // And the other way around, each faulty row so far has its mistake.
    invariant every done in 0..at {
      if is_faulty(lines, done, declared) { is_reported(lines[done], mistakes) }
    }

    {
      row = read_row(line, declared)
      proof owners_show_misuse(lines, at, row, owners)
      refuse_misused_names(row, owners)
      rows.push(row)
    } catch e {
      mistakes.push(e.on_line(line.number))
    }
  }

  if not mistakes.is_empty() { fail Unreadable { mistakes } }
  rows
}

spec fn are_owners(owners: Map<Text, Owner>, lines: [Line]) -> Bool {
  (every line in lines { owners.has(line.first_cell()) }) and every name, owner in owners {
    any at, line in lines {
      is_first_named(lines, at, name)
        and owner.line == line.number
        and owner.is_fallback == meaning.is_fallback(line.text)
    }
  }
}

// A faulty row still takes its name, or mending it would uncover another mistake.
fn owners_of_names(lines: [Line]) -> Map<Text, Owner> {
  claim are_owners(result, lines)

  var owners = Map<Text, Owner>()
  for line in lines {
    is_fallback = line.sixth_cell() == cells.any_value
    _ = owners.get_or_insert(line.first_cell(), Owner { line: line.number, is_fallback })
  }

  owners
}

spec fn has_good_names(row: Row, owners: Map<Text, Owner>) -> Bool {
  (if owners.get(row.name) is some(first) { first.line == row.line })
    and if row.gives_way_to is :named(names) {
      every name in names {
        name != row.name and owners.get(name) is some(owner) and not owner.is_fallback
      }
    }
}

proof fn owners_show_misuse(lines: [Line], at: Int, row: Row, owners: Map<Text, Owner>) {
  require are_in_order(lines), are_owners(owners, lines), 0 <= at < lines.size
  require row.line == lines[at].number,
    row.name == lines[at].first_cell(),
    gives_way_as_written(row, lines[at].text)
  claim has_good_names(row, owners) == not misuses_a_name(lines, at)

  prove every name: Text {
    can_be_named(lines, name) == (owners.get(name) is some(owner) and not owner.is_fallback)
  }
}

fn refuse_misused_names(row: Row, owners: Map<Text, Owner>) {
  claim succeeds == has_good_names(row, owners)

  if owners.get(row.name) is some(first) and first.line != row.line {
    fail Mistake { message: "line {first.line} already has a row named \"{row.name}\"" }
  }

  :named(names) = row.gives_way_to else return
  for name in names {
    if name == row.name {
      fail Mistake { message: "row \"{name}\" can't give way to itself" }
    }

    owner = owners.get(name) else fail Mistake {
      message: "there's no row named \"{name}\" to give way to{non_ascii_note(name)}",
    }

    if owner.is_fallback {
      fail Mistake { message: "can't give way to row \"{name}\", which is a fallback" }
    }
  }
}

fn Line.sixth_cell(self) -> Str {
  claim result == meaning.gives_way_cell(@text)

  if cells.split_trimmed(@text, '|') is [_, _, _, _, _, cell] { cell } else { "" }
}

fn Line.first_cell(self) -> Str {
  claim result == meaning.pieces(@text, '|')[0]

  unicode.trim(@text.cut('|').0)
}

fn read_row(line: Line, declared: Declared) -> Row {
  claim succeeds == is_well_formed(line, declared)
  claim if succeeds { is_row_on(result, line, declared.everyone) }

  written = split_row(line.text, declared.has_sixth_column)
  name = cells.read_name(written.name, "a row's name")
  years = cells.read_numbers(written.year, "year", declared.everyone.years)
  ages = cells.read_numbers(written.age, "age", declared.everyone.ages)
  (required, allowed) = cells.read_requests(written.requests, declared.everyone.allowed)
  if not declared.outcomes.has(written.outcome) {
    fail undeclared_name("outcome", written.outcome, declared.outcomes)
  }

  conditions = Group { years, ages, required, allowed }
  gives_way_to = cells.read_gives_way_to(written.gives_way_to)
  Row { name, line: line.number, conditions, outcome: written.outcome, gives_way_to }
}

// A sixth cell that's left off is blank.
data RowCells { name: Str, year: Str, age: Str, requests: Str, outcome: Str, gives_way_to: Str }

// Fails if the line doesn't have the shape of a row.
fn split_row(line: Str, has_sixth_column: Bool) -> RowCells {
  // This comes first, since the rest of the line may never have been meant as a row.
  if line.starts_with("#") {
    fail Mistake {
      message: "a row's name can't start with #: a comment starts with {comment_mark}",
    }
  }

  refuse_stray_text(line)
  parts = cells.split_trimmed(line, '|')
  if parts.size != 5 and not (parts.size == 6 and has_sixth_column) {
    expected = if has_sixth_column { "5 or 6 cells ({long_header})" } else { "5 cells ({header})" }
    fail Mistake { message: "expected {expected}, but found {parts.size}" }
  }

  (name, year, age, requests, outcome) = (parts[0], parts[1], parts[2], parts[3], parts[4])
  if [year, age, requests].any(cell => cell.is_empty()) {
    fail Mistake { message: "a condition is blank: write {cells.any_value} for any value" }
  }

  RowCells { name, year, age, requests, outcome, gives_way_to: parts.get(5) else "" }
}
