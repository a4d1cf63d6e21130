// Reads a CSV file of applicants. Whether the table declares their values is left to `classify`.
import csv
import system
import unicode
import ./cells { Mistake }
import ./groups { Applicant }
import ./meaning
import ./table_file { LineMistake }

// `after_requests` is the cell just after the requests, if that column is an ignored one. An
// unquoted separator can spill a request into it.
pub data Entry { line: Int, name: Text, details: Details, after_requests: Text? = none }
pub type Details = readable(Applicant) | unreadable(Mistake)

// The position of each column that's used, how many columns there are, and what's between them.
data Columns { name: Int, year: Int, age: Int, requests: Int, count: Int, separator: csv.Separator }

// The numbers of the lines on which a row starts and ends.
data RowLines { first: Int, last: Int }

// The rows of a CSV text, apart from those that have only blank cells.
spec fn filled_rows(text: [u8], separator: u8) -> [[[u8]]] {
  csv.table_of(text, separator).filter(row => any cell in row { meaning.trimmed(cell) != "" })
}

spec fn is_titled(header: [[u8]], at: Int, title: Str) -> Bool {
  header.get(at) is some(cell) and meaning.trimmed(cell).lower_ascii() == title
}

// This column has the title, and no other does.
spec fn is_column(header: [[u8]], at: Int, title: Str) -> Bool {
  is_titled(header, at, title)
    and every other in 0..header.size { other == at or not is_titled(header, other, title) }
}

// The first row that isn't blank. It has no cells if there's none, or if the quoting breaks first.
spec fn header_of(text: [u8], separator: u8) -> [[u8]] {
  decreases text.size

  body = csv.skip_to_record(text, false)
  if body == "" or not csv.is_record(body, separator, system.no_limit) { return [] }
  row = csv.cells_of(body, separator)
  if any cell in row { meaning.trimmed(cell) != "" } { return row }
  header_of(csv.after_records(text, separator, false, 1), separator)
}

spec fn is_good_header(header: [[u8]]) -> Bool {
  every title in ["name", "year", "age", "requests"] {
    any at in 0..header.size { is_column(header, at, title) }
  }
}

spec fn has_some_title(header: [[u8]]) -> Bool {
  any title in ["name", "year", "age", "requests"] {
    any at in 0..header.size { is_titled(header, at, title) }
  }
}

spec fn separator_of(text: Str) -> csv.Separator {
  body = csv.without_bom(text, true)
  if not is_good_header(header_of(body, ',')) and has_some_title(header_of(body, ';')) {
    ';'
  } else {
    ','
  }
}

spec fn are_columns_of(columns: Columns, header: [[u8]], separator: u8) -> Bool {
  columns.count == header.size
    and columns.separator == separator
    and is_column(header, columns.name, "name")
    and is_column(header, columns.year, "year")
    and is_column(header, columns.age, "age")
    and is_column(header, columns.requests, "requests")
}

spec fn cell_at(row: [[u8]], at: Int) -> Str { meaning.trimmed(row.get(at) else "") }

spec fn is_readable(row: [[u8]], columns: Columns) -> Bool {
  row.size == columns.count
    and cell_at(row, columns.name) != ""
    and cell_at(row, columns.year).parse_digits(10) is not none
    and cell_at(row, columns.age).parse_digits(10) is not none
}

spec fn is_applicant_in(applicant: Applicant, row: [[u8]], columns: Columns) -> Bool {
  applicant.year == cell_at(row, columns.year).parse_digits(10)
    and applicant.age == cell_at(row, columns.age).parse_digits(10)
    and row.get(columns.requests) is some(cell)
    and are_requests_in(applicant.requests, cell)
}

spec fn are_requests_in(requests: Set<Text>, cell: [u8]) -> Bool {
  every name: Text { requests.has(name) == is_listed(name, cell.parts(';')) }
}

spec fn is_listed(name: Text, lists: [[u8]]) -> Bool {
  any list in lists { is_item(name, list.parts(',')) }
}

spec fn is_item(name: Text, items: [[u8]]) -> Bool {
  name != "" and any item in items { meaning.trimmed(item) == name }
}

spec fn is_entry_for(entry: Entry, row: [[u8]], columns: Columns) -> Bool {
  next = columns.requests + 1
  entry.name == cell_at(row, columns.name)
    and (if next < row.size
        and next != columns.name
        and next != columns.year
        and next != columns.age {
          entry.after_requests is some(cell) and cell == cell_at(row, next)
        } else {
          entry.after_requests is none
        })
    and match entry.details {
      :readable(applicant) => is_readable(row, columns) and is_applicant_in(applicant, row, columns)
      :unreadable(_) => not is_readable(row, columns)
    }
}

spec fn are_entries_for(entries: [Entry], rows: [[[u8]]], columns: Columns) -> Bool {
  entries.size == rows.size
    and every at, entry in entries { is_entry_for(entry, rows[at], columns) }
}

spec fn is_same_applicant(a: Entry, b: Entry) -> Bool {
  a.name == b.name and a.after_requests == b.after_requests and match (a.details, b.details) {
    (:readable(one), :readable(other)) => one.year == other.year
      and one.age == other.age
      and every name: Text { one.requests.has(name) == other.requests.has(name) }
    (:unreadable(_), :unreadable(_)) => true
    else => false
  }
}

// For the file's applicant at this position, the request stands alone in an ignored cell just after
// the requests cell, which lacks it.
pub spec fn has_spilled(text: Str, at: Int, request: Text) -> Bool {
  rows = filled_rows(csv.without_bom(text, true), separator_of(text))
  0 <= at < rows.size - 1 and any column in 0..rows[0].size - 1 {
    is_titled(rows[0], column, "requests")
      and (every title in ["name", "year", "age"] { not is_titled(rows[0], column + 1, title) })
      and cell_at(rows[at + 1], column + 1) == request
      and rows[at + 1].get(column) is some(cell)
      and not is_listed(request, cell.parts(';'))
  }
}

spec fn is_whole_number(piece: [u8]) -> Bool {
  meaning.trimmed(piece) != "" and every byte in meaning.trimmed(piece).bytes { '0' <= byte <= '9' }
}

spec fn is_like_applicant(line: Str, columns: Columns) -> Bool {
  pieces = line.parts(columns.separator)
  pieces.size >= columns.count
    and (is_whole_number(pieces.get(columns.year) else "")
      or is_whole_number(pieces.get(columns.age) else ""))
}

// A cell's own quotes are doubled, so a cell is open just when an odd number of quotes came before.
spec fn starts_in_cell(lines: [Str], at: Int) -> Bool {
  0 <= at <= lines.size and lines[..at].sum(line => line.count("\"")) % 2 == 1
}

// The two lines are in one row.
spec fn are_joined(lines: [Str], upper: Int, lower: Int) -> Bool {
  0 <= upper < lower < lines.size and every at in upper + 1..lower + 1 { starts_in_cell(lines, at) }
}

// Only blank rows come before the header, so the file's first letter is in it.
spec fn is_in_header(lines: [Str], at: Int) -> Bool {
  lines.find_where(line => line.bytes.any(byte => byte.is_letter())) is some(title)
    and (at == title or are_joined(lines, at, title) or are_joined(lines, title, at))
}

// The lines are in one row, and both look like applicants. In the header, one is enough.
spec fn is_hiding(lines: [Str], upper: Int, lower: Int, columns: Columns) -> Bool {
  are_joined(lines, upper, lower)
    and if is_in_header(lines, upper) {
      is_like_applicant(lines[upper], columns) or is_like_applicant(lines[lower], columns)
    } else {
      is_like_applicant(lines[upper], columns) and is_like_applicant(lines[lower], columns)
    }
}

// No row that starts before `end` hides an applicant.
spec fn hides_nobody(lines: [Str], end: Int, columns: Columns) -> Bool {
  every upper in 0..end {
    every lower in 0..lines.size { not is_hiding(lines, upper, lower, columns) }
  }
}

// These lines, and no others, make one row.
spec fn is_row_on(lines: [Str], start: Int, end: Int) -> Bool {
  0 <= start < end <= lines.size
    and not starts_in_cell(lines, start)
    and (every at in start + 1..end { starts_in_cell(lines, at) })
    and (end == lines.size or not starts_in_cell(lines, end))
}

pub fn read(text: Str) -> List<Entry> {
  claim terminates
  claim never panics

  // The whole file is read with the separator that its header calls for.
  claim if read_with(text, separator_of(text)) returns entries {
    succeeds and identical(result, entries)
  } else {
    fails
  }

  // Semicolons never change the answer for a file that can be read with commas.
  claim if read_with(text, ',') returns entries { succeeds and identical(result, entries) }

  read_with(text, choose_separator(text))
}

// Two files that have the same cells give the same applicants, whichever separator each uses.
pub proof fn separator_does_not_change_applicants(a: Str, b: Str) {
  require filled_rows(csv.without_bom(a, true), separator_of(a))
    == filled_rows(csv.without_bom(b, true), separator_of(b))
  claim if read(a) returns first and read(b) returns second {
    first.size == second.size and every at, entry in first { is_same_applicant(entry, second[at]) }
  }
}

// Commas are tried first. One title is enough for semicolons, so that a header which lacks another
// is refused by that title's name.
fn choose_separator(text: Str) -> csv.Separator {
  claim result == separator_of(text)

  _ = find_columns(header_with(text, ','), ',') catch _ {
    has_title =
      titles_in(header_with(text, ';')).any(title => title is "name" | "year" | "age" | "requests")
    if has_title { return ';' }
  }

  ','
}

// A header that's missing or badly quoted has no cells. `read_with` reports those faults.
fn header_with(text: Str, separator: csv.Separator) -> List<Text> {
  claim result == header_of(csv.without_bom(text, true), separator)

  var reader = csv.reader(text, separator)
  has_header = next_row(edit reader) catch _ { false }
  if has_header { reader.row } else { [] }
}

// A mistake in one applicant's cells spoils only that entry. Broken quoting fails the whole file,
// since it's then unclear where anyone's row ends. So does a quote that may hide an applicant.
fn read_with(text: Str, separator: csv.Separator) -> List<Entry> {
  spec rows = filled_rows(csv.reader(text, separator).remaining(), separator)

  claim terminates
  claim never panics

  // Each row after the header gives one entry, with that row's own values.
  claim if succeeds {
    rows.size > 0 and any columns: Columns {
      are_columns_of(columns, rows[0], separator) and are_entries_for(result, rows[1..], columns)
    }
  }

  // So a file that's read with commas is one for which they're chosen.
  claim if succeeds {
    is_good_header(header_of(csv.without_bom(text, true), separator))
  }

  // No applicant's line was taken for a part of someone else's row, or of the header.
  claim if succeeds {
    any columns: Columns {
      are_columns_of(columns, rows[0], separator)
        and hides_nobody(text.lines(), text.lines().size, columns)
    }
  }

  // Apart from that, only broken quoting or a missing or faulty header refuses a file.
  claim if fails {
    next_row failed _ or rows.size == 0 or find_columns failed _ or any columns: Columns {
      are_columns_of(columns, rows[0], separator)
        and not hides_nobody(text.lines(), text.lines().size, columns)
    }
  }

  var reader = csv.reader(text, separator)
  if not next_row(edit reader) {
    fail LineMistake { line: 1, message: "the file has no header" }
  }

  columns = find_columns(reader.row, separator) catch e {
    fail LineMistake { line: reader.line, message: e.message }
  }

  joined = find_joined_row(text.lines(), columns)
  var entries = List<Entry>()

  // Reading stops once it has a joined row, so that the file's first fault is the one reported.
  while not (joined is some(row) and row.first <= reader.line) and next_row(edit reader) {
    invariant reader.separator_byte() == separator and is_ready(reader)
    invariant entries.size < rows.size
      and filled_rows(reader.remaining(), separator) == rows[entries.size + 1..]
    invariant are_entries_for(entries, rows[1..entries.size + 1], columns)
    decreases rows.size - entries.size

    details = Details.readable(read_applicant(reader.row, columns)) catch e {
      Details.unreadable(e)
    }

    name = unicode.trim(reader.row.get(columns.name) else "")
    after_requests = read_after_requests(reader.row, columns)
    entries.push(Entry { line: reader.line, name, details, after_requests })
  }

  if joined is some(row) {
    fail LineMistake {
      line: row.first,
      message: "a quote joins the lines from here to line {row.last}, which may hide an applicant",
    }
  }

  entries
}

// Returns the first row that spans lines and may hide an applicant. The CSV reader doesn't keep a
// row's quotes, which the rule needs, so this goes by the file's own lines.
fn find_joined_row(lines: [Str], columns: Columns) -> RowLines? {
  proved require 0 <= columns.year < columns.count and 0 <= columns.age < columns.count
  claim match result {
    none => hides_nobody(lines, lines.size, columns)
    some(row) => is_row_on(lines, row.first - 1, row.last)
      and hides_nobody(lines, row.first - 1, columns)
      and not hides_nobody(lines, row.last, columns)
  }

  title = lines.find_where(line => line.bytes.any(byte => byte.is_letter()))
  var start = 0
  while start < lines.size {
    invariant 0 <= start <= lines.size and (start == lines.size or not starts_in_cell(lines, start))
    invariant hides_nobody(lines, start, columns)

    end = row_end(lines, start)
    is_header = title is some(at) and start <= at < end
    prove every at in start..end { is_in_header(lines, at) == is_header }
    if may_hide_applicant(lines[start..end], is_header, columns) {
      return RowLines { first: start + 1, last: end }
    }

    start = end
  }

  none
}

// Returns the position after the last line of the row that begins at `start`.
fn row_end(lines: [Str], start: Int) -> Int {
  proved require 0 <= start < lines.size and not starts_in_cell(lines, start)
  claim is_row_on(lines, start, result)

  var is_in_cell = false
  for at in start..lines.size {
    invariant is_in_cell == starts_in_cell(lines, at)

    if lines[at].count("\"") % 2 == 1 { is_in_cell = not is_in_cell }
    if not is_in_cell { return at + 1 }
  }

  lines.size
}

fn may_hide_applicant(row: [Str], is_header: Bool, columns: Columns) -> Bool {
  proved require 0 <= columns.year < columns.count and 0 <= columns.age < columns.count
  claim result == any lower in 0..row.size {
    any upper in 0..lower {
      if is_header {
        is_like_applicant(row[upper], columns) or is_like_applicant(row[lower], columns)
      } else {
        is_like_applicant(row[upper], columns) and is_like_applicant(row[lower], columns)
      }
    }
  }

  if row.size < 2 { return false }
  first = row.find_where(line => looks_like_applicant(line, columns)) else return false
  is_header or row[first + 1..].any(line => looks_like_applicant(line, columns))
}

fn looks_like_applicant(line: Str, columns: Columns) -> Bool {
  proved require 0 <= columns.year < columns.count and 0 <= columns.age < columns.count
  claim result == is_like_applicant(line, columns)

  pieces = cells.split_trimmed(line, columns.separator)
  pieces.size >= columns.count
    and (is_digits(pieces[columns.year]) or is_digits(pieces[columns.age]))
}

// Unlike `cells.read_number`, this takes a number that's too large to hold.
fn is_digits(text: Str) -> Bool {
  not text.is_empty() and text.bytes.all(byte => byte.is_digit())
}

// The reader is set up as `csv.reader` leaves it, and has met no broken quoting.
spec fn is_ready(reader: csv.Reader) -> Bool {
  not reader.is_exact()
    and reader.names.is_empty()
    and reader.max_cells == system.no_limit
    and not reader.has_failed()
}

// Skips rows that have only blank cells, as a spreadsheet often leaves at the end.
fn next_row(edit reader: csv.Reader) -> Bool {
  spec separator = (old reader).separator_byte()

  proved require is_ready(reader)
  claim reader.separator_byte() == separator and not reader.is_exact()
  claim if succeeds {
    is_ready(reader)
      and filled_rows((old reader).remaining(), separator)
        == if result { [reader.row] + filled_rows(reader.remaining(), separator) } else { [] }
  }

  claim header_of((old reader).remaining(), separator)
    == if succeeds and result { reader.row } else { [] }

  loop {
    invariant reader.separator_byte() == separator and is_ready(reader)
    invariant header_of(reader.remaining(), separator)
      == header_of((old reader).remaining(), separator)
    invariant filled_rows(reader.remaining(), separator)
      == filled_rows((old reader).remaining(), separator)

    has_row = reader.next() catch e {
      fail LineMistake { line: e.line, message: "{e.kind.message()}" }
    }

    if not has_row { return false }
    if reader.row.any(cell => not unicode.trim(cell).is_empty()) { return true }
  }
}

fn find_columns(header: [Text], separator: csv.Separator) -> Columns {
  claim succeeds == is_good_header(header)
  claim if succeeds { are_columns_of(result, header, separator) }

  titles = titles_in(header)
  Columns {
    name: find_column(titles, "name"),
    year: find_column(titles, "year"),
    age: find_column(titles, "age"),
    requests: find_column(titles, "requests"),
    count: titles.size,
    separator,
  }
}

fn titles_in(header: [Text]) -> List<Text> {
  claim result.size == header.size
  claim every at, cell in header { result[at] == meaning.trimmed(cell).lower_ascii() }

  header.map(title => unicode.trim(title).lower_ascii())
}

fn find_column(titles: [Text], wanted: Str) -> Int {
  claim every at, title in titles {
    (succeeds and result == at)
      == (title == wanted
        and every other in 0..titles.size { other == at or titles[other] != wanted })
  }

  claim if succeeds { 0 <= result < titles.size }

  if titles.count(title => title == wanted) > 1 {
    fail Mistake { message: "the header has more than one \"{wanted}\" column" }
  }

  titles.find_where(title => title == wanted)
    else fail Mistake { message: "the header has no \"{wanted}\" column" }
}

fn read_applicant(row: [Text], columns: Columns) -> Applicant {
  proved require every at in [columns.name, columns.year, columns.age, columns.requests] {
    0 <= at < columns.count
  }

  claim succeeds == is_readable(row, columns)
  claim if succeeds { is_applicant_in(result, row, columns) }

  if row.size != columns.count {
    fail Mistake { message: "expected {columns.count} cells, but found {row.size}" }
  }

  if unicode.trim(row[columns.name]).is_empty() { fail Mistake { message: "the name is blank" } }
  requests = read_requests(row[columns.requests])
  year = read_number(row[columns.year], "year")
  Applicant { year, age: read_number(row[columns.age], "age"), requests }
}

fn read_requests(cell: Str) -> Set<Text> {
  claim are_requests_in(result, cell)

  var requests = Set<Text>()
  for list in cell.split(';') {
    invariant every name: Text {
      is_listed(name, cell.parts(';')) == (requests.has(name) or is_listed(name, _rest.remaining()))
    }

    spec before = requests
    for item in list.split(',') {
      invariant every name: Text {
        (before.has(name) or is_item(name, list.parts(',')))
          == (requests.has(name) or is_item(name, _rest.remaining()))
      }

      request = unicode.trim(item)
      if not request.is_empty() { requests.add(request) }
    }
  }

  requests
}

fn read_after_requests(row: [Text], columns: Columns) -> Text? {
  proved require 0 <= columns.requests < columns.count

  next = columns.requests + 1
  if [columns.name, columns.year, columns.age].has(next) { return none }
  unicode.trim(try row.get(next))
}

fn read_number(cell: Str, attribute: Str) -> Int {
  cells.read_number(unicode.trim(cell)) else fail Mistake {
    message: "can't read the {attribute} \"{cell}\" as a whole number{cells.non_ascii_note(cell)}",
  }
}
