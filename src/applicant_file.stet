// Reads a CSV file of applicants. Whether the table declares their values is left to `classify`.
import csv
import unicode
import ./cells { Mistake }
import ./groups { Applicant }
import ./meaning
import ./table_file { LineMistake }

pub data Entry { line: Int, name: Text, details: Details }
pub type Details = readable(Applicant) | unreadable(Mistake)

// The position of each column that's used, and how many columns there are.
data Columns { name: Int, year: Int, age: Int, requests: Int, count: Int }

// The rows of a CSV text, apart from those that have only blank cells.
spec fn filled_rows(text: [u8]) -> [[[u8]]] {
  csv.table_of(text, ',').filter(row => any cell in row { meaning.trimmed(cell) != "" })
}

spec fn is_column(header: [[u8]], at: Int, title: Str) -> Bool {
  header.get(at) is some(cell) and meaning.trimmed(cell).lower_ascii() == title
}

spec fn are_columns_of(columns: Columns, header: [[u8]]) -> Bool {
  columns.count == header.size
    and is_column(header, columns.name, "name")
    and is_column(header, columns.year, "year")
    and is_column(header, columns.age, "age")
    and is_column(header, columns.requests, "requests")
}

spec fn cell_at(row: [[u8]], at: Int) -> Str { meaning.trimmed(row.get(at) else "") }

spec fn is_readable(row: [[u8]], columns: Columns) -> Bool {
  row.size == columns.count
    and cell_at(row, columns.name) != ""
    and cell_at(row, columns.year).parse_digits(10) is not none
    and cell_at(row, columns.age).parse_digits(10) is not none
}

spec fn is_applicant_in(applicant: Applicant, row: [[u8]], columns: Columns) -> Bool {
  applicant.year == cell_at(row, columns.year).parse_digits(10)
    and applicant.age == cell_at(row, columns.age).parse_digits(10)
    and row.get(columns.requests) is some(cell)
    and are_requests_in(applicant.requests, cell)
}

spec fn are_requests_in(requests: Set<Text>, cell: [u8]) -> Bool {
  every name: Text { requests.has(name) == is_listed(name, cell.parts(';')) }
}

spec fn is_listed(name: Text, lists: [[u8]]) -> Bool {
  any list in lists { is_item(name, list.parts(',')) }
}

spec fn is_item(name: Text, items: [[u8]]) -> Bool {
  name != "" and any item in items { meaning.trimmed(item) == name }
}

spec fn is_entry_for(entry: Entry, row: [[u8]], columns: Columns) -> Bool {
  entry.name == cell_at(row, columns.name) and match entry.details {
    :readable(applicant) => is_readable(row, columns) and is_applicant_in(applicant, row, columns)
    :unreadable(_) => not is_readable(row, columns)
  }
}

spec fn are_entries_for(entries: [Entry], rows: [[[u8]]], columns: Columns) -> Bool {
  entries.size == rows.size
    and every at, entry in entries { is_entry_for(entry, rows[at], columns) }
}

spec fn is_whole_number(piece: [u8]) -> Bool {
  meaning.trimmed(piece) != "" and every byte in meaning.trimmed(piece).bytes { '0' <= byte <= '9' }
}

spec fn is_like_applicant(line: Str, columns: Columns) -> Bool {
  pieces = line.parts(',')
  pieces.size >= columns.count
    and (is_whole_number(pieces.get(columns.year) else "")
      or is_whole_number(pieces.get(columns.age) else ""))
}

// A cell's own quotes are doubled, so a cell is open just when an odd number of quotes came before.
spec fn starts_in_cell(lines: [Str], at: Int) -> Bool {
  0 <= at <= lines.size and lines[..at].sum(line => line.count("\"")) % 2 == 1
}

// The two lines are in one row.
spec fn are_joined(lines: [Str], upper: Int, lower: Int) -> Bool {
  0 <= upper < lower < lines.size and every at in upper + 1..lower + 1 { starts_in_cell(lines, at) }
}

// Only blank rows come before the header, so the file's first letter is in it.
spec fn is_in_header(lines: [Str], at: Int) -> Bool {
  lines.find_where(line => line.bytes.any(byte => byte.is_letter())) is some(title)
    and (at == title or are_joined(lines, at, title) or are_joined(lines, title, at))
}

// No row has two lines that look like applicants, and a header that spans lines has none.
spec fn hides_nobody(lines: [Str], columns: Columns) -> Bool {
  every upper: Int, lower: Int {
    if are_joined(lines, upper, lower) {
      Int(is_like_applicant(lines[upper], columns)) + Int(is_like_applicant(lines[lower], columns))
        <= if is_in_header(lines, upper) { 0 } else { 1 }
    }
  }
}

// A mistake in one applicant's cells spoils only that entry. Broken quoting fails the whole file,
// since it's then unclear where anyone's row ends.
pub fn read(text: Str) -> List<Entry> {
  spec rows = filled_rows(csv.reader(text, ',').remaining())

  claim terminates
  claim never panics

  // Each row after the header gives one entry, with that row's own values.
  claim if succeeds {
    rows.size > 0 and any columns: Columns {
      are_columns_of(columns, rows[0]) and are_entries_for(result, rows[1..], columns)
    }
  }

  // No applicant's line was taken for a part of someone else's row, or of the header.
  claim if succeeds {
    any columns: Columns {
      are_columns_of(columns, rows[0]) and hides_nobody(text.lines(), columns)
    }
  }

  var reader = csv.reader(text, ',')
  if not next_row(edit reader) {
    fail LineMistake { line: 1, message: "the file has no header" }
  }

  columns = find_columns(reader.row) catch e {
    fail LineMistake { line: reader.line, message: e.message }
  }

  var entries = List<Entry>()
  while next_row(edit reader) {
    invariant reader.separator_byte() == ',' and not reader.is_exact()
    invariant entries.size < rows.size
      and filled_rows(reader.remaining()) == rows[entries.size + 1..]
    invariant are_entries_for(entries, rows[1..entries.size + 1], columns)
    decreases rows.size - entries.size

    details = Details.readable(read_applicant(reader.row, columns)) catch e {
      Details.unreadable(e)
    }

    name = unicode.trim(reader.row.get(columns.name) else "")
    entries.push(Entry { line: reader.line, name, details })
  }

  entries
}

// Skips rows that have only blank cells, as a spreadsheet often leaves at the end.
fn next_row(edit reader: csv.Reader) -> Bool {
  proved require reader.separator_byte() == ',' and not reader.is_exact()
  claim reader.separator_byte() == ',' and not reader.is_exact()
  claim if succeeds {
    filled_rows((old reader).remaining())
      == if result { [reader.row] + filled_rows(reader.remaining()) } else { [] }
  }

  loop {
    invariant reader.separator_byte() == ',' and not reader.is_exact()
    invariant filled_rows(reader.remaining()) == filled_rows((old reader).remaining())

    has_row = reader.next() catch e {
      fail LineMistake { line: e.line, message: "{e.kind.message()}" }
    }

    if not has_row { return false }
    if reader.row.any(cell => not unicode.trim(cell).is_empty()) { return true }
  }
}

fn find_columns(header: [Text]) -> Columns {
  claim if succeeds { are_columns_of(result, header) }

  titles = header.map(title => unicode.trim(title).lower_ascii())
  Columns {
    name: find_column(titles, "name"),
    year: find_column(titles, "year"),
    age: find_column(titles, "age"),
    requests: find_column(titles, "requests"),
    count: titles.size,
  }
}

fn find_column(titles: [Text], wanted: Str) -> Int {
  if titles.count(title => title == wanted) > 1 {
    fail Mistake { message: "the header has more than one \"{wanted}\" column" }
  }

  titles.find_where(title => title == wanted)
    else fail Mistake { message: "the header has no \"{wanted}\" column" }
}

fn read_applicant(row: [Text], columns: Columns) -> Applicant {
  proved require every at in [columns.name, columns.year, columns.age, columns.requests] {
    0 <= at < columns.count
  }

  claim succeeds == is_readable(row, columns)
  claim if succeeds { is_applicant_in(result, row, columns) }

  if row.size != columns.count {
    fail Mistake { message: "expected {columns.count} cells, but found {row.size}" }
  }

  if unicode.trim(row[columns.name]).is_empty() { fail Mistake { message: "the name is blank" } }
  requests = read_requests(row[columns.requests])
  year = read_number(row[columns.year], "year")
  Applicant { year, age: read_number(row[columns.age], "age"), requests }
}

fn read_requests(cell: Str) -> Set<Text> {
  claim are_requests_in(result, cell)

  var requests = Set<Text>()
  for list in cell.split(';') {
    invariant every name: Text {
      is_listed(name, cell.parts(';')) == (requests.has(name) or is_listed(name, _rest.remaining()))
    }

    spec before = requests
    for item in list.split(',') {
      invariant every name: Text {
        (before.has(name) or is_item(name, list.parts(',')))
          == (requests.has(name) or is_item(name, _rest.remaining()))
      }

      request = unicode.trim(item)
      if not request.is_empty() { requests.add(request) }
    }
  }

  requests
}

fn read_number(cell: Str, attribute: Str) -> Int {
  cells.read_number(unicode.trim(cell))
    else fail Mistake { message: "can't read the {attribute} \"{cell}\" as a whole number" }
}
