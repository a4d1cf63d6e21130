// Reads a CSV file of applicants. Whether the table declares their values is left to `classify`.
import csv
import unicode
import ./cells { Mistake }
import ./groups { Applicant }
import ./table_file { LineMistake }

pub data Entry { line: Int, name: Text, details: Details }
pub type Details = readable(Applicant) | unreadable(Mistake)

// The position of each column that's used, and how many columns there are.
data Columns { name: Int, year: Int, age: Int, requests: Int, count: Int }

const request_separators = ascii_set(";,")

// A mistake in one applicant's cells spoils only that entry. Broken quoting fails the whole file,
// since it's then unclear where anyone's row ends.
pub fn read(text: Str) -> List<Entry> {
  var reader = csv.reader(text, ',')
  if not next_row(edit reader) {
    fail LineMistake { line: 1, message: "the file has no header" }
  }

  columns = find_columns(reader.row) catch e {
    fail LineMistake { line: reader.line, message: e.message }
  }

  var entries = List<Entry>()
  while next_row(edit reader) {
    details = Details.readable(read_applicant(reader.row, columns)) catch e {
      Details.unreadable(e)
    }

    name = unicode.trim(reader.row.get(columns.name) else "")
    entries.push(Entry { line: reader.line, name, details })
  }

  entries
}

// Skips rows that have only blank cells, as a spreadsheet often leaves at the end.
fn next_row(edit reader: csv.Reader) -> Bool {
  loop {
    has_row = reader.next() catch e {
      fail LineMistake { line: e.line, message: "{e.kind.message()}" }
    }

    if not has_row { return false }
    if reader.row.any(cell => not unicode.trim(cell).is_empty()) { return true }
  }
}

fn find_columns(header: [Text]) -> Columns {
  titles = header.map(title => unicode.trim(title).lower_ascii())
  Columns {
    name: find_column(titles, "name"),
    year: find_column(titles, "year"),
    age: find_column(titles, "age"),
    requests: find_column(titles, "requests"),
    count: titles.size,
  }
}

fn find_column(titles: [Text], wanted: Str) -> Int {
  if titles.count(title => title == wanted) > 1 {
    fail Mistake { message: "the header has more than one \"{wanted}\" column" }
  }

  titles.find_where(title => title == wanted)
    else fail Mistake { message: "the header has no \"{wanted}\" column" }
}

fn read_applicant(row: [Text], columns: Columns) -> Applicant {
  if row.size != columns.count {
    fail Mistake { message: "expected {columns.count} cells, but found {row.size}" }
  }

  if unicode.trim(row[columns.name]).is_empty() { fail Mistake { message: "the name is blank" } }
  var requests = Set<Text>()
  for item in row[columns.requests].split_in(request_separators) {
    request = unicode.trim(item)
    if not request.is_empty() { requests.add(request) }
  }

  year = read_number(row[columns.year], "year")
  Applicant { year, age: read_number(row[columns.age], "age"), requests }
}

fn read_number(cell: Str, attribute: Str) -> Int {
  cells.read_number(unicode.trim(cell))
    else fail Mistake { message: "can't read the {attribute} \"{cell}\" as a whole number" }
}
