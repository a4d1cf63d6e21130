// Reads one applicant's cells.
part of applicant_file

fn read_entry(row: [Text], line: Int, columns: Columns) -> Entry {
  proved require every at in [columns.name, columns.year, columns.age, columns.requests] {
    0 <= at < columns.count
  }

  claim is_entry_for(result, row, columns)

  details = Details.readable(read_applicant(row, columns)) catch e { Details.unreadable(e) }
  name = unicode.trim(row.get(columns.name) else "")
  Entry { line, name, details, after_requests: read_after_requests(row, columns) }
}

spec fn is_entry_for(entry: Entry, row: [[u8]], columns: Columns) -> Bool {
  entry.name == cell_at(row, columns.name)
    and are_details_in(entry.details, row, columns)
    and is_cell_after_requests(entry.after_requests, row, columns)
}

spec fn are_details_in(details: Details, row: [[u8]], columns: Columns) -> Bool {
  match details {
    :readable(applicant) => is_readable(row, columns) and is_applicant_in(applicant, row, columns)
    :unreadable(_) => not is_readable(row, columns)
  }
}

spec fn cell_at(row: [[u8]], at: Int) -> Str { meaning.trimmed(row.get(at) else "") }

fn read_applicant(row: [Text], columns: Columns) -> Applicant {
  proved require every at in [columns.name, columns.year, columns.age, columns.requests] {
    0 <= at < columns.count
  }

  claim succeeds == is_readable(row, columns)
  claim if succeeds { is_applicant_in(result, row, columns) }

  if row.size != columns.count {
    fail Mistake { message: "expected {columns.count} cells, but found {row.size}" }
  }

  if unicode.trim(row[columns.name]).is_empty() { fail Mistake { message: "the name is blank" } }
  requests = split_requests(row[columns.requests])
  year = read_year_or_age(row[columns.year], "year")
  Applicant { year, age: read_year_or_age(row[columns.age], "age"), requests }
}

spec fn is_readable(row: [[u8]], columns: Columns) -> Bool {
  row.size == columns.count
    and cell_at(row, columns.name) != ""
    and cell_at(row, columns.year).parse_digits(10) is not none
    and cell_at(row, columns.age).parse_digits(10) is not none
}

spec fn is_applicant_in(applicant: Applicant, row: [[u8]], columns: Columns) -> Bool {
  applicant.year == cell_at(row, columns.year).parse_digits(10)
    and applicant.age == cell_at(row, columns.age).parse_digits(10)
    and row.get(columns.requests) is some(cell)
    and are_requests_in(applicant.requests, cell)
}

fn read_year_or_age(cell: Str, attribute: Str) -> Int {
  cells.read_number(unicode.trim(cell)) else fail Mistake {
    message: "can't read the {attribute} \"{cell}\" as a whole number{non_ascii_note(cell)}",
  }
}

fn split_requests(cell: Str) -> Set<Text> {
  claim are_requests_in(result, cell)

  var requests = Set<Text>()
  for list in cell.split(';') {
    invariant every name: Text {
      is_listed(name, cell.parts(';')) == (requests.has(name) or is_listed(name, _rest.remaining()))
    }

    spec before = requests
    for item in list.split(',') {
      invariant every name: Text {
        (before.has(name) or is_item(name, list.parts(',')))
          == (requests.has(name) or is_item(name, _rest.remaining()))
      }

      request = unicode.trim(item)
      if not request.is_empty() { requests.add(request) }
    }
  }

  requests
}

spec fn are_requests_in(requests: Set<Text>, cell: [u8]) -> Bool {
  every name: Text { requests.has(name) == is_listed(name, cell.parts(';')) }
}

spec fn is_listed(name: Text, lists: [[u8]]) -> Bool {
  any list in lists { is_item(name, list.parts(',')) }
}

spec fn is_item(name: Text, items: [[u8]]) -> Bool {
  name != "" and any item in items { meaning.trimmed(item) == name }
}

fn read_after_requests(row: [Text], columns: Columns) -> Text? {
  proved require 0 <= columns.requests < columns.count

  next = columns.requests + 1
  if [columns.name, columns.year, columns.age].has(next) { return none }
  unicode.trim(try row.get(next))
}

// It's none if the row ends at the requests, or if the next column is one that's used.
spec fn is_cell_after_requests(kept: Text?, row: [[u8]], columns: Columns) -> Bool {
  next = columns.requests + 1
  if next < row.size and next != columns.name and next != columns.year and next != columns.age {
    kept is some(cell) and cell == cell_at(row, next)
  } else {
    kept is none
  }
}
