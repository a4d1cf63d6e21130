// Steps through the rows of the CSV text that aren't blank.
part of applicant_file

// Skips rows that have only blank cells, as a spreadsheet often leaves at the end.
fn next_row(edit reader: csv.Reader) -> Bool {
  spec separator = (old reader).separator_byte()

  proved require is_ready(reader)
  claim reader.separator_byte() == separator and not reader.is_exact()
  claim if succeeds {
    is_ready(reader)
      and filled_rows((old reader).remaining(), separator)
        == if result { [reader.row] + filled_rows(reader.remaining(), separator) } else { [] }
  }

  claim header_of((old reader).remaining(), separator)
    == if succeeds and result { reader.row } else { [] }

  loop {
    invariant reader.separator_byte() == separator and is_ready(reader)
    invariant header_of(reader.remaining(), separator)
      == header_of((old reader).remaining(), separator)
    invariant filled_rows(reader.remaining(), separator)
      == filled_rows((old reader).remaining(), separator)

    has_row = reader.next() catch e {
      fail LineMistake { line: e.line, message: "{e.kind.message()}" }
    }

    if not has_row { return false }
    if reader.row.any(cell => not unicode.trim(cell).is_empty()) { return true }
  }
}

// The reader is set up as `csv.reader` leaves it, and has met no broken quoting.
spec fn is_ready(reader: csv.Reader) -> Bool {
  not reader.is_exact()
    and reader.names.is_empty()
    and reader.max_cells == system.no_limit
    and not reader.has_failed()
}

// The rows of a CSV text, apart from those that have only blank cells.
spec fn filled_rows(text: [u8], separator: u8) -> [[[u8]]] {
  csv.table_of(text, separator).filter(row => any cell in row { meaning.trimmed(cell) != "" })
}

// The first row that isn't blank. It has no cells if there's none, or if the quoting breaks first.
spec fn header_of(text: [u8], separator: u8) -> [[u8]] {
  decreases text.size

  body = csv.skip_to_record(text, false)
  if body == "" or not csv.is_record(body, separator, system.no_limit) { return [] }
  row = csv.cells_of(body, separator)
  if any cell in row { meaning.trimmed(cell) != "" } { return row }
  header_of(csv.after_records(text, separator, false, 1), separator)
}
