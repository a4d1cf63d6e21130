// Reads a CSV file of applicants, without looking at any table. Whether the table declares their
// values, and whether a request has spilled into the next cell, is left to screening.stet.
part applicant_file/columns, applicant_file/entries, applicant_file/rows
part applicant_file/separator, applicant_file/stray_quotes

import csv
import system
import unicode
import ./cells
import ./groups { Applicant }
import ./meaning
import ./mistakes { LineMistake, Mistake, non_ascii_note }

// `after_requests` is the cell just after the requests, if that column is an ignored one. An
// unquoted separator can spill a request into it.
pub data Entry { line: Int, name: Text, details: Details, after_requests: Text? = none }
pub type Details = readable(Applicant) | unreadable(Mistake)

pub fn read(text: Str) -> List<Entry> {
  claim terminates
  claim never panics

  // The whole file is read with the separator that its header calls for.
  claim if read_with(text, separator_of(text)) returns entries {
    succeeds and identical(result, entries)
  } else {
    fails
  }

  // Semicolons never change the answer for a file that can be read with commas.
  claim if read_with(text, ',') returns entries { succeeds and identical(result, entries) }

  read_with(text, choose_separator(text))
}

// A mistake in one applicant's cells spoils only that entry. Broken quoting fails the whole file,
// since it's then unclear where anyone's row ends. So does a quote that may hide an applicant.
fn read_with(text: Str, separator: csv.Separator) -> List<Entry> {
  spec rows = filled_rows(csv.reader(text, separator).remaining(), separator)

  claim terminates
  claim never panics

  // Each row after the header gives one entry, with that row's own values.
  claim if succeeds {
    rows.size > 0 and any columns: Columns {
      are_columns_of(columns, rows[0], separator) and are_entries_for(result, rows[1..], columns)
    }
  }

  // So a file that's read with commas is one for which they're chosen.
  claim if succeeds {
    is_good_header(header_of(csv.without_bom(text, true), separator))
  }

  // No applicant's line was taken for a part of someone else's row, or of the header.
  claim if succeeds {
    any columns: Columns {
      are_columns_of(columns, rows[0], separator)
        and hides_nobody(text.lines(), text.lines().size, columns)
    }
  }

  // Apart from that, only broken quoting or a missing or faulty header refuses a file.
  claim if fails {
    next_row failed _ or rows.size == 0 or find_columns failed _ or any columns: Columns {
      are_columns_of(columns, rows[0], separator)
        and not hides_nobody(text.lines(), text.lines().size, columns)
    }
  }

  var reader = csv.reader(text, separator)
  if not next_row(edit reader) {
    fail LineMistake { line: 1, message: "the file has no header" }
  }

  columns = find_columns(reader.row, separator) catch e { fail e.on_line(reader.line) }

  joined = find_joined_row(text.lines(), columns)
  var entries = List<Entry>()

  // Reading stops once it has a joined row, so that the file's first fault is the one reported.
  while not (joined is some(row) and row.first <= reader.line) and next_row(edit reader) {
    invariant reader.separator_byte() == separator and is_ready(reader)
    invariant entries.size < rows.size
      and filled_rows(reader.remaining(), separator) == rows[entries.size + 1..]
    invariant are_entries_for(entries, rows[1..entries.size + 1], columns)
    decreases rows.size - entries.size

    entries.push(read_entry(reader.row, reader.line, columns))
  }

  if joined is some(row) {
    fail LineMistake {
      line: row.first,
      message: "a quote joins the lines from here to line {row.last}, which may hide an applicant",
    }
  }

  entries
}

spec fn are_entries_for(entries: [Entry], rows: [[[u8]]], columns: Columns) -> Bool {
  entries.size == rows.size
    and every at, entry in entries { is_entry_for(entry, rows[at], columns) }
}

// Two files that have the same cells give the same applicants, whichever separator each uses.
pub proof fn separator_does_not_change_applicants(a: Str, b: Str) {
  require filled_rows(csv.without_bom(a, true), separator_of(a))
    == filled_rows(csv.without_bom(b, true), separator_of(b))
  claim if read(a) returns first and read(b) returns second {
    first.size == second.size and every at, entry in first { is_same_applicant(entry, second[at]) }
  }
}

spec fn is_same_applicant(a: Entry, b: Entry) -> Bool {
  a.name == b.name and a.after_requests == b.after_requests and match (a.details, b.details) {
    (:readable(one), :readable(other)) => one.year == other.year
      and one.age == other.age
      and every name: Text { one.requests.has(name) == other.requests.has(name) }
    (:unreadable(_), :unreadable(_)) => true
    else => false
  }
}

// For the file's applicant at this position, the request stands alone in an ignored cell just after
// the requests cell, which lacks it.
pub spec fn has_spilled(text: Str, at: Int, request: Text) -> Bool {
  rows = filled_rows(csv.without_bom(text, true), separator_of(text))
  0 <= at < rows.size - 1 and any column in 0..rows[0].size - 1 {
    is_titled(rows[0], column, "requests")
      and (every title in ["name", "year", "age"] { not is_titled(rows[0], column + 1, title) })
      and cell_at(rows[at + 1], column + 1) == request
      and rows[at + 1].get(column) is some(cell)
      and not is_listed(request, cell.parts(';'))
  }
}
