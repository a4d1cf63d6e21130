// Two stray quotes, such as ditto marks, join lines into one row. This looks for a row that may
// hide an applicant in that way.
part of applicant_file

// The numbers of the lines on which a row starts and ends.
data RowLines { first: Int, last: Int }

// Returns the first row that spans lines and may hide an applicant. The CSV reader doesn't keep a
// row's quotes, which the rule needs, so this goes by the file's own lines.
fn find_joined_row(lines: [Str], columns: Columns) -> RowLines? {
  proved require 0 <= columns.year < columns.count and 0 <= columns.age < columns.count
  claim match result {
    none => hides_nobody(lines, lines.size, columns)
    some(row) => is_row_on(lines, row.first - 1, row.last)
      and hides_nobody(lines, row.first - 1, columns)
      and not hides_nobody(lines, row.last, columns)
  }

  title = lines.find_where(line => line.bytes.any(byte => byte.is_letter()))
  var start = 0
  while start < lines.size {
    invariant 0 <= start <= lines.size and (start == lines.size or not starts_in_cell(lines, start))
    invariant hides_nobody(lines, start, columns)

    end = row_end(lines, start)
    is_header = title is some(at) and start <= at < end
    prove every at in start..end { is_in_header(lines, at) == is_header }
    if may_hide_applicant(lines[start..end], is_header, columns) {
      return RowLines { first: start + 1, last: end }
    }

    start = end
  }

  none
}

// Returns the position after the last line of the row that begins at `start`.
fn row_end(lines: [Str], start: Int) -> Int {
  proved require 0 <= start < lines.size and not starts_in_cell(lines, start)
  claim is_row_on(lines, start, result)

  var is_in_cell = false
  for at in start..lines.size {
    invariant is_in_cell == starts_in_cell(lines, at)

    if lines[at].count("\"") % 2 == 1 { is_in_cell = not is_in_cell }
    if not is_in_cell { return at + 1 }
  }

  lines.size
}

fn may_hide_applicant(row: [Str], is_header: Bool, columns: Columns) -> Bool {
  proved require 0 <= columns.year < columns.count and 0 <= columns.age < columns.count
  claim result == any lower in 0..row.size {
    any upper in 0..lower {
      if is_header {
        is_like_applicant(row[upper], columns) or is_like_applicant(row[lower], columns)
      } else {
        is_like_applicant(row[upper], columns) and is_like_applicant(row[lower], columns)
      }
    }
  }

  if row.size < 2 { return false }
  first = row.find_where(line => looks_like_applicant(line, columns)) else return false
  is_header or row[first + 1..].any(line => looks_like_applicant(line, columns))
}

fn looks_like_applicant(line: Str, columns: Columns) -> Bool {
  proved require 0 <= columns.year < columns.count and 0 <= columns.age < columns.count
  claim result == is_like_applicant(line, columns)

  pieces = cells.split_trimmed(line, columns.separator)
  pieces.size >= columns.count
    and (is_digits(pieces[columns.year]) or is_digits(pieces[columns.age]))
}

// Unlike `cells.read_number`, this takes a number that's too large to hold.
fn is_digits(text: Str) -> Bool {
  not text.is_empty() and text.bytes.all(byte => byte.is_digit())
}

// No row that starts before `end` hides an applicant.
spec fn hides_nobody(lines: [Str], end: Int, columns: Columns) -> Bool {
  every upper in 0..end {
    every lower in 0..lines.size { not is_hiding(lines, upper, lower, columns) }
  }
}

// The lines are in one row, and both look like applicants. In the header, one is enough.
spec fn is_hiding(lines: [Str], upper: Int, lower: Int, columns: Columns) -> Bool {
  are_joined(lines, upper, lower)
    and if is_in_header(lines, upper) {
      is_like_applicant(lines[upper], columns) or is_like_applicant(lines[lower], columns)
    } else {
      is_like_applicant(lines[upper], columns) and is_like_applicant(lines[lower], columns)
    }
}

spec fn is_like_applicant(line: Str, columns: Columns) -> Bool {
  pieces = line.parts(columns.separator)
  pieces.size >= columns.count
    and (is_whole_number(pieces.get(columns.year) else "")
      or is_whole_number(pieces.get(columns.age) else ""))
}

spec fn is_whole_number(piece: [u8]) -> Bool {
  meaning.trimmed(piece) != "" and every byte in meaning.trimmed(piece).bytes { '0' <= byte <= '9' }
}

// Only blank rows come before the header, so the file's first letter is in it.
spec fn is_in_header(lines: [Str], at: Int) -> Bool {
  lines.find_where(line => line.bytes.any(byte => byte.is_letter())) is some(title)
    and (at == title or are_joined(lines, at, title) or are_joined(lines, title, at))
}

// The two lines are in one row.
spec fn are_joined(lines: [Str], upper: Int, lower: Int) -> Bool {
  0 <= upper < lower < lines.size and every at in upper + 1..lower + 1 { starts_in_cell(lines, at) }
}

// These lines, and no others, make one row.
spec fn is_row_on(lines: [Str], start: Int, end: Int) -> Bool {
  0 <= start < end <= lines.size
    and not starts_in_cell(lines, start)
    and (every at in start + 1..end { starts_in_cell(lines, at) })
    and (end == lines.size or not starts_in_cell(lines, end))
}

// A cell's own quotes are doubled, so a cell is open just when an odd number of quotes came before.
spec fn starts_in_cell(lines: [Str], at: Int) -> Bool {
  0 <= at <= lines.size and lines[..at].sum(line => line.count("\"")) % 2 == 1
}
