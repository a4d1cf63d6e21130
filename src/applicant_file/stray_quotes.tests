table Piece | text: Str              | is_number: Bool {
  number    | "18"                   | true
  word      | "Ann"                  | false
  padded    | " 07\u{a0}"            | true
  negative  | "-1"                   | false
  huge      | "99999999999999999999" | true
  fraction  | "1.5"                  | false
}

table Style  | mark: Str | other: Str {
  commas     | ","       | ";"
  semicolons | ";"       | ","
}

// A line leaves off its last `missing` pieces. If its row spans lines, one piece has a quote.
data TypedLine { pieces: [Piece; 6], missing: Place, quoted: Place }
data TypedRow { first: TypedLine, more: List<TypedLine>, follows_blank_line: Bool }

// Returns the line's text with these marks around one piece, and whether it looks like an
// applicant.
fn typed(line: TypedLine, marks: (Str, Str), layout: Layout, style: Style) -> (Text, Bool) {
  size = 6 - line.missing
  var texts = List<Text>(), has_number = false
  for at, piece in line.pieces[..size] {
    is_marked = at == line.quoted % size and marks != ("", "")
    texts.push(if is_marked { "{marks.0}{piece.text}{marks.1}" } else { piece.text })
    if (at == layout.year or at == layout.age) and piece.is_number and not is_marked {
      has_number = true
    }
  }

  (texts.join(style.mark), size >= layout.count and has_number)
}

// The first line of a row opens a cell, the last closes it, and any between have a doubled quote.
fn marks_on(at: Int, line_count: Int) -> (Str, Str) {
  if line_count == 1 { return ("", "") }
  if at == 0 { ("\"", "") } else if at == line_count - 1 { ("", "\"") } else { ("", "\"\"") }
}

fn joined(first: Int, last: Int) -> LineMistake {
  message = "a quote joins the lines from here to line {last}, which may hide an applicant"
  LineMistake { line: first, message }
}

// The line that each entry is cited by, or why the file is refused.
type Reading = cited(List<Int>) | refused(LineMistake)

fn reading_of(text: Str) -> Reading {
  Reading.cited(read(text).map(found => found.line)) catch e { Reading.refused(e) }
}

test "each row is one applicant, unless two of its lines look like applicants" (
  layout: Layout,
  rows: List<TypedRow>,
  is_crlf: Bool,
  has_last_ending: Bool,
) {
  style = each(Style.all)
  var lines: List<Text> = [layout.titles.replace(",", style.mark)]
  var starts = List<Int>(), refusal: LineMistake? = none
  for row in rows {
    if row.follows_blank_line { lines.push("") }
    start = lines.size + 1
    var applicants = 0
    for at, line in [row.first] + row.more {
      (text, is_applicant) = typed(line, marks_on(at, row.more.size + 1), layout, style)
      lines.push(text)
      applicants += Int(is_applicant)
    }

    starts.push(start)
    if applicants >= 2 and refusal is none { refusal = joined(start, lines.size) }
  }

  if has_last_ending { lines.push("") }
  expect reading_of(lines.join(if is_crlf { "\r\n" } else { "\n" }))
    == if refusal is some(mistake) { Reading.refused(mistake) } else { Reading.cited(starts) }
}

test "a title may span lines, unless one of them looks like an applicant" (title: List<TypedLine>) {
  above = each("", "\u{feff}", "\n , \n", "\"\n\",\n")
  style = each(Style.all)
  var text = "{above}name,year,age,\"notes\n".replace(",", style.mark), has_applicant = false
  for line in title {
    (middle, is_applicant) = typed(line, ("", "\"\""), :noted, style)
    text.add("{middle}\n")
    if is_applicant { has_applicant = true }
  }

  text.add("\"{style.mark}requests\n")
  (first, last) = (above.count("\n") + 1, text.count("\n"))
  expect reading_of(text + "Ann,1,18,,\n".replace(",", style.mark))
    == if has_applicant { Reading.refused(joined(first, last)) } else { Reading.cited([last + 1]) }
}

test "the first fault in the file is the one reported" {
  dittos = "Ann,1,18,\"\nBo,2,19,\"\n"
  expect read(header + dittos + dittos) fails LineMistake { line: 2, .. }
  expect reading_of(header + dittos + "Cy,3,20,\"\n") == :refused(joined(2, 3))
  expect reading_of("name,year,age,requests,\"\nAnn,1,18,,\"\n\"") == :refused(joined(1, 2))
  expect read(header + "\"Cy\"x,3,20,\n" + dittos) fails LineMistake { line: 2, .. }

  // These quotes aren't at the start of a cell, so they join nothing.
  expect read(header + "Ann,1,18,6\"\nBo,2,19,7\"\n") fails LineMistake {
    line: 2,
    message: "{csv.ErrorKind.bare_quote.message()}",
  }

  expect read(header + "Ann,1,18,\"\nBo,2,19,\n") fails LineMistake {
    line: 2,
    message: "a quote isn't closed",
  }
}

test "a header on one line is read even if it looks like an applicant" {
  text = "\"Rooms,1,2\",year,age,name,requests\n,1,18,Ann,\n"
  expect read(text) == [entry(2, "Ann", 1, 18, [])]
}

test "a blank piece or a quoted number isn't a whole number" {
  expect reading_of(header + "Ann,1,18,\"\n, ,,\"\n") == :cited([2])
  expect reading_of(header + "Ann,\"1\",\"18\",\"\nBo,2,19,\"\n") == :cited([2])
}

test "only the file's own separator can make a line look like an applicant" {
  style = each(Style.all)
  start = (header + "Ann,1,18,\"").replace(",", style.mark)
  rooms = ["101", "102", "103", "104"]
  (own, other) = (rooms.join(style.mark), rooms.join(style.other))
  expect reading_of("{start}\n{own}\"") == :refused(joined(2, 3))
  expect reading_of("{start}\n{other}\n{other}\"") == :cited([2])
}
