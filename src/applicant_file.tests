const header = "name,year,age,requests\n"

fn entry(line: Int, name: Str, year: Int, age: Int, requests: [Text]) -> Entry {
  Entry { line, name, details: :readable(Applicant { year, age, requests: Set.of(requests) }) }
}

test "requests are separated by semicolons or commas, and may be blank" {
  expect read(header + "Ann,1,18,\nBo, 2 ,19, lift; cat;\n\"Cy, Jr\",3,20,\"lift,lift\"") == [
    entry(2, "Ann", 1, 18, []),
    entry(3, "Bo", 2, 19, ["lift", "cat"]),
    entry(4, "Cy, Jr", 3, 20, ["lift"]),
  ]
}

test "a spreadsheet's export is read by its column names" {
  text = "\u{feff}Age,Notes, Requests,Year,Name\r\n\r\n18,\"a\r\nb\",lift,1,Zoë\r\n,,,,\r\n19,,,2,Zoë\r\n"
  expect read(text) == [entry(3, "Zoë", 1, 18, ["lift"]), entry(6, "Zoë", 2, 19, [])]
}

// Returns what's wrong with the row, and expects the next one to be read all the same.
fn mistake_in(row: Str) -> Text {
  entries = read("{header}{row}\nBo,2,19,\n")
  expect entries[1] == entry(3, "Bo", 2, 19, [])
  if entries[0].details is :unreadable(mistake) { mistake.message } else { "" }
}

test "a faulty row spoils only its own entry" {
  expect mistake_in("Ann,1,18") == "expected 4 cells, but found 3"
  expect mistake_in("Ann,1,18,lift,cat") == "expected 4 cells, but found 5"
  expect mistake_in(" ,1,18,") == "the name is blank"
  number = each("", "x", "-1", "18.5", "9223372036854775808")
  expect mistake_in("Ann,{number},18,") == "can't read the year \"{number}\" as a whole number"
  expect mistake_in("Ann,1,{number},") == "can't read the age \"{number}\" as a whole number"
}

test "a number is quoted with the spaces around it, so their codes are given too" {
  expect mistake_in("Ann,\u{a0}1\u{7f}\u{80},18,")
    == "can't read the year \"\u{a0}1\u{7f}\u{80}\" as a whole number; it has U+00A0, U+0080"
}

test "a faulty header or broken quoting fails the file" {
  expect read("") fails LineMistake { line: 1, message: "the file has no header" }
  expect read("name,year,age\n") fails LineMistake {
    line: 1,
    message: "the header has no \"requests\" column",
  }

  expect read("name,year,age,Age,requests\n") fails LineMistake {
    line: 1,
    message: "the header has more than one \"age\" column",
  }

  expect read(header + "Ann,1,18,\n\"Bo,2,19,\n") fails LineMistake {
    line: 3,
    message: "a quote isn't closed",
  }
}

test "a damaged file is read or refused without a panic" (at: u8, byte: u8?) {
  var bytes = concat(["year,age,requests,name\n1,18,lift;cat,\"Ann, B\"\r\n2,19,,Bo\n"])
  index = Int(at) % bytes.size
  if byte is some(new) { bytes[index] = new } else { bytes.truncate(index) }
  _ = read(bytes.utf8_lossy()) catch e {
    expect e.line >= 1
    return
  }
}

table Piece | text: Str              | is_number: Bool {
  number    | "18"                   | true
  word      | "Ann"                  | false
  padded    | " 07\u{a0}"            | true
  negative  | "-1"                   | false
  huge      | "99999999999999999999" | true
  fraction  | "1.5"                  | false
}

table Layout | titles: Str                    | count: Int | year: Int | age: Int {
  plain      | "name,year,age,requests"       | 4          | 1         | 2
  noted      | "name,year,age,notes,requests" | 5          | 1         | 2
  apart      | "age,name,requests,year"       | 4          | 3         | 0
  wide       | "name,notes,requests,age,year" | 5          | 4         | 3
}

table Style  | mark: Str | other: Str {
  commas     | ","       | ";"
  semicolons | ";"       | ","
}

type Place = Int where 0 <= it <= 5

// A line leaves off its last `missing` pieces. If its row spans lines, one piece has a quote.
data TypedLine { pieces: [Piece; 6], missing: Place, quoted: Place }
data TypedRow { first: TypedLine, more: List<TypedLine>, follows_blank_line: Bool }

// Returns the line's text with these marks around one piece, and whether it looks like an
// applicant.
fn typed(line: TypedLine, marks: (Str, Str), layout: Layout, style: Style) -> (Text, Bool) {
  size = 6 - line.missing
  var texts = List<Text>(), has_number = false
  for at, piece in line.pieces[..size] {
    is_marked = at == line.quoted % size and marks != ("", "")
    texts.push(if is_marked { "{marks.0}{piece.text}{marks.1}" } else { piece.text })
    if (at == layout.year or at == layout.age) and piece.is_number and not is_marked {
      has_number = true
    }
  }

  (texts.join(style.mark), size >= layout.count and has_number)
}

// The first line of a row opens a cell, the last closes it, and any between have a doubled quote.
fn marks_on(at: Int, line_count: Int) -> (Str, Str) {
  if line_count == 1 { return ("", "") }
  if at == 0 { ("\"", "") } else if at == line_count - 1 { ("", "\"") } else { ("", "\"\"") }
}

fn joined(first: Int, last: Int) -> LineMistake {
  message = "a quote joins the lines from here to line {last}, which may hide an applicant"
  LineMistake { line: first, message }
}

// The line that each entry is cited by, or why the file is refused.
type Reading = cited(List<Int>) | refused(LineMistake)

fn reading_of(text: Str) -> Reading {
  Reading.cited(read(text).map(found => found.line)) catch e { Reading.refused(e) }
}

test "each row is one applicant, unless two of its lines look like applicants" (
  layout: Layout,
  rows: List<TypedRow>,
  is_crlf: Bool,
  has_last_ending: Bool,
) {
  style = each(Style.all)
  var lines: List<Text> = [layout.titles.replace(",", style.mark)]
  var starts = List<Int>(), refusal: LineMistake? = none
  for row in rows {
    if row.follows_blank_line { lines.push("") }
    start = lines.size + 1
    var applicants = 0
    for at, line in [row.first] + row.more {
      (text, is_applicant) = typed(line, marks_on(at, row.more.size + 1), layout, style)
      lines.push(text)
      applicants += Int(is_applicant)
    }

    starts.push(start)
    if applicants >= 2 and refusal is none { refusal = joined(start, lines.size) }
  }

  if has_last_ending { lines.push("") }
  expect reading_of(lines.join(if is_crlf { "\r\n" } else { "\n" }))
    == if refusal is some(mistake) { Reading.refused(mistake) } else { Reading.cited(starts) }
}

test "a title may span lines, unless one of them looks like an applicant" (title: List<TypedLine>) {
  above = each("", "\u{feff}", "\n , \n", "\"\n\",\n")
  style = each(Style.all)
  var text = "{above}name,year,age,\"notes\n".replace(",", style.mark), has_applicant = false
  for line in title {
    (middle, is_applicant) = typed(line, ("", "\"\""), :noted, style)
    text.add("{middle}\n")
    if is_applicant { has_applicant = true }
  }

  text.add("\"{style.mark}requests\n")
  (first, last) = (above.count("\n") + 1, text.count("\n"))
  expect reading_of(text + "Ann,1,18,,\n".replace(",", style.mark))
    == if has_applicant { Reading.refused(joined(first, last)) } else { Reading.cited([last + 1]) }
}

test "the first fault in the file is the one reported" {
  dittos = "Ann,1,18,\"\nBo,2,19,\"\n"
  expect read(header + dittos + dittos) fails LineMistake { line: 2, .. }
  expect reading_of(header + dittos + "Cy,3,20,\"\n") == :refused(joined(2, 3))
  expect reading_of("name,year,age,requests,\"\nAnn,1,18,,\"\n\"") == :refused(joined(1, 2))
  expect read(header + "\"Cy\"x,3,20,\n" + dittos) fails LineMistake { line: 2, .. }

  // These quotes aren't at the start of a cell, so they join nothing.
  expect read(header + "Ann,1,18,6\"\nBo,2,19,7\"\n") fails LineMistake {
    line: 2,
    message: "{csv.ErrorKind.bare_quote.message()}",
  }

  expect read(header + "Ann,1,18,\"\nBo,2,19,\n") fails LineMistake {
    line: 2,
    message: "a quote isn't closed",
  }
}

test "a header on one line is read even if it looks like an applicant" {
  text = "\"Rooms,1,2\",year,age,name,requests\n,1,18,Ann,\n"
  expect read(text) == [entry(2, "Ann", 1, 18, [])]
}

test "a blank piece or a quoted number isn't a whole number" {
  expect reading_of(header + "Ann,1,18,\"\n, ,,\"\n") == :cited([2])
  expect reading_of(header + "Ann,\"1\",\"18\",\"\nBo,2,19,\"\n") == :cited([2])
}

test "only the file's own separator can make a line look like an applicant" {
  style = each(Style.all)
  start = (header + "Ann,1,18,\"").replace(",", style.mark)
  rooms = ["101", "102", "103", "104"]
  (own, other) = (rooms.join(style.mark), rooms.join(style.other))
  expect reading_of("{start}\n{own}\"") == :refused(joined(2, 3))
  expect reading_of("{start}\n{other}\n{other}\"") == :cited([2])
}

test "one title is enough for semicolons, and the message names one that's missing or repeated" {
  (titles, fault) = each(
    ("Name;x", "no \"year\""),
    ("x; year", "no \"name\""),
    ("x;\"AGE\"", "no \"name\""),
    ("name,year,x;requests", "no \"name\""),
    ("name;year;age;requests,notes", "no \"requests\""),
    ("name;year;age;Age;requests", "more than one \"age\""),
  )

  expect choose_separator(titles) == ';'
  expect read(";;\n{titles}\n") fails LineMistake {
    line: 2,
    message: "the header has {fault} column",
  }
}

test "a header with no title between semicolons is refused as one with commas" {
  (text, message): (Str, Text) = each(
    ("name,year,requests,a;b\n", "the header has no \"age\" column"),
    ("name\tyear\tage\trequests\n", "the header has no \"name\" column"),
    (";;;\n", "the header has no \"name\" column"),
    (";;;\n{header}", "the header has no \"name\" column"),
    ("\"a\";\"b\"\n", "there's text after a cell's closing quote"),
    ("name;year;age;\"requests\n", "an unquoted cell contains a quote"),
  )

  expect read(text) fails LineMistake { line: 1, message }
}

test "the header decides for the whole file" {
  expect mistake_in("Ann;1;18;") == "expected 4 cells, but found 1"
  expect read("name;year;age;requests\n,,,\n") == [
    Entry {
      line: 2,
      name: ",,,",
      details: :unreadable(Mistake { message: "expected 4 cells, but found 1" }),
    },
  ]

  // Broken quoting below the header doesn't change the separator.
  expect read("name;year;age;requests\nAnn;1;18;\n\"Bo\",2,19,\n") fails LineMistake { line: 3, .. }
  expect read("name,year,age,requests,x;name\nAnn;\"1\"\n") fails LineMistake { line: 2, .. }
}

// What a spreadsheet's cell may hold. Many of these need quotes with one separator and not the
// other.
table Cell  | text: Str {
  number    | "18"
  padded    | " 2 "
  blank     | ""
  decimal   | "18,5"
  commas    | "Silva, Ana"
  semis     | "lift; cat"
  both      | ",a;b,"
  comma     | ","
  semicolon | ";"
  quoted    | "said \"soon\""
  title     | "name;age"
}

// A row may leave off its last cells.
data SheetRow { cells: [Cell; 5], has_numbers: Bool, missing: Place? }

test "a sheet gives the same entries whichever separator it's saved with" (
  layout: Layout,
  rows: List<SheetRow>,
) {
  var sheet: List<List<Text>> = [[" ", ""], layout.titles.split(',').map(title => "{title}")]
  for row in rows {
    var texts: List<Text> = row.cells[..layout.count].map(cell => "{cell.text}")
    if row.has_numbers { (texts[layout.year], texts[layout.age]) = ("1", "18") }
    if row.missing is some(count) { texts.truncate(max(layout.count - count, 1)) }
    sheet.push(texts)
  }

  expect read(saved(sheet, ';')) == read(saved(sheet, ','))
}

fn saved(sheet: [List<Text>], separator: csv.Separator) -> Text {
  var writer = csv.Writer.for_programs(separator)
  for row in sheet { writer.write_row(row) }
  writer.take_text()
}

test "a header that's good with commas is read with them, whatever its other titles are" (
  before: List<Cell>,
  after: List<Cell>,
) {
  above = each("", "\u{feff}", "\n,,\n")
  titles: List<Text> = ["name", "year", "age", "requests"]
  first_row = before.map(cell => "{cell.text}") + titles + after.map(cell => "{cell.text}")
  expect choose_separator(above + saved([first_row], ',')) == ','
}
