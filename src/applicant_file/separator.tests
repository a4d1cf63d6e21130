// What a spreadsheet's cell may hold. Many of these need quotes with one separator and not the
// other.
table Cell  | text: Str {
  number    | "18"
  padded    | " 2 "
  blank     | ""
  decimal   | "18,5"
  commas    | "Silva, Ana"
  semis     | "lift; cat"
  both      | ",a;b,"
  comma     | ","
  semicolon | ";"
  quoted    | "said \"soon\""
  title     | "name;age"
}

// A row may leave off its last cells.
data SheetRow { cells: [Cell; 5], has_numbers: Bool, missing: Place? }

fn saved(sheet: [List<Text>], separator: csv.Separator) -> Text {
  var writer = csv.Writer.for_programs(separator)
  for row in sheet { writer.write_row(row) }
  writer.take_text()
}

test "one title is enough for semicolons, and the message names one that's missing or repeated" {
  (titles, fault) = each(
    ("Name;x", "no \"year\""),
    ("x; year", "no \"name\""),
    ("x;\"AGE\"", "no \"name\""),
    ("name,year,x;requests", "no \"name\""),
    ("name;year;age;requests,notes", "no \"requests\""),
    ("name;year;age;Age;requests", "more than one \"age\""),
  )

  expect choose_separator(titles) == ';'
  expect read(";;\n{titles}\n") fails LineMistake {
    line: 2,
    message: "the header has {fault} column",
  }
}

test "a header with no title between semicolons is refused as one with commas" {
  (text, message): (Str, Text) = each(
    ("name,year,requests,a;b\n", "the header has no \"age\" column"),
    ("name\tyear\tage\trequests\n", "the header has no \"name\" column"),
    (";;;\n", "the header has no \"name\" column"),
    (";;;\n{header}", "the header has no \"name\" column"),
    ("\"a\";\"b\"\n", "there's text after a cell's closing quote"),
    ("name;year;age;\"requests\n", "an unquoted cell contains a quote"),
  )

  expect read(text) fails LineMistake { line: 1, message }
}

test "the header decides for the whole file" {
  expect mistake_in("Ann;1;18;") == "expected 4 cells, but found 1"
  expect read("name;year;age;requests\n,,,\n") == [
    Entry {
      line: 2,
      name: ",,,",
      details: :unreadable(Mistake { message: "expected 4 cells, but found 1" }),
    },
  ]

  // Broken quoting below the header doesn't change the separator.
  expect read("name;year;age;requests\nAnn;1;18;\n\"Bo\",2,19,\n") fails LineMistake { line: 3, .. }
  expect read("name,year,age,requests,x;name\nAnn;\"1\"\n") fails LineMistake { line: 2, .. }
}

test "a sheet gives the same entries whichever separator it's saved with" (
  layout: Layout,
  rows: List<SheetRow>,
) {
  var sheet: List<List<Text>> = [[" ", ""], layout.titles.split(',').map(title => "{title}")]
  for row in rows {
    var texts: List<Text> = row.cells[..layout.count].map(cell => "{cell.text}")
    if row.has_numbers { (texts[layout.year], texts[layout.age]) = ("1", "18") }
    if row.missing is some(count) { texts.truncate(max(layout.count - count, 1)) }
    sheet.push(texts)
  }

  expect read(saved(sheet, ';')) == read(saved(sheet, ','))
}

test "a header that's good with commas is read with them, whatever its other titles are" (
  before: List<Cell>,
  after: List<Cell>,
) {
  above = each("", "\u{feff}", "\n,,\n")
  titles: List<Text> = ["name", "year", "age", "requests"]
  first_row = before.map(cell => "{cell.text}") + titles + after.map(cell => "{cell.text}")
  expect choose_separator(above + saved([first_row], ',')) == ','
}
