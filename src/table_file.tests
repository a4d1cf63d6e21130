import ./ranked_world {
  Drawn, long_preamble, on_loops, ranked_table, ranked_text, with_any_loops, without_loops,
}
import ./small_world { Rule, line_of, preamble, table_of, table_text }

// Gives each as "LINE: MESSAGE". Either preamble has five lines, so the first row is on line 6.
fn mistakes_in(text: Str) -> List<Text> {
  _ = read(text) catch e {
    return e.mistakes.map(mistake => "{mistake.line}: {mistake.message}")
  }

  []
}

test "a table reads as it was meant" (rules: List<Rule>) {
  expect read(table_text(rules)) == table_of(rules)
}

test "comments, blank lines, tabs, CR LF and a byte-order mark are ignored" {
  table = read(
    "\u{feff}// Halls\r\noutcomes : Hall #1, Hall #2\r\nrequests:\r\n\r\nage:18\r\nyear:\t1\r\n"
      + "row|year|age|requests|outcome\r\n  // All\r\nr#1\t| *\u{a0}| * | * | Hall #2"
  )
  expect table.rows
    == [Row { name: "r#1", line: 9, conditions: table.everyone, outcome: "Hall #2" }]
}

test "each declaration comes once, before the header" {
  expect mistakes_in("year: 1\nyear: 2") == ["2: there's already a line for year:"]
  key = each("year", "age", "requests", "outcomes")
  without = preamble.lines().filter(line => not line.starts_with(key)).join("\n")
  expect mistakes_in(without) == ["4: a line for {key}: has to come before the header"]
}

test "the header is required, with its columns in order" {
  expect mistakes_in(each("", "year: 1\n"))
    == ["1: the table ends without its header: row | year | age | requests | outcome"]
  expect mistakes_in(each("row | age | year | requests | outcome", "height: 1", "year"))
    == ["1: expected year:, age:, requests:, outcomes: or the header: {header}"]
}

test "every faulty row is reported" {
  rows = """
    a | * | * | * | hall
    a | 1 | * | * | hall
    b | * | * | hall
    c | * |   | * | hall
    d | * | 16..18 | * | hall
    e | * | * | sauna | hall
    f | * | * | * | tent
      | * | * | * | hall
    g | * | * | * | hall // for now
    h\u{1b} | * | * | * | hall
    """
  expect mistakes_in(preamble + rows) == [
    "7: line 6 already has a row named \"a\"",
    "8: expected 5 cells (row | year | age | requests | outcome), but found 4",
    "9: a condition is blank: write * for any value",
    "10: age 16 isn't declared (the table has 17..20)",
    "11: the request \"sauna\" isn't declared "
      + "(the table has step-free access, quiet room, own bathroom)",
    "12: the outcome \"tent\" isn't declared (the table has hall, flat)",
    "13: a row's name is missing",
    "14: a comment needs a line of its own",
    "15: there's an invisible character here (U+001b)",
  ]
}

test "a line that starts with # is told how a comment starts, whatever else is on it" {
  line = each("#", "# Minors", "\u{a0}# b | 3 | * | * | hall", "#b | * | * | * | hall // for now")
  expect mistakes_in(preamble + "{line}\na | * | * | * | tent") == [
    "6: a row's name can't start with #: a comment starts with //",
    "7: the outcome \"tent\" isn't declared (the table has hall, flat)",
  ]
}

test "a request or an outcome may start with #" {
  declarations = preamble.replace("quiet room", "#1").replace("flat", "#2")
  expect mistakes_in(declarations + "a | * | * | #1 | #2").is_empty()
}

test "a mistake above the rows is reported alone" {
  text = preamble.replace("17..20", "17..") + "a | 3 | * | * | hall\n"
  expect mistakes_in(text) == ["2: a declared range needs both its ends, unlike 17.."]
}

test "a declaration can't end in a comment" {
  expect mistakes_in(preamble.replace("flat", "flat // for now"))
    == ["4: a comment needs a line of its own"]
}

test "a comment may have tabs and direction marks" {
  expect mistakes_in("//\tHalls\u{200f} and flats\n{preamble}").is_empty()
}

test "a row isn't lost in the comment above it" {
  rows = "all | * | * | * | hall\n// Minors\u{2028}minors | * | 17 | * | flat\n"
  expect mistakes_in(preamble + rows) == ["7: there's an invisible character here (U+2028)"]
}

test "whatever ends one of its lines, a table is refused or keeps all its rows" {
  ending = each("\r", "\r\r\n", "\n\r", "\u{b}", "\u{c}", "\u{85}", "\u{2028}", "\u{2029}")
  whole = "// Halls\n{preamble}// A\na | * | * | * | hall\n\n// B\n// C\nb | 1 | * | * | flat\n"
  lines = whole.lines()
  odd_one = each(0..lines.size)
  var text = ""
  for at, line in lines {
    text.add("{line}{if at == odd_one { ending } else { "\n" }}")
  }

  table = read(text) catch _ { return }
  expect table.rows.map(row => row.name) == ["a", "b"]
}

test "a repeated name is reported even if its first row is faulty" {
  expect mistakes_in(preamble + "a | 3 | * | * | hall\na | * | * | * | hall\n") == [
    "6: year 3 isn't declared (the table has 1..2, 4)",
    "7: line 6 already has a row named \"a\"",
  ]
}

test "a damaged table is refused, or has only rows that match someone" (at: u8, byte: u8?) {
  var bytes = concat([preamble, "a | 1..2, 4 | ..19 | quiet room, no own bathroom | hall\n"])
  index = Int(at) % bytes.size
  if byte is some(new) { bytes[index] = new } else { bytes.truncate(index) }
  table = read(bytes.utf8_lossy()) catch e {
    expect not e.mistakes.is_empty()
    return
  }

  for row in table.rows {
    expect row.conditions.example() is some(applicant) and table.is_valid(applicant)
  }
}

test "a table with the sixth column reads as it was meant" (drawn: List<Drawn>) {
  rules = without_loops(drawn)
  expect read(ranked_text(rules)) == ranked_table(rules)
}

test "a sixth cell is a mistake under the five-column header" {
  expect mistakes_in(preamble + "a | * | * | * | hall\nb | * | * | * | hall |{each("", "*", "a")}")
    == ["7: expected 5 cells (row | year | age | requests | outcome), but found 6"]
}

test "a row that names the wrong row is reported with the other faulty rows" {
  rows = """
    a    | * | * | * | hall | b, a
    b    | * | * | * | hall | rest
    c    | * | * | * | hall | a, A
    d    | 3 | * | * | hall | nobody
    e    | * | * | * | hall | d, d, i
    f    | * | * | * | hall | a,
    g    | * | * | * | hall | a, *
    h    | * | * | * | hall | a | b
    i    | * | * | hall
    rest | * | * | * | tent | *
    e    | * | * | * | hall | *
    j    | * | * | * | hall | e
    """
  cell_count = "expected 5 or 6 cells (row | year | age | requests | outcome | gives way to)"
  expect mistakes_in(long_preamble() + rows) == [
    "6: row \"a\" can't give way to itself",
    "7: can't give way to row \"rest\", which is a fallback",
    "8: there's no row named \"A\" to give way to",
    "9: year 3 isn't declared (the table has 1..2, 4)",
    "11: a row to give way to is missing",
    "12: \"*\" can't be a row to give way to: a name isn't *, and has none of , ; |",
    "13: {cell_count}, but found 7",
    "14: {cell_count}, but found 4",
    "15: the outcome \"tent\" isn't declared (the table has hall, flat)",
    "16: line 10 already has a row named \"e\"",
  ]
}

test "each row on a loop is reported, unless some row is faulty" (drawn: List<Drawn>) {
  rules = with_any_loops(drawn)
  expect mistakes_in(ranked_text(rules)) == on_loops(rules)
    .map(at => "{line_of(at)}: row \"r{at}\" gives way in a loop that leads back to it")
  expect mistakes_in(ranked_text(rules) + "x | * | * | * | hall | y")
    == ["{line_of(rules.size)}: there's no row named \"y\" to give way to"]
}

test "a row between two loops isn't on either" {
  rows =
    ["a | b", "b | a, c", "c | d", "d | e", "e | d"].map(row => row.replace("|", "|*|*|*|hall|"))
  expect mistakes_in(long_preamble() + rows.join("\n")).map(each => copy each.cut(':').0)
    == ["6", "7", "9", "10"]
}
