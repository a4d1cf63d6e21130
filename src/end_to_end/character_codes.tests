// The codes that end a message about a value with characters outside ASCII.
import server/scenarios { CommandResult, run_command, write_file }
import ./harness { expect_run, header, with_tool }
import ./sample_tables { by_request, table_with }

table Glyph  | text: Str   | code: Str? {
  letter     | "a"         | none
  tilde      | "~"         | none
  hard_space | "\u{a0}"    | "U+00A0"
  accent     | "\u{301}"   | "U+0301"
  zero_width | "\u{200b}"  | "U+200B"
  wide_digit | "１"        | "U+FF11"
  bed        | "\u{1f6cf}" | "U+1F6CF"
}

test "a reason gives the codes of the characters outside ASCII" with scenarios {
  people = """
    Ana,1,18,quiet\u{a0}room
    Ben,1,１８,
    Cy,1,２２,
    Di,1,18,step\u{2011}free\u{a0}access
    Jörg,1,18,sea view
    Ed,1,18,quiet room\u{200e}
    Fay,1,18,quiet room\u{a0}

    """
  undeclared = "isn't declared (the table has step-free access, quiet room)"
  stdout = """
    The table passes: 3 rows, no gaps and no conflicts.
    Ana (line 2): NOT CLASSIFIED: the request "quiet\u{a0}room" {undeclared}; it has U+00A0
    Ben (line 3): NOT CLASSIFIED: can't read the age "１８" as a whole number; it has U+FF11, U+FF18
    Cy (line 4): NOT CLASSIFIED: can't read the age "２２" as a whole number; it has U+FF12
    Di (line 5): NOT CLASSIFIED: the request "step\u{2011}free\u{a0}access" {undeclared}; it has U+2011, U+00A0
    Jörg (line 6): NOT CLASSIFIED: the request "sea view" {undeclared}
    Ed (line 7): NOT CLASSIFIED: the request "quiet room\u{fffd}" {undeclared}; it has U+200E
    Fay (line 8): Quiet house, by row quiet; set aside: rest
    Classified 1 of 7 applicants.

    """
  expect_run(by_request, header + people, CommandResult { exit_code: 3, stdout })
}

test "whatever value isn't recognized, its characters outside ASCII are given, once each" (
  glyphs: List<Glyph>,
) with scenarios {
  value = "x{glyphs.map(glyph => glyph.text).join("")}x"
  var codes = List<Text>()
  for glyph in glyphs {
    if glyph.code is some(code) { codes.push_unique(code) }
  }

  ending: Str? = if codes.is_empty() { none } else { codes.join(", ") }
  rows = """
    a | {value} | * | * | Main hall
    b | * | {value} | * | Main hall
    c | * | * | no {value} | Main hall
    d | * | * | * | {value}
    e | * | * | * | Main hall | {value}
    """
  with_tool(() => {
    write_file("t.table", table_with("all | * | * | * | Main hall", requests: "café"))
    write_file("a.csv", header + "Å,{value},18,\nÉ,1,{value},\nÖ,1,18,café;{value}")
    write_file("bad.table", table_with(rows, requests: "café"))
    (listing, refusal) = (run_command("t.table a.csv").stdout, run_command("bad.table").stderr)
    for message in listing.lines()[1..4] + refusal.lines()[..5] {
      expect message.cut_text("; it has ").1 == ending
    }
  })
}

test "a no-break space in the table's own name for a request gets no code" with scenarios {
  table = by_request.replace("quiet room", "quiet\u{a0}room")
  people = "Ana,1,18,quiet room\nBen,1,18,quiet\u{a0}room\n"
  stdout = """
    The table passes: 3 rows, no gaps and no conflicts.
    Ana (line 2): NOT CLASSIFIED: the request "quiet room" isn't declared (the table has step-free access, quiet\u{a0}room)
    Ben (line 3): Quiet house, by row quiet; set aside: rest
    Classified 1 of 2 applicants.

    """
  expect_run(table, header + people, CommandResult { exit_code: 3, stdout })
}

test "a row with several mistakes is given the first, with its codes" with scenarios {
  table = by_request.replace("access | * | *", "access | 5 | *")
    + "\nquiet | * | * | * | Quiet\u{a0}house | nobody\n"
  outcomes = "Accessible hall, Supervised hall, Family flats, Quiet house, Main hall, Waiting list"
  stderr = """
    eligibility: t.table, line 6: year 5 isn't declared (the table has 1..4)
    eligibility: t.table, line 9: the outcome "Quiet\u{a0}house" isn't declared (the table has {outcomes}); it has U+00A0

    """
  expect_run(table, none, CommandResult { exit_code: 2, stderr })
}
