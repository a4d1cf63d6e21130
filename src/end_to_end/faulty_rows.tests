// Rows that get a table refused. Mistakes in giving way are tried in giving_way.tests.
import server/scenarios { CommandResult, run_command, write_file }
import ../small_world
import ./harness { expect_run, header, with_tool }
import ./sample_tables { by_request }

type Slip = undeclared_year | undeclared_outcome | missing_cell
type RowName = a | b | c
data DraftRow { name: RowName, slip: Slip?, follows_comment: Bool }

// Returns the cells after a row's name, and what's wrong with them.
fn cells_with(slip: Slip?) -> (Str, Str?) {
  match slip {
    none => ("* | * | * | hall", none)
    some(:undeclared_year) => ("3 | * | * | hall", "year 3 isn't declared (the table has 1..2, 4)")
    some(:undeclared_outcome) =>
      ("* | * | * | tent", "the outcome \"tent\" isn't declared (the table has hall, flat)")
    some(:missing_cell) =>
      ("* | * | hall", "expected 5 cells (row | year | age | requests | outcome), but found 4")
  }
}

test "every faulty row is printed, and no other" (rows: List<DraftRow>) with scenarios {
  var text: Text = small_world.preamble, expected = "", numbers = List<Int>()
  for at, row in rows {
    if row.follows_comment { text.add("\n// A comment\n") }
    (rest, mistake) = cells_with(row.slip)
    text.add("{row.name.name} | {rest}\n")
    numbers.push(text.count("\n"))
    start = "eligibility: bad.table, line {numbers[at]}:"
    if mistake is some(message) {
      expected.add("{start} {message}\n")
    } else if rows[..at].find_where(earlier => earlier.name == row.name) is some(first) {
      expected.add("{start} line {numbers[first]} already has a row named \"{row.name.name}\"\n")
    }
  }

  with_tool(() => {
    write_file("bad.table", text)
    if expected.is_empty() {
      expect run_command("bad.table").exit_code == if rows.is_empty() { 1 } else { 0 }
    } else {
      expect run_command("bad.table applicants.csv")
        == CommandResult { exit_code: 2, stderr: expected }
    }
  })
}

test "a row that's commented out with # refuses the table" with scenarios {
  stderr =
    "eligibility: t.table, line 7: a row's name can't start with #: a comment starts with //\n"
  table = by_request.replace("quiet |", "  #quiet |")
  file = header + "Eli,2,19,quiet room\n"
  expect_run(table, file, CommandResult { exit_code: 2, stderr })
}
