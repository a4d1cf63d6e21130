// Tables with dozens of requests, on which a poor search would run out of time.
import server/scenarios { CommandResult }
import ./harness { expect_run, header }
import ./sample_tables { table_with }

const needs = List.filled_by(25, at => "need{at + 1}")
const letters = List.filled_by(25, at => "letter{at + 1}")
const no_needs = needs.map(need => "no {need}").join(", ")

// Each need has a row with its letter and one without, and each row gives way to the one above.
fn rows_for_needs() -> Text {
  var rows = "", above = ""
  for n in 1..=25 {
    rows.add("with{n} | * | * | need{n}, letter{n} | Accessible hall | {above}\n")
    rows.add("without{n} | * | * | need{n}, no letter{n} | Main hall | with{n}\n")
    above = "without{n}"
  }

  rows
}

test "thirty rows on separate pairs of requests pass with a fallback" with scenarios {
  pairs = List.filled_by(30, at => "a{at + 1}, b{at + 1}")
  var rows = ""
  for at, pair in pairs { rows.add("p{at + 1} | * | * | {pair} | Main hall\n") }
  rows.add("rest | * | * | * | Waiting list | *\n")
  people = "Ana,1,18,a7; b7; a30; b30\nBen,2,19,a1; b2\n"
  stdout = """
    The table passes: 31 rows, no gaps and no conflicts.
    Ana (line 2): Main hall, by rows p7, p30; set aside: rest
    Ben (line 3): Waiting list, by row rest
    Classified 2 of 2 applicants.

    """
  table = table_with(rows, requests: pairs.join(", "))
  expect_run(table, header + people, CommandResult { stdout })
}

test "25 needs pass with their letters declared first" with scenarios {
  rows = rows_for_needs() + "none | * | * | {no_needs} | Waiting list"
  people = "Ana,1,18,need25; letter25\nBen,2,19,need3; need7; letter7\nCy,3,20,letter1\n"
  stdout = """
    The table passes: 51 rows, no gaps and no conflicts.
    Ana (line 2): Accessible hall, by row with25
    Ben (line 3): Main hall, by row without3; set aside: with7
    Cy (line 4): Waiting list, by row none
    Classified 3 of 3 applicants.

    """
  table = table_with(rows, requests: (letters + needs).join(", "))
  expect_run(table, header + people, CommandResult { stdout })
}

test "25 needs leave one gap with each letter declared before its need" with scenarios {
  requests = List.filled_by(25, at => "{letters[at]}, {needs[at]}").join(", ")
  stdout = """
    Gap 1: no row covers these applicants
      Who:      any year; any age; doesn't ask for {needs.join(" or ")}
      Example:  year 1; age 16; asks for nothing
      As a row: NAME | * | * | {no_needs} | OUTCOME

    The table fails: 1 gap and 0 conflicts. Nobody was classified.

    """
  expect_run(table_with(rows_for_needs(), requests), none, CommandResult { exit_code: 1, stdout })
}
