// Tables whose rows give way to others.
import server/scenarios { CommandResult, run_command, write_file }
import ../ranked_world { Drawn, Standing, ranked_text, settled, standings }
import ../small_world { applicant_count }
import ./harness { expect_run, header, with_tool }
import ./sample_tables { table_with }

test "giving way carries through, and the rows that gave way are set aside" with scenarios {
  rows = """
    rest   | * | *    | *                | Waiting list    | *
    fresh  | 1 | 18.. | *                | Main hall       | quiet
    quiet  | * | 18.. | quiet room       | Quiet house     | family
    family | * | 18.. | family flat      | Family flats    | access
    minors | * | ..17 | *                | Supervised hall | access
    access | * | *    | step-free access | Accessible hall
    """
  people = """
    Ana,1,18,
    Ben,1,17,quiet room
    Chen,1,22,step-free access
    Dara,3,20,
    Eli,1,30,quiet room; family flat
    Fay,2,16,step-free access

    """
  stdout = """
    The table passes: 6 rows, no gaps and no conflicts.
    Ana (line 2): Main hall, by row fresh; set aside: rest
    Ben (line 3): Supervised hall, by row minors; set aside: rest
    Chen (line 4): Accessible hall, by row access; set aside: rest, fresh
    Dara (line 5): Waiting list, by row rest
    Eli (line 6): Family flats, by row family; set aside: rest, fresh, quiet
    Fay (line 7): Accessible hall, by row access; set aside: rest, minors
    Classified 6 of 6 applicants.

    """
  table = table_with(rows, requests: "step-free access, quiet room, family flat")
  expect_run(table, header + people, CommandResult { stdout })
}

test "rows needn't give way to each other if a third row settles it" with scenarios {
  rows = """
    fresh  | 1    | * | *             | Main hall    | calm
    quiet  | *    | * | quiet room    | Quiet house
    calm   | 1..2 | * | quiet room    | Quiet house
    others | 2..4 | * | no quiet room | Waiting list
    """
  people = "Ana,1,18,quiet room\nBen,1,18,\nChen,3,20,quiet room\n"
  stdout = """
    The table passes: 4 rows, no gaps and no conflicts.
    Ana (line 2): Quiet house, by rows quiet, calm; set aside: fresh
    Ben (line 3): Main hall, by row fresh
    Chen (line 4): Quiet house, by row quiet
    Classified 3 of 3 applicants.

    """
  table = table_with(rows, requests: "quiet room")
  expect_run(table, header + people, CommandResult { stdout })
}

test "with rows that give way, each applicant's line matches the model" (drawn: List<Drawn>)
    with scenarios {
  rules = settled(drawn)
  var file: Text = header, expected = ""
  for at, standing in standings(rules) {
    Standing { applicant, applying, set_aside } = standing
    file.add("A,{applicant.year},{applicant.age},{applicant.requests.keys().join(";")}\n")
    expected.add("A (line {at + 2}): {rules[applying[0]].rule.outcome.name}, by row")
    expected.add(
      "{if applying.size > 1 { "s" } else { "" }} {applying.map(row => "r{row}").join(", ")}"
    )
    if not set_aside.is_empty() {
      expected.add("; set aside: {set_aside.map(row => "r{row}").join(", ")}")
    }

    expected.add("\n")
  }

  lines = List.filled_by(applicant_count, at => "{at + 2}").join(", ")
  expected.add("Repeated name: A (lines {lines})\n")
  expected.add("Classified {applicant_count} of {applicant_count} applicants.\n")
  with_tool(() => {
    write_file("made.table", ranked_text(rules))
    write_file("all.csv", file)
    verdict = run_command("made.table").stdout
    expect run_command("made.table all.csv") == CommandResult { stdout: verdict + expected }
  })
}

test "rows that never apply are listed, and don't fail the table" with scenarios {
  rows = """
    minors | * | ..17 | *          | Supervised hall
    adults | * | 18.. | *          | Main hall       |
    quiet  | * | *    | quiet room | Quiet house     | minors, adults
    rest   | * | *    | *          | Waiting list    | *
    """
  people = "Ana,1,18,quiet room\nBen,5,20,\n"
  stdout = """
    The table passes: 4 rows, no gaps and no conflicts.
    Row quiet (line 8) never applies: it always gives way.
    Row rest (line 9) never applies: it always gives way.
    Ana (line 2): Main hall, by row adults; set aside: quiet, rest
    Ben (line 3): NOT CLASSIFIED: year 5 isn't declared (the table has 1..4)
    Classified 1 of 2 applicants.

    """
  table = table_with(rows, requests: "quiet room")
  expect_run(table, header + people, CommandResult { exit_code: 3, stdout })
}

test "a conflict names the stronger rows that take some of its applicants" with scenarios {
  rows = """
    access | * | *    | step-free access | Accessible hall |
    minors | * | ..17 | *                | Supervised hall | access
    finals | 4 | *    | *                | Main hall       | minors
    quiet  | * | *    | quiet room       | Quiet house     | finals
    fresh  | 1 | *    | *                | Main hall       | access
    rest   | * | *    | *                | Waiting list    | *
    """
  people = "Ana,2,20,\n"
  stdout = """
    Conflict 1: row minors (line 7) gives Supervised hall, but row fresh (line 10) gives Main hall
      Who:      year 1; age 16..17; any requests; not matching row access
      Example:  year 1; age 16; asks for nothing

    Conflict 2: row quiet (line 9) gives Quiet house, but row fresh (line 10) gives Main hall
      Who:      year 1; any age; asks for quiet room; not matching rows access, minors
      Example:  year 1; age 18; asks for quiet room

    The table fails: 0 gaps and 2 conflicts. Nobody was classified.

    """
  table = table_with(rows)
  expect_run(table, header + people, CommandResult { exit_code: 1, stdout })
}

test "two fallbacks can conflict, and leave a gap" with scenarios {
  rows = """
    early | 1..2 | * | *             | Main hall    | *
    late  | 2..3 | * | *             | Waiting list | *
    plain | 1..3 | * | no quiet room | Main hall
    """
  stdout = """
    Gap 1: no row covers these applicants
      Who:      year 4; any age; any requests
      Example:  year 4; age 16; asks for nothing
      As a row: NAME | 4 | * | * | OUTCOME

    Conflict 1: row early (line 6) gives Main hall, but row late (line 7) gives Waiting list
      Who:      year 2; any age; any requests; not matching row plain
      Example:  year 2; age 16; asks for quiet room

    The table fails: 1 gap and 1 conflict. Nobody was classified.

    """
  table = table_with(rows, requests: "quiet room")
  expect_run(table, none, CommandResult { exit_code: 1, stdout })
}

test "rows that give way in a loop refuse the table" with scenarios {
  rows = """
    first  | 1 | * | * | Main hall | second
    second | 2 | * | * | Main hall | third
    third  | 3 | * | * | Main hall | first
    fourth | 4 | * | * | Main hall | first
    """
  people = "Ana,1,18,\n"
  stderr = """
    eligibility: t.table, line 6: row "first" gives way in a loop that leads back to it
    eligibility: t.table, line 7: row "second" gives way in a loop that leads back to it
    eligibility: t.table, line 8: row "third" gives way in a loop that leads back to it

    """
  table = table_with(rows, requests: "quiet room")
  expect_run(table, header + people, CommandResult { exit_code: 2, stderr })
}

test "a row can't give way to one that doesn't exist" with scenarios {
  rows = """
    access | * | * | step-free access | Accessible hall
    quiet  | * | * | quiet room       | Quiet house     | acess
    rest   | * | * | *                | Waiting list    | *
    """
  stderr = """
    eligibility: t.table, line 7: there's no row named "acess" to give way to

    """
  table = table_with(rows)
  expect_run(table, none, CommandResult { exit_code: 2, stderr })
}
