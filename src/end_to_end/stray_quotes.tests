// Quotes that join lines, whether they're a real note's or stray ones that would hide an applicant.
import server/scenarios { CommandResult }
import ./harness { expect_run, header }
import ./sample_tables { by_age }

fn joined_lines(first: Int, last: Int) -> CommandResult {
  message = "a quote joins the lines from here to line {last}, which may hide an applicant"
  CommandResult { exit_code: 2, stderr: "eligibility: a.csv, line {first}: {message}\n" }
}

test "two ditto marks don't join two applicants" with scenarios {
  file = "name,school,year,age,requests\nAna,Hill High,1,18,\nBen,\",1,17,\nChen,\",2,21,\n"
  expect_run(by_age, file, joined_lines(3, 4))
}

test "two ditto marks don't join two applicants in a file with semicolons" with scenarios {
  file = "name;school;year;age;requests\nAna;Hill High;1;18;\nBen;\";1;17;\nChen;\";2;21;\n"
  expect_run(by_age, file, joined_lines(3, 4))
}

test "stray quotes below a real note don't swallow the applicants between them" with scenarios {
  file = """
    name,year,age,requests,notes
    Ana,1,18,,"Late form.
    Rang twice."
    Ben,1,18,,"
    Chen,3,22,quiet room,
    Dara,2,21,,"
    Eli,2,19,quiet room,

    """
  expect_run(by_age, file, joined_lines(4, 6))
}

test "joined applicants refuse the file even if their row is faulty anyway" with scenarios {
  file = header + "Ana,1,18,\nBen,\", 17 ,\nChen,\", 21 ,\nDara,2,21,\n"
  expect_run(by_age, file, joined_lines(3, 4))
}

test "the header can't swallow an applicant" with scenarios {
  file = "name,year,age,requests,\"notes\nAna,1,18,,needs a bed of 78\"\nBen,1,17,,\n"
  expect_run(by_age, file, joined_lines(1, 2))
}

test "a real note with a line that looks like an applicant is refused too" with scenarios {
  file = """
    name,year,age,requests,notes
    Ana,1,18,,"Likes these rooms:
    101, 102, 103, 104, 105, 106"
    Ben,1,17,,

    """
  expect_run(by_age, file, joined_lines(2, 3))
}

test "a note may have paragraphs, with commas and numbers" with scenarios {
  file = """
    name,year,age,requests,notes
    Ana,1,18,,"Late form.
    Rang on Monday, Tuesday, Wednesday, Thursday, and Friday.

    Likes rooms 1, 2, 3"
    Ben,1,17,,

    """
  stdout = """
    The table passes: 2 rows, no gaps and no conflicts.
    Ana (line 2): Main hall, by row adults
    Ben (line 6): Supervised hall, by row minors
    Classified 2 of 2 applicants.

    """
  expect_run(by_age, file, CommandResult { stdout })
}

test "a title and a first cell may span lines" with scenarios {
  file = "\"Notes\r\n(optional)\",name,year,age,requests\r\n"
    + "\"Late form.\r\nRang twice.\",Ana,1,18,quiet room\r\n,Ben,9,17,\r\n"
  stdout = """
    The table passes: 2 rows, no gaps and no conflicts.
    Ana (line 3): Main hall, by row adults
    Ben (line 5): NOT CLASSIFIED: year 9 isn't declared (the table has 1..4)
    Classified 1 of 2 applicants.

    """
  expect_run(by_age, file, CommandResult { exit_code: 3, stdout })
}
