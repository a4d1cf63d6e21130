// Files of applicants that have semicolons between their columns.
import server/scenarios { CommandResult }
import ./harness { expect_run }
import ./sample_tables { by_age_and_request }

test "a file may have semicolons between its columns" with scenarios {
  file = """
    name;year;age;requests
    Silva, Ana;1;18;
    Chen Wei;3;22;step-free access, quiet room
    "Okafor; Ben";1;17;"quiet room; step-free access"
    Eli Cohen;2;19;quiet room

    """
  stdout = """
    The table passes: 4 rows, no gaps and no conflicts.
    Silva, Ana (line 2): Waiting list, by row rest
    Chen Wei (line 3): Accessible hall, by row access; set aside: quiet, rest
    Okafor; Ben (line 4): Accessible hall, by row access; set aside: minors, quiet, rest
    Eli Cohen (line 5): Quiet house, by row quiet; set aside: rest
    Classified 4 of 4 applicants.

    """
  expect_run(by_age_and_request, file, CommandResult { stdout })
}

test "with semicolons, titles may be quoted, in any case and in any order" with scenarios {
  file = "\u{feff}\"Requests\";\"AGE\";\"Notes\";\"Name\";\"Year\"\r\n"
    + "\"quiet room\";17;\"said \"\"soon\"\"\";\"Walsh, Dara\";1\r\n"
    + "\"\";30;\"\";\"Müller, Jörg\";4\r\n"
  stdout = """
    The table passes: 4 rows, no gaps and no conflicts.
    Walsh, Dara (line 2): Supervised hall, by row minors; set aside: quiet, rest
    Müller, Jörg (line 3): Waiting list, by row rest
    Classified 2 of 2 applicants.

    """
  expect_run(by_age_and_request, file, CommandResult { stdout })
}

test "rows of bare semicolons are skipped, and a title may have a comma" with scenarios {
  file = """
    ;;;;
    Name, as on passport;name;year;age;requests
    SILVA, ANA;Ana;2;20;quiet room
    ;;;;
    OKAFOR, BEN;Ben;1;16;
    ;;;;

    """
  stdout = """
    The table passes: 4 rows, no gaps and no conflicts.
    Ana (line 3): Quiet house, by row quiet; set aside: rest
    Ben (line 5): Supervised hall, by row minors; set aside: rest
    Classified 2 of 2 applicants.

    """
  expect_run(by_age_and_request, file, CommandResult { stdout })
}

test "with semicolons, a faulty row spoils only its own applicant" with scenarios {
  file = """
    name;year;age;requests
    Ana;1;18,5;
    Chen;3;22;quiet room; step-free access
    Dara,2,20,quiet room
    Eli;5;19;
    Fay;2;19;quiet room

    """
  stdout = """
    The table passes: 4 rows, no gaps and no conflicts.
    Ana (line 2): NOT CLASSIFIED: can't read the age "18,5" as a whole number
    Chen (line 3): NOT CLASSIFIED: expected 4 cells, but found 5
    Dara,2,20,quiet room (line 4): NOT CLASSIFIED: expected 4 cells, but found 1
    Eli (line 5): NOT CLASSIFIED: year 5 isn't declared (the table has 1..4)
    Fay (line 6): Quiet house, by row quiet; set aside: rest
    Classified 1 of 5 applicants.

    """
  expect_run(by_age_and_request, file, CommandResult { exit_code: 3, stdout })
}

test "a header with semicolons is refused by the title that it lacks" with scenarios {
  file = """
    name;year;requests
    Ana;1;quiet room

    """
  stderr = "eligibility: a.csv, line 1: the header has no \"age\" column\n"
  expect_run(by_age_and_request, file, CommandResult { exit_code: 2, stderr })
}

test "a header that's good either way is read with commas" with scenarios {
  file = """
    name,year,age,requests,checked;name;year;age;requests
    Chen,3,22,quiet room; step-free access,yes;Ana;1;18;

    """
  stdout = """
    The table passes: 4 rows, no gaps and no conflicts.
    Chen (line 2): Accessible hall, by row access; set aside: quiet, rest
    Classified 1 of 1 applicant.

    """
  expect_run(by_age_and_request, file, CommandResult { stdout })
}
