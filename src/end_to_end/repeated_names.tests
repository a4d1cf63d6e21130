// Names that more than one applicant has.
import server/scenarios { CommandResult, run_command, write_file }
import ./harness { expect_run, header, with_tool }
import ./sample_tables { by_request }

test "applicants who share a name are told apart by their lines" with scenarios {
  expected = """
    The table passes: 6 rows, no gaps and no conflicts.
    Sam Lee (line 2): Supervised hall, by row minors
    Sam Lee (line 3): Waiting list, by row returning
    Sam Lee (line 4): Waiting list, by row returning
    Repeated name: Sam Lee (lines 2, 3, 4)
    Classified 3 of 3 applicants.

    """
  with_tool(() => {
    write_file("sams.csv", header + "Sam Lee,1,17,\nSam Lee,2,21,\nSam Lee,2,21,\n")
    expect run_command("housing.table sams.csv") == CommandResult { stdout: expected }
  })
}

test "a repeated name is pointed out, and changes no outcome" with scenarios {
  file = """
    name,year,age,requests
    Chen Wei,3,22,
    Ana,1,18,
     Chen Wei ,3,22,step-free access
    ana,1,18,
    Ana,1,18,quiet room
    Ana,1,18,

    """
  stdout = """
    The table passes: 3 rows, no gaps and no conflicts.
    Chen Wei (line 2): Waiting list, by row rest
    Ana (line 3): Waiting list, by row rest
    Chen Wei (line 4): Accessible hall, by row access; set aside: rest
    ana (line 5): Waiting list, by row rest
    Ana (line 6): Quiet house, by row quiet #2; set aside: rest
    Ana (line 7): Waiting list, by row rest
    Repeated name: Chen Wei (lines 2, 4)
    Repeated name: Ana (lines 3, 6, 7)
    Classified 6 of 6 applicants.

    """
  expect_run(by_request.replace("quiet |", "quiet #2 |"), file, CommandResult { stdout })
}

test "an unclassified applicant's name can be a repeat, but a blank one can't" with scenarios {
  file = """
    name,year,age,requests,notes
    Bo,1,18,quiet room,step-free access
    ,1,18,,
    ,2,19,,
    Bo,1,18,quiet room; step-free access,"Corrected.
    Rang twice."

    """
  stdout = """
    The table passes: 3 rows, no gaps and no conflicts.
    Bo (line 2): NOT CLASSIFIED: the request "step-free access" is outside the requests column
    Someone (line 3): NOT CLASSIFIED: the name is blank
    Someone (line 4): NOT CLASSIFIED: the name is blank
    Bo (line 5): Accessible hall, by row access; set aside: quiet, rest
    Repeated name: Bo (lines 2, 5)
    Classified 1 of 4 applicants.

    """
  expect_run(by_request, file, CommandResult { exit_code: 3, stdout })
}

test "#Bo is an applicant, and isn't a repeat of Bo" with scenarios {
  stdout = """
    The table passes: 3 rows, no gaps and no conflicts.
    #Bo (line 2): Waiting list, by row rest
    Bo (line 3): Quiet house, by row quiet; set aside: rest
    Classified 2 of 2 applicants.

    """
  expect_run(by_request, header + "#Bo,1,18,\nBo,1,18,quiet room\n", CommandResult { stdout })
}
