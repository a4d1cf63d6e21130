// Requests that have spilled into the cell after the requests cell.
import server/scenarios { CommandResult, run_command, write_file }
import ./harness { expect_run, with_tool }
import ./sample_tables { by_request }

test "a request that spills into the notes isn't lost" with scenarios {
  file = """
    name,year,age,requests,notes
    Bo,1,18,quiet room, step-free access
    Cy,1,18,"quiet room, step-free access",step-free access
    Di,2,19,quiet room,had step-free access last year
    Ed,2,19,,"quiet room"
    Fay,5,19,quiet room,step-free access
    Gus,1,18,quiet room,step-free access,late

    """
  stdout = """
    The table passes: 3 rows, no gaps and no conflicts.
    Bo (line 2): NOT CLASSIFIED: the request "step-free access" is outside the requests column
    Cy (line 3): Accessible hall, by row access; set aside: quiet, rest
    Di (line 4): Quiet house, by row quiet; set aside: rest
    Ed (line 5): NOT CLASSIFIED: the request "quiet room" is outside the requests column
    Fay (line 6): NOT CLASSIFIED: year 5 isn't declared (the table has 1..4)
    Gus (line 7): NOT CLASSIFIED: expected 5 cells, but found 6
    Classified 2 of 6 applicants.

    """
  expect_run(by_request, file, CommandResult { exit_code: 3, stdout })
}

test "a request that spills past a semicolon into an untitled column isn't lost" with scenarios {
  file = """
    last year;name;year;age;requests;
    ;Bo;1;18;quiet room;step-free access
    quiet room;Cy;2;19;;

    """
  stdout = """
    The table passes: 3 rows, no gaps and no conflicts.
    Bo (line 2): NOT CLASSIFIED: the request "step-free access" is outside the requests column
    Cy (line 3): Waiting list, by row rest
    Classified 1 of 2 applicants.

    """
  expect_run(by_request, file, CommandResult { exit_code: 3, stdout })
}

test "only the ignored cell just after the requests can hold a spilled one" with scenarios {
  spilled = "NOT CLASSIFIED: the request \"quiet room\" is outside the requests column"
  (file, line): (Str, Text) = each(
    ("requests,notes,name,year,age\n,\u{a0}quiet room\t,Bo,1,18", "Bo (line 2): {spilled}"),
    ("name,year,age,requests,notes\nBo,1,18,,Quiet room", "Bo (line 2): Waiting list, by row rest"),
    ("name,year,age,requests,a,b\nBo,1,18,,,quiet room", "Bo (line 2): Waiting list, by row rest"),
    ("year,age,requests,name\n1,18,,quiet room", "quiet room (line 2): Waiting list, by row rest"),
  )

  with_tool(() => {
    write_file("t.table", by_request)
    write_file("a.csv", file.replace(",", each(",", ";")))
    expect run_command("t.table a.csv").stdout.lines()[1] == line
  })
}

test "a request that's further along or misspelled is missed, and an undeclared one comes first"
    with scenarios {
  file = """
    name,year,age,requests,notes,more
    Bo,1,18,quiet room,,step-free access
    Cy,2,19,,Quiet room,
    Di,2,19,sauna,quiet room,

    """
  stdout = """
    The table passes: 3 rows, no gaps and no conflicts.
    Bo (line 2): Quiet house, by row quiet; set aside: rest
    Cy (line 3): Waiting list, by row rest
    Di (line 4): NOT CLASSIFIED: the request "sauna" isn't declared (the table has step-free access, quiet room)
    Classified 2 of 3 applicants.

    """
  expect_run(by_request, file, CommandResult { exit_code: 3, stdout })
}
