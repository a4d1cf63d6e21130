// The report on a table that fails.
import server/scenarios { CommandResult, run_command, write_file }
import ./harness { expect_run, with_tool }
import ./sample_tables { table_with }

test "a finding steps over a hole in the years, and joins the ages on both sides of a row"
    with scenarios {
  table = """
    year: 1..2, 4
    age: 16..30
    requests: quiet room
    outcomes: Main hall, Quiet house
    row | year | age | requests | outcome
    usual | * | 18..25 | * | Main hall
    quiet | 2..4 | 20..22 | quiet room | Quiet house
    """
  stdout = """
    Gap 1: no row covers these applicants
      Who:      any year; age 16..17, 26..30; any requests
      Example:  year 1; age 16; asks for nothing
      As a row: NAME | * | 16..17, 26..30 | * | OUTCOME

    Conflict 1: row usual (line 6) gives Main hall, but row quiet (line 7) gives Quiet house
      Who:      year 2, 4; age 20..22; asks for quiet room
      Example:  year 2; age 20; asks for quiet room

    The table fails: 1 gap and 1 conflict. Nobody was classified.

    """
  with_tool(() => {
    write_file("t.table", table)
    expect run_command("t.table missing.csv") == CommandResult { exit_code: 1, stdout }
  })
}

test "a request that reads like the report's own words is quoted, except in the row to paste"
    with scenarios {
  rows = """
    lift  | * | * | lift or ramp | Main hall
    plain | * | * | no nothing   | Main hall
    """
  stdout = """
    Gap 1: no row covers these applicants
      Who:      any year; any age; asks for "nothing"; doesn't ask for "lift or ramp"
      Example:  year 1; age 16; asks for "nothing"
      As a row: NAME | * | * | no lift or ramp, nothing | OUTCOME

    The table fails: 1 gap and 0 conflicts. Nobody was classified.

    """
  table = table_with(rows, requests: "lift or ramp, nothing")
  expect_run(table, none, CommandResult { exit_code: 1, stdout })
}
