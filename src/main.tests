// These run the real main on the files in examples/, and on files that it can't read. Each other
// subject has a file in end_to_end/.
import server/scenarios { CommandResult, run_command, write_file }
import ./end_to_end/harness { header, with_tool }

const draft_report = """
  Gap 1: no row covers these applicants
    Who:      year 2..3; age 20; doesn't ask for step-free access or quiet room
    Example:  year 2; age 20; asks for nothing
    As a row: NAME | 2..3 | 20 | no step-free access, no quiet room | OUTCOME

  Gap 2: no row covers these applicants
    Who:      year 2..4; age 16..17; doesn't ask for step-free access
    Example:  year 2; age 16; asks for nothing
    As a row: NAME | 2..4 | 16..17 | no step-free access | OUTCOME

  Conflict 1: row access (line 8) gives Accessible hall, but row quiet (line 10) gives Quiet house
    Who:      any year; age 18..99; asks for step-free access, quiet room
    Example:  year 1; age 18; asks for step-free access, quiet room

  The table fails: 2 gaps and 1 conflict. Nobody was classified.

  """

test "a table passes although rows that agree overlap" with scenarios {
  with_tool(() => {
    expect run_command("housing.table")
      == CommandResult { stdout: "The table passes: 6 rows, no gaps and no conflicts.\n" }
  })
}

test "each applicant gets an outcome, with every row that matches" with scenarios {
  expected = """
    The table passes: 6 rows, no gaps and no conflicts.
    Ana Silva (line 2): Main hall, by rows priority, young
    Ben Okafor (line 3): Supervised hall, by row minors
    Chen Wei (line 4): Accessible hall, by row access
    Dara Walsh (line 5): Waiting list, by row returning
    Eli Cohen (line 6): Quiet house, by row quiet
    Classified 5 of 5 applicants.

    """
  with_tool(() => {
    expect run_command("housing.table applicants.csv") == CommandResult { stdout: expected }
  })
}

test "every gap and conflict is reported" with scenarios {
  with_tool(() => {
    expect run_command("draft.table") == CommandResult { exit_code: 1, stdout: draft_report }
  })
}

test "a finding stops the run before the applicants are read" with scenarios {
  file = each("applicants.csv", "missing.csv")
  with_tool(() => {
    expect run_command("draft.table {file}") == CommandResult { exit_code: 1, stdout: draft_report }
  })
}

test "a table that can't be read isn't checked" with scenarios {
  with_tool(() => {
    write_file("bad.table", "// Years\nyear: 4..1\n")
    expect run_command("bad.table") == CommandResult {
      exit_code: 2,
      stderr: "eligibility: bad.table, line 2: the range 4..1 is backward\n",
    }

    expect run_command("x")
      == CommandResult { exit_code: 2, stderr: "eligibility: x: no such file or folder\n" }
    expect run_command("").exit_code == 2
    expect run_command("--help").stdout.contains("usage")
  })
}

test "nobody is classified from a file that can't be read" with scenarios {
  with_tool(() => {
    write_file("cut.csv", header + "A,1,18,\n\"B")
    expect run_command("housing.table cut.csv") == CommandResult {
      exit_code: 2,
      stderr: "eligibility: cut.csv, line 3: a quote isn't closed\n",
    }

    expect run_command("housing.table x")
      == CommandResult { exit_code: 2, stderr: "eligibility: x: no such file or folder\n" }
  })
}

test "both files have to be UTF-8" with scenarios {
  arguments = each("latin1", "housing.table latin1")
  with_tool(() => {
    write_file("latin1", ['Z', 'o', 0xeb, '\n'])
    expect run_command(arguments)
      == CommandResult { exit_code: 2, stderr: "eligibility: latin1: it isn't UTF-8 text\n" }
  })
}
