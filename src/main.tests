// These tests run the real main on a simulated machine.
import server/scenarios { CommandResult, run_command, write_file }
import ./end_to_end/harness { expect_run, header, housing, with_tool }
import ./end_to_end/sample_tables { by_age, by_age_and_request, by_request, table_with }
import ./groups { Applicant }
import ./ranked_world { Drawn, Standing, ranked_text, settled, standings }
import ./small_world { Rule, all_applicants, made_sound, table_text }

const draft_report = """
  Gap 1: no row covers these applicants
    Who:      year 2..3; age 20; doesn't ask for step-free access or quiet room
    Example:  year 2; age 20; asks for nothing
    As a row: NAME | 2..3 | 20 | no step-free access, no quiet room | OUTCOME

  Gap 2: no row covers these applicants
    Who:      year 2..4; age 16..17; doesn't ask for step-free access
    Example:  year 2; age 16; asks for nothing
    As a row: NAME | 2..4 | 16..17 | no step-free access | OUTCOME

  Conflict 1: row access (line 8) gives Accessible hall, but row quiet (line 10) gives Quiet house
    Who:      any year; age 18..99; asks for step-free access, quiet room
    Example:  year 1; age 18; asks for step-free access, quiet room

  The table fails: 2 gaps and 1 conflict. Nobody was classified.

  """

test "a table passes although rows that agree overlap" with scenarios {
  with_tool(() => {
    expect run_command("housing.table")
      == CommandResult { stdout: "The table passes: 6 rows, no gaps and no conflicts.\n" }
  })
}

test "every gap and conflict is reported" with scenarios {
  with_tool(() => {
    expect run_command("draft.table") == CommandResult { exit_code: 1, stdout: draft_report }
  })
}

test "a table that can't be read isn't checked" with scenarios {
  with_tool(() => {
    write_file("bad.table", "// Years\nyear: 4..1\n")
    expect run_command("bad.table") == CommandResult {
      exit_code: 2,
      stderr: "eligibility: bad.table, line 2: the range 4..1 is backward\n",
    }

    expect run_command("x")
      == CommandResult { exit_code: 2, stderr: "eligibility: x: no such file or folder\n" }
    expect run_command("").exit_code == 2
    expect run_command("--help").stdout.contains("usage")
  })
}

type Slip = undeclared_year | undeclared_outcome | missing_cell
type RowName = a | b | c
data DraftRow { name: RowName, slip: Slip?, follows_comment: Bool }

// Returns the cells after a row's name, and what's wrong with them.
fn cells_with(slip: Slip?) -> (Str, Str?) {
  match slip {
    none => ("* | * | * | hall", none)
    some(:undeclared_year) => ("3 | * | * | hall", "year 3 isn't declared (the table has 1..2, 4)")
    some(:undeclared_outcome) =>
      ("* | * | * | tent", "the outcome \"tent\" isn't declared (the table has hall, flat)")
    some(:missing_cell) =>
      ("* | * | hall", "expected 5 cells (row | year | age | requests | outcome), but found 4")
  }
}

test "every faulty row is printed, and no other" (rows: List<DraftRow>) with scenarios {
  var text: Text = small_world.preamble, expected = "", numbers = List<Int>()
  for at, row in rows {
    if row.follows_comment { text.add("\n// A comment\n") }
    (rest, mistake) = cells_with(row.slip)
    text.add("{row.name.name} | {rest}\n")
    numbers.push(text.count("\n"))
    start = "eligibility: bad.table, line {numbers[at]}:"
    if mistake is some(message) {
      expected.add("{start} {message}\n")
    } else if rows[..at].find_where(earlier => earlier.name == row.name) is some(first) {
      expected.add("{start} line {numbers[first]} already has a row named \"{row.name.name}\"\n")
    }
  }

  with_tool(() => {
    write_file("bad.table", text)
    if expected.is_empty() {
      expect run_command("bad.table").exit_code == if rows.is_empty() { 1 } else { 0 }
    } else {
      expect run_command("bad.table applicants.csv")
        == CommandResult { exit_code: 2, stderr: expected }
    }
  })
}

test "each applicant gets an outcome, with every row that matches" with scenarios {
  expected = """
    The table passes: 6 rows, no gaps and no conflicts.
    Ana Silva (line 2): Main hall, by rows priority, young
    Ben Okafor (line 3): Supervised hall, by row minors
    Chen Wei (line 4): Accessible hall, by row access
    Dara Walsh (line 5): Waiting list, by row returning
    Eli Cohen (line 6): Quiet house, by row quiet
    Classified 5 of 5 applicants.

    """
  with_tool(() => {
    expect run_command("housing.table applicants.csv") == CommandResult { stdout: expected }
  })
}

test "a finding stops the run before the applicants are read" with scenarios {
  file = each("applicants.csv", "missing.csv")
  with_tool(() => {
    expect run_command("draft.table {file}") == CommandResult { exit_code: 1, stdout: draft_report }
  })
}

test "an invalid applicant is listed with the reason, and the rest are classified" with scenarios {
  rows = "A,5,18,\nB,1,15,\nC,1,18,sauna\nD,one,18,\n,1,18,\n\"E\n\u{1b}\",4,99,\n"
  expected = """
    The table passes: 6 rows, no gaps and no conflicts.
    A (line 2): NOT CLASSIFIED: year 5 isn't declared (the table has 1..4)
    B (line 3): NOT CLASSIFIED: age 15 isn't declared (the table has 16..99)
    C (line 4): NOT CLASSIFIED: the request "sauna" isn't declared (the table has step-free access, quiet room)
    D (line 5): NOT CLASSIFIED: can't read the year "one" as a whole number
    Someone (line 6): NOT CLASSIFIED: the name is blank
    E\u{fffd}\u{fffd} (line 7): Main hall, by row priority
    Classified 1 of 6 applicants.

    """
  with_tool(() => {
    write_file("odd.csv", header + rows)
    expect run_command("housing.table odd.csv") == CommandResult { exit_code: 3, stdout: expected }
  })
}

test "nobody is classified from a file that can't be read" with scenarios {
  with_tool(() => {
    write_file("cut.csv", header + "A,1,18,\n\"B")
    expect run_command("housing.table cut.csv") == CommandResult {
      exit_code: 2,
      stderr: "eligibility: cut.csv, line 3: a quote isn't closed\n",
    }

    expect run_command("housing.table x")
      == CommandResult { exit_code: 2, stderr: "eligibility: x: no such file or folder\n" }
  })
}

// What the model says after an applicant's name.
fn expected_answer(rules: [Rule], applicant: Applicant) -> Text {
  var names = List<Text>(), outcome = ""
  for position, rule in rules {
    if rule.conditions.matches(applicant) {
      names.push("r{position}")
      outcome = rule.outcome.name
    }
  }

  "{outcome}, by {if names.size > 1 { "rows" } else { "row" }} {names.join(", ")}"
}

test "the whole output matches the model, for every applicant" (draft_rules: List<Rule>)
    with scenarios {
  rules = made_sound(draft_rules)
  var file: Text = header
  var expected =
    "The table passes: {rules.size.with_noun("row", "rows")}, no gaps and no conflicts.\n"
  for at, applicant in all_applicants() {
    file.add("A{at},{applicant.year},{applicant.age},{applicant.requests.keys().join(";")}\n")
    expected.add("A{at} (line {at + 2}): {expected_answer(rules, applicant)}\n")
  }

  expected.add("Classified 96 of 96 applicants.\n")
  with_tool(() => {
    write_file("made.table", table_text(rules))
    write_file("all.csv", file)
    expect run_command("made.table all.csv") == CommandResult { stdout: expected }
  })
}

// With only two names, most files have applicants who share one.
type Name = ann | bo
type Position = Int where 0 <= it < 96
type Flaw = undeclared_year | undeclared_age | undeclared_request | bad_age | no_name | short_row
data Application { name: Name, position: Position, flaw: Flaw?, is_repeated: Bool }

// Returns the application's row in the file, and the name and the answer on its line.
fn row_and_line(application: Application, rules: [Rule]) -> (Text, Text, Text) {
  applicant = all_applicants()[application.position]
  (name, year, age) = (application.name.name, applicant.year, applicant.age)
  asked = applicant.requests.keys().join(";")
  flaw = application.flaw
    else return ("{name},{year},{age},{asked}", name, expected_answer(rules, applicant))
  (row, reason): (Text, Text) = match flaw {
    :undeclared_year => ("{name},3,{age},{asked}", "year 3 isn't declared (the table has 1..2, 4)")
    :undeclared_age => ("{name},{year},21,{asked}", "age 21 isn't declared (the table has 17..20)")
    :undeclared_request => (
      "{name},{year},{age},{asked};sauna",
      "the request \"sauna\" isn't declared (the table has {small_world.requests.join(", ")})",
    )
    :bad_age => ("{name},{year},x,{asked}", "can't read the age \"x\" as a whole number")
    :no_name => (",{year},{age},{asked}", "the name is blank")
    :short_row => ("{name},{year}", "expected 4 cells, but found 2")
  }

  (row, if flaw is :no_name { "Someone" } else { name }, "NOT CLASSIFIED: {reason}")
}

test "each row of the file gets its own line, and the count and exit code agree" (
  draft_rules: List<Rule>,
  applications: List<Application>,
) with scenarios {
  rules = made_sound(draft_rules)
  var file: Text = header, total = 0, valid = 0
  var lines_by_name = Map<Text, List<Text>>()
  var expected =
    "The table passes: {rules.size.with_noun("row", "rows")}, no gaps and no conflicts.\n"
  for application in applications {
    (row, name, answer) = row_and_line(application, rules)
    for _ in 0..1 + Int(application.is_repeated) {
      total += 1
      if application.flaw is none { valid += 1 }
      file.add("{row}\n")
      expected.add("{name} (line {total + 1}): {answer}\n")
      if application.flaw != :no_name { lines_by_name.get_or_insert(name, []).push("{total + 1}") }
    }
  }

  for name, lines in lines_by_name {
    if lines.size > 1 {
      expected.add("Repeated name: {name} (lines {lines.join(", ")})\n")
    }
  }

  expected.add("Classified {valid} of {total} applicant{if total == 1 { "" } else { "s" }}.\n")
  with_tool(() => {
    write_file("made.table", table_text(rules))
    write_file("some.csv", file)
    expect run_command("made.table some.csv")
      == CommandResult { exit_code: if valid == total { 0 } else { 3 }, stdout: expected }
  })
}

test "applicants who share a name are told apart by their lines" with scenarios {
  expected = """
    The table passes: 6 rows, no gaps and no conflicts.
    Sam Lee (line 2): Supervised hall, by row minors
    Sam Lee (line 3): Waiting list, by row returning
    Sam Lee (line 4): Waiting list, by row returning
    Repeated name: Sam Lee (lines 2, 3, 4)
    Classified 3 of 3 applicants.

    """
  with_tool(() => {
    write_file("sams.csv", header + "Sam Lee,1,17,\nSam Lee,2,21,\nSam Lee,2,21,\n")
    expect run_command("housing.table sams.csv") == CommandResult { stdout: expected }
  })
}

test "an outcome with a tab in its name is printed as it's written" with scenarios {
  with_tool(() => {
    write_file("tab.table", housing.replace("Quiet house", "Quiet\thouse"))
    expect run_command("tab.table applicants.csv").stdout.lines()[5]
      == "Eli Cohen (line 6): Quiet\thouse, by row quiet"
  })
}

fn joined_lines(first: Int, last: Int) -> CommandResult {
  message = "a quote joins the lines from here to line {last}, which may hide an applicant"
  CommandResult { exit_code: 2, stderr: "eligibility: a.csv, line {first}: {message}\n" }
}

test "two ditto marks don't join two applicants" with scenarios {
  file = "name,school,year,age,requests\nAna,Hill High,1,18,\nBen,\",1,17,\nChen,\",2,21,\n"
  expect_run(by_age, file, joined_lines(3, 4))
}

test "stray quotes below a real note don't swallow the applicants between them" with scenarios {
  file = """
    name,year,age,requests,notes
    Ana,1,18,,"Late form.
    Rang twice."
    Ben,1,18,,"
    Chen,3,22,quiet room,
    Dara,2,21,,"
    Eli,2,19,quiet room,

    """
  expect_run(by_age, file, joined_lines(4, 6))
}

test "joined applicants refuse the file even if their row would be invalid" with scenarios {
  file = header + "Ana,1,18,\nBen,\", 17 ,\nChen,\", 21 ,\nDara,2,21,\n"
  expect_run(by_age, file, joined_lines(3, 4))
}

test "the header can't swallow an applicant" with scenarios {
  file = "name,year,age,requests,\"notes\nAna,1,18,,needs a bed of 78\"\nBen,1,17,,\n"
  expect_run(by_age, file, joined_lines(1, 2))
}

test "a real note with a line that looks like an applicant is refused too" with scenarios {
  file = """
    name,year,age,requests,notes
    Ana,1,18,,"Likes these rooms:
    101, 102, 103, 104, 105, 106"
    Ben,1,17,,

    """
  expect_run(by_age, file, joined_lines(2, 3))
}

test "a note may have paragraphs, with commas and numbers" with scenarios {
  file = """
    name,year,age,requests,notes
    Ana,1,18,,"Late form.
    Rang on Monday, Tuesday, Wednesday, Thursday, and Friday.

    Likes rooms 1, 2, 3"
    Ben,1,17,,

    """
  stdout = """
    The table passes: 2 rows, no gaps and no conflicts.
    Ana (line 2): Main hall, by row adults
    Ben (line 6): Supervised hall, by row minors
    Classified 2 of 2 applicants.

    """
  expect_run(by_age, file, CommandResult { stdout })
}

test "a title and a first cell may span lines" with scenarios {
  file = "\"Notes\r\n(optional)\",name,year,age,requests\r\n"
    + "\"Late form.\r\nRang twice.\",Ana,1,18,quiet room\r\n,Ben,9,17,\r\n"
  stdout = """
    The table passes: 2 rows, no gaps and no conflicts.
    Ana (line 3): Main hall, by row adults
    Ben (line 5): NOT CLASSIFIED: year 9 isn't declared (the table has 1..4)
    Classified 1 of 2 applicants.

    """
  expect_run(by_age, file, CommandResult { exit_code: 3, stdout })
}

test "giving way carries through, and the rows that gave way are set aside" with scenarios {
  rows = """
    rest   | * | *    | *                | Waiting list    | *
    fresh  | 1 | 18.. | *                | Main hall       | quiet
    quiet  | * | 18.. | quiet room       | Quiet house     | family
    family | * | 18.. | family flat      | Family flats    | access
    minors | * | ..17 | *                | Supervised hall | access
    access | * | *    | step-free access | Accessible hall
    """
  people = """
    Ana,1,18,
    Ben,1,17,quiet room
    Chen,1,22,step-free access
    Dara,3,20,
    Eli,1,30,quiet room; family flat
    Fay,2,16,step-free access

    """
  stdout = """
    The table passes: 6 rows, no gaps and no conflicts.
    Ana (line 2): Main hall, by row fresh; set aside: rest
    Ben (line 3): Supervised hall, by row minors; set aside: rest
    Chen (line 4): Accessible hall, by row access; set aside: rest, fresh
    Dara (line 5): Waiting list, by row rest
    Eli (line 6): Family flats, by row family; set aside: rest, fresh, quiet
    Fay (line 7): Accessible hall, by row access; set aside: rest, minors
    Classified 6 of 6 applicants.

    """
  table = table_with(rows, requests: "step-free access, quiet room, family flat")
  expect_run(table, header + people, CommandResult { stdout })
}

test "a conflict names the stronger rows that take some of its applicants" with scenarios {
  rows = """
    access | * | *    | step-free access | Accessible hall |
    minors | * | ..17 | *                | Supervised hall | access
    finals | 4 | *    | *                | Main hall       | minors
    quiet  | * | *    | quiet room       | Quiet house     | finals
    fresh  | 1 | *    | *                | Main hall       | access
    rest   | * | *    | *                | Waiting list    | *
    """
  people = "Ana,2,20,\n"
  stdout = """
    Conflict 1: row minors (line 7) gives Supervised hall, but row fresh (line 10) gives Main hall
      Who:      year 1; age 16..17; any requests; not matching row access
      Example:  year 1; age 16; asks for nothing

    Conflict 2: row quiet (line 9) gives Quiet house, but row fresh (line 10) gives Main hall
      Who:      year 1; any age; asks for quiet room; not matching rows access, minors
      Example:  year 1; age 18; asks for quiet room

    The table fails: 0 gaps and 2 conflicts. Nobody was classified.

    """
  table = table_with(rows)
  expect_run(table, header + people, CommandResult { exit_code: 1, stdout })
}

test "rows needn't give way to each other if a third row settles it" with scenarios {
  rows = """
    fresh  | 1    | * | *             | Main hall    | calm
    quiet  | *    | * | quiet room    | Quiet house
    calm   | 1..2 | * | quiet room    | Quiet house
    others | 2..4 | * | no quiet room | Waiting list
    """
  people = "Ana,1,18,quiet room\nBen,1,18,\nChen,3,20,quiet room\n"
  stdout = """
    The table passes: 4 rows, no gaps and no conflicts.
    Ana (line 2): Quiet house, by rows quiet, calm; set aside: fresh
    Ben (line 3): Main hall, by row fresh
    Chen (line 4): Quiet house, by row quiet
    Classified 3 of 3 applicants.

    """
  table = table_with(rows, requests: "quiet room")
  expect_run(table, header + people, CommandResult { stdout })
}

test "two fallbacks can conflict, and leave a gap" with scenarios {
  rows = """
    early | 1..2 | * | *             | Main hall    | *
    late  | 2..3 | * | *             | Waiting list | *
    plain | 1..3 | * | no quiet room | Main hall
    """
  stdout = """
    Gap 1: no row covers these applicants
      Who:      year 4; any age; any requests
      Example:  year 4; age 16; asks for nothing
      As a row: NAME | 4 | * | * | OUTCOME

    Conflict 1: row early (line 6) gives Main hall, but row late (line 7) gives Waiting list
      Who:      year 2; any age; any requests; not matching row plain
      Example:  year 2; age 16; asks for quiet room

    The table fails: 1 gap and 1 conflict. Nobody was classified.

    """
  table = table_with(rows, requests: "quiet room")
  expect_run(table, none, CommandResult { exit_code: 1, stdout })
}

test "rows that never apply are listed, and don't fail the table" with scenarios {
  rows = """
    minors | * | ..17 | *          | Supervised hall
    adults | * | 18.. | *          | Main hall       |
    quiet  | * | *    | quiet room | Quiet house     | minors, adults
    rest   | * | *    | *          | Waiting list    | *
    """
  people = "Ana,1,18,quiet room\nBen,5,20,\n"
  stdout = """
    The table passes: 4 rows, no gaps and no conflicts.
    Row quiet (line 8) never applies: it always gives way.
    Row rest (line 9) never applies: it always gives way.
    Ana (line 2): Main hall, by row adults; set aside: quiet, rest
    Ben (line 3): NOT CLASSIFIED: year 5 isn't declared (the table has 1..4)
    Classified 1 of 2 applicants.

    """
  table = table_with(rows, requests: "quiet room")
  expect_run(table, header + people, CommandResult { exit_code: 3, stdout })
}

test "rows that give way in a loop refuse the table" with scenarios {
  rows = """
    first  | 1 | * | * | Main hall | second
    second | 2 | * | * | Main hall | third
    third  | 3 | * | * | Main hall | first
    fourth | 4 | * | * | Main hall | first
    """
  people = "Ana,1,18,\n"
  stderr = """
    eligibility: t.table, line 6: row "first" gives way in a loop that leads back to it
    eligibility: t.table, line 7: row "second" gives way in a loop that leads back to it
    eligibility: t.table, line 8: row "third" gives way in a loop that leads back to it

    """
  table = table_with(rows, requests: "quiet room")
  expect_run(table, header + people, CommandResult { exit_code: 2, stderr })
}

test "a row can't give way to one that doesn't exist" with scenarios {
  rows = """
    access | * | * | step-free access | Accessible hall
    quiet  | * | * | quiet room       | Quiet house     | acess
    rest   | * | * | *                | Waiting list    | *
    """
  stderr = """
    eligibility: t.table, line 7: there's no row named "acess" to give way to

    """
  table = table_with(rows)
  expect_run(table, none, CommandResult { exit_code: 2, stderr })
}

test "thirty rows on separate pairs of requests pass with a fallback" with scenarios {
  pairs = List.filled_by(30, at => "a{at + 1}, b{at + 1}")
  var rows = ""
  for at, pair in pairs { rows.add("p{at + 1} | * | * | {pair} | Main hall\n") }
  rows.add("rest | * | * | * | Waiting list | *\n")
  people = "Ana,1,18,a7; b7; a30; b30\nBen,2,19,a1; b2\n"
  stdout = """
    The table passes: 31 rows, no gaps and no conflicts.
    Ana (line 2): Main hall, by rows p7, p30; set aside: rest
    Ben (line 3): Waiting list, by row rest
    Classified 2 of 2 applicants.

    """
  table = table_with(rows, requests: pairs.join(", "))
  expect_run(table, header + people, CommandResult { stdout })
}

test "with rows that give way, each applicant's line matches the model" (drawn: List<Drawn>)
    with scenarios {
  rules = settled(drawn)
  var file: Text = header, expected = ""
  for at, standing in standings(rules) {
    Standing { applicant, applying, set_aside } = standing
    file.add("A,{applicant.year},{applicant.age},{applicant.requests.keys().join(";")}\n")
    expected.add("A (line {at + 2}): {rules[applying[0]].rule.outcome.name}, by row")
    expected.add(
      "{if applying.size > 1 { "s" } else { "" }} {applying.map(row => "r{row}").join(", ")}"
    )
    if not set_aside.is_empty() {
      expected.add("; set aside: {set_aside.map(row => "r{row}").join(", ")}")
    }

    expected.add("\n")
  }

  expected.add("Repeated name: A (lines {List.filled_by(96, at => "{at + 2}").join(", ")})\n")
  with_tool(() => {
    write_file("made.table", ranked_text(rules))
    write_file("all.csv", file)
    verdict = run_command("made.table").stdout
    expect run_command("made.table all.csv")
      == CommandResult { stdout: "{verdict}{expected}Classified 96 of 96 applicants.\n" }
  })
}

test "a file may have semicolons between its columns" with scenarios {
  file = """
    name;year;age;requests
    Silva, Ana;1;18;
    Chen Wei;3;22;step-free access, quiet room
    "Okafor; Ben";1;17;"quiet room; step-free access"
    Eli Cohen;2;19;quiet room

    """
  stdout = """
    The table passes: 4 rows, no gaps and no conflicts.
    Silva, Ana (line 2): Waiting list, by row rest
    Chen Wei (line 3): Accessible hall, by row access; set aside: quiet, rest
    Okafor; Ben (line 4): Accessible hall, by row access; set aside: minors, quiet, rest
    Eli Cohen (line 5): Quiet house, by row quiet; set aside: rest
    Classified 4 of 4 applicants.

    """
  expect_run(by_age_and_request, file, CommandResult { stdout })
}

test "with semicolons, titles may be quoted, in any case and in any order" with scenarios {
  file = "\u{feff}\"Requests\";\"AGE\";\"Notes\";\"Name\";\"Year\"\r\n"
    + "\"quiet room\";17;\"said \"\"soon\"\"\";\"Walsh, Dara\";1\r\n"
    + "\"\";30;\"\";\"Müller, Jörg\";4\r\n"
  stdout = """
    The table passes: 4 rows, no gaps and no conflicts.
    Walsh, Dara (line 2): Supervised hall, by row minors; set aside: quiet, rest
    Müller, Jörg (line 3): Waiting list, by row rest
    Classified 2 of 2 applicants.

    """
  expect_run(by_age_and_request, file, CommandResult { stdout })
}

test "rows of bare semicolons are skipped, and a title may have a comma" with scenarios {
  file = """
    ;;;;
    Name, as on passport;name;year;age;requests
    SILVA, ANA;Ana;2;20;quiet room
    ;;;;
    OKAFOR, BEN;Ben;1;16;
    ;;;;

    """
  stdout = """
    The table passes: 4 rows, no gaps and no conflicts.
    Ana (line 3): Quiet house, by row quiet; set aside: rest
    Ben (line 5): Supervised hall, by row minors; set aside: rest
    Classified 2 of 2 applicants.

    """
  expect_run(by_age_and_request, file, CommandResult { stdout })
}

test "with semicolons, a faulty row spoils only its own applicant" with scenarios {
  file = """
    name;year;age;requests
    Ana;1;18,5;
    Chen;3;22;quiet room; step-free access
    Dara,2,20,quiet room
    Eli;5;19;
    Fay;2;19;quiet room

    """
  stdout = """
    The table passes: 4 rows, no gaps and no conflicts.
    Ana (line 2): NOT CLASSIFIED: can't read the age "18,5" as a whole number
    Chen (line 3): NOT CLASSIFIED: expected 4 cells, but found 5
    Dara,2,20,quiet room (line 4): NOT CLASSIFIED: expected 4 cells, but found 1
    Eli (line 5): NOT CLASSIFIED: year 5 isn't declared (the table has 1..4)
    Fay (line 6): Quiet house, by row quiet; set aside: rest
    Classified 1 of 5 applicants.

    """
  expect_run(by_age_and_request, file, CommandResult { exit_code: 3, stdout })
}

test "a header with semicolons is refused by the title that it lacks" with scenarios {
  file = """
    name;year;requests
    Ana;1;quiet room

    """
  stderr = "eligibility: a.csv, line 1: the header has no \"age\" column\n"
  expect_run(by_age_and_request, file, CommandResult { exit_code: 2, stderr })
}

test "a header that's good either way is read with commas" with scenarios {
  file = """
    name,year,age,requests,checked;name;year;age;requests
    Chen,3,22,quiet room; step-free access,yes;Ana;1;18;

    """
  stdout = """
    The table passes: 4 rows, no gaps and no conflicts.
    Chen (line 2): Accessible hall, by row access; set aside: quiet, rest
    Classified 1 of 1 applicant.

    """
  expect_run(by_age_and_request, file, CommandResult { stdout })
}

test "two ditto marks don't join two applicants in a file with semicolons" with scenarios {
  file = "name;school;year;age;requests\nAna;Hill High;1;18;\nBen;\";1;17;\nChen;\";2;21;\n"
  expect_run(by_age, file, joined_lines(3, 4))
}

test "a request that spills into the notes isn't lost" with scenarios {
  file = """
    name,year,age,requests,notes
    Bo,1,18,quiet room, step-free access
    Cy,1,18,"quiet room, step-free access",step-free access
    Di,2,19,quiet room,had step-free access last year
    Ed,2,19,,"quiet room"
    Fay,5,19,quiet room,step-free access
    Gus,1,18,quiet room,step-free access,late

    """
  stdout = """
    The table passes: 3 rows, no gaps and no conflicts.
    Bo (line 2): NOT CLASSIFIED: the request "step-free access" is outside the requests column
    Cy (line 3): Accessible hall, by row access; set aside: quiet, rest
    Di (line 4): Quiet house, by row quiet; set aside: rest
    Ed (line 5): NOT CLASSIFIED: the request "quiet room" is outside the requests column
    Fay (line 6): NOT CLASSIFIED: year 5 isn't declared (the table has 1..4)
    Gus (line 7): NOT CLASSIFIED: expected 5 cells, but found 6
    Classified 2 of 6 applicants.

    """
  expect_run(by_request, file, CommandResult { exit_code: 3, stdout })
}

test "a request that spills past a semicolon into an untitled column isn't lost" with scenarios {
  file = """
    last year;name;year;age;requests;
    ;Bo;1;18;quiet room;step-free access
    quiet room;Cy;2;19;;

    """
  stdout = """
    The table passes: 3 rows, no gaps and no conflicts.
    Bo (line 2): NOT CLASSIFIED: the request "step-free access" is outside the requests column
    Cy (line 3): Waiting list, by row rest
    Classified 1 of 2 applicants.

    """
  expect_run(by_request, file, CommandResult { exit_code: 3, stdout })
}

test "only the ignored cell just after the requests can hold a spilled one" with scenarios {
  spilled = "NOT CLASSIFIED: the request \"quiet room\" is outside the requests column"
  (file, line): (Str, Text) = each(
    ("requests,notes,name,year,age\n,\u{a0}quiet room\t,Bo,1,18", "Bo (line 2): {spilled}"),
    ("name,year,age,requests,notes\nBo,1,18,,Quiet room", "Bo (line 2): Waiting list, by row rest"),
    ("name,year,age,requests,a,b\nBo,1,18,,,quiet room", "Bo (line 2): Waiting list, by row rest"),
    ("year,age,requests,name\n1,18,,quiet room", "quiet room (line 2): Waiting list, by row rest"),
  )

  with_tool(() => {
    write_file("t.table", by_request)
    write_file("a.csv", file.replace(",", each(",", ";")))
    expect run_command("t.table a.csv").stdout.lines()[1] == line
  })
}

test "a row that's commented out with # refuses the table" with scenarios {
  stderr =
    "eligibility: t.table, line 7: a row's name can't start with #: a comment starts with //\n"
  table = by_request.replace("quiet |", "  #quiet |")
  file = header + "Eli,2,19,quiet room\n"
  expect_run(table, file, CommandResult { exit_code: 2, stderr })
}

test "a repeated name is pointed out, and changes no outcome" with scenarios {
  file = """
    name,year,age,requests
    Chen Wei,3,22,
    Ana,1,18,
     Chen Wei ,3,22,step-free access
    ana,1,18,
    Ana,1,18,quiet room
    Ana,1,18,

    """
  stdout = """
    The table passes: 3 rows, no gaps and no conflicts.
    Chen Wei (line 2): Waiting list, by row rest
    Ana (line 3): Waiting list, by row rest
    Chen Wei (line 4): Accessible hall, by row access; set aside: rest
    ana (line 5): Waiting list, by row rest
    Ana (line 6): Quiet house, by row quiet #2; set aside: rest
    Ana (line 7): Waiting list, by row rest
    Repeated name: Chen Wei (lines 2, 4)
    Repeated name: Ana (lines 3, 6, 7)
    Classified 6 of 6 applicants.

    """
  expect_run(by_request.replace("quiet |", "quiet #2 |"), file, CommandResult { stdout })
}

test "an invalid applicant's name can be a repeat, but a blank one can't" with scenarios {
  file = """
    name,year,age,requests,notes
    Bo,1,18,quiet room,step-free access
    ,1,18,,
    ,2,19,,
    Bo,1,18,quiet room; step-free access,"Corrected.
    Rang twice."

    """
  stdout = """
    The table passes: 3 rows, no gaps and no conflicts.
    Bo (line 2): NOT CLASSIFIED: the request "step-free access" is outside the requests column
    Someone (line 3): NOT CLASSIFIED: the name is blank
    Someone (line 4): NOT CLASSIFIED: the name is blank
    Bo (line 5): Accessible hall, by row access; set aside: quiet, rest
    Repeated name: Bo (lines 2, 5)
    Classified 1 of 4 applicants.

    """
  expect_run(by_request, file, CommandResult { exit_code: 3, stdout })
}

const needs = List.filled_by(25, at => "need{at + 1}")
const letters = List.filled_by(25, at => "letter{at + 1}")
const no_needs = needs.map(need => "no {need}").join(", ")

// Each need has a row with its letter and one without, and each row gives way to the one above.
fn rows_for_needs() -> Text {
  var rows = "", above = ""
  for n in 1..=25 {
    rows.add("with{n} | * | * | need{n}, letter{n} | Accessible hall | {above}\n")
    rows.add("without{n} | * | * | need{n}, no letter{n} | Main hall | with{n}\n")
    above = "without{n}"
  }

  rows
}

test "25 needs pass with their letters declared first" with scenarios {
  rows = rows_for_needs() + "none | * | * | {no_needs} | Waiting list"
  people = "Ana,1,18,need25; letter25\nBen,2,19,need3; need7; letter7\nCy,3,20,letter1\n"
  stdout = """
    The table passes: 51 rows, no gaps and no conflicts.
    Ana (line 2): Accessible hall, by row with25
    Ben (line 3): Main hall, by row without3; set aside: with7
    Cy (line 4): Waiting list, by row none
    Classified 3 of 3 applicants.

    """
  table = table_with(rows, requests: (letters + needs).join(", "))
  expect_run(table, header + people, CommandResult { stdout })
}

test "25 needs leave one gap with each letter declared before its need" with scenarios {
  requests = List.filled_by(25, at => "{letters[at]}, {needs[at]}").join(", ")
  stdout = """
    Gap 1: no row covers these applicants
      Who:      any year; any age; doesn't ask for {needs.join(" or ")}
      Example:  year 1; age 16; asks for nothing
      As a row: NAME | * | * | {no_needs} | OUTCOME

    The table fails: 1 gap and 0 conflicts. Nobody was classified.

    """
  expect_run(table_with(rows_for_needs(), requests), none, CommandResult { exit_code: 1, stdout })
}

test "a reason gives the codes of the characters outside ASCII" with scenarios {
  people = """
    Ana,1,18,quiet\u{a0}room
    Ben,1,１８,
    Cy,1,２２,
    Di,1,18,step\u{2011}free\u{a0}access
    Jörg,1,18,sea view
    Ed,1,18,quiet room\u{200e}
    Fay,1,18,quiet room\u{a0}

    """
  undeclared = "isn't declared (the table has step-free access, quiet room)"
  stdout = """
    The table passes: 3 rows, no gaps and no conflicts.
    Ana (line 2): NOT CLASSIFIED: the request "quiet\u{a0}room" {undeclared}; it has U+00A0
    Ben (line 3): NOT CLASSIFIED: can't read the age "１８" as a whole number; it has U+FF11, U+FF18
    Cy (line 4): NOT CLASSIFIED: can't read the age "２２" as a whole number; it has U+FF12
    Di (line 5): NOT CLASSIFIED: the request "step\u{2011}free\u{a0}access" {undeclared}; it has U+2011, U+00A0
    Jörg (line 6): NOT CLASSIFIED: the request "sea view" {undeclared}
    Ed (line 7): NOT CLASSIFIED: the request "quiet room\u{fffd}" {undeclared}; it has U+200E
    Fay (line 8): Quiet house, by row quiet; set aside: rest
    Classified 1 of 7 applicants.

    """
  expect_run(by_request, header + people, CommandResult { exit_code: 3, stdout })
}

table Glyph  | text: Str   | code: Str? {
  letter     | "a"         | none
  tilde      | "~"         | none
  hard_space | "\u{a0}"    | "U+00A0"
  accent     | "\u{301}"   | "U+0301"
  zero_width | "\u{200b}"  | "U+200B"
  wide_digit | "１"        | "U+FF11"
  bed        | "\u{1f6cf}" | "U+1F6CF"
}

test "whatever value isn't recognized, its characters outside ASCII are given, once each" (
  glyphs: List<Glyph>,
) with scenarios {
  value = "x{glyphs.map(glyph => glyph.text).join("")}x"
  var codes = List<Text>()
  for glyph in glyphs {
    if glyph.code is some(code) { codes.push_unique(code) }
  }

  ending: Str? = if codes.is_empty() { none } else { codes.join(", ") }
  rows = """
    a | {value} | * | * | Main hall
    b | * | {value} | * | Main hall
    c | * | * | no {value} | Main hall
    d | * | * | * | {value}
    e | * | * | * | Main hall | {value}
    """
  with_tool(() => {
    write_file("t.table", table_with("all | * | * | * | Main hall", requests: "café"))
    write_file("a.csv", header + "Å,{value},18,\nÉ,1,{value},\nÖ,1,18,café;{value}")
    write_file("bad.table", table_with(rows, requests: "café"))
    (listing, refusal) = (run_command("t.table a.csv").stdout, run_command("bad.table").stderr)
    for message in listing.lines()[1..4] + refusal.lines()[..5] {
      expect message.cut_text("; it has ").1 == ending
    }
  })
}
