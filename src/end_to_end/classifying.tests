// Each applicant's line, the count and the exit code.
import server/scenarios { CommandResult, run_command, write_file }
import ../groups { Applicant }
import ../small_world { Rule, all_applicants, applicant_count, made_sound, table_text }
import ./harness { expect_run, header, housing, with_tool }
import ./sample_tables { by_request }

// What the model says after an applicant's name.
fn expected_answer(rules: [Rule], applicant: Applicant) -> Text {
  var names = List<Text>(), outcome = ""
  for position, rule in rules {
    if rule.conditions.matches(applicant) {
      names.push("r{position}")
      outcome = rule.outcome.name
    }
  }

  "{outcome}, by {if names.size > 1 { "rows" } else { "row" }} {names.join(", ")}"
}

// With only two names, most files have applicants who share one.
type Name = ann | bo
type Position = Int where 0 <= it < applicant_count
type Flaw = undeclared_year | undeclared_age | undeclared_request | bad_age | no_name | short_row
data Application { name: Name, position: Position, flaw: Flaw?, is_repeated: Bool }

// Returns the application's row in the file, and the name and the answer on its line.
fn row_and_line(application: Application, rules: [Rule]) -> (Text, Text, Text) {
  applicant = all_applicants()[application.position]
  (name, year, age) = (application.name.name, applicant.year, applicant.age)
  asked = applicant.requests.keys().join(";")
  flaw = application.flaw
    else return ("{name},{year},{age},{asked}", name, expected_answer(rules, applicant))
  (row, reason): (Text, Text) = match flaw {
    :undeclared_year => ("{name},3,{age},{asked}", "year 3 isn't declared (the table has 1..2, 4)")
    :undeclared_age => ("{name},{year},21,{asked}", "age 21 isn't declared (the table has 17..20)")
    :undeclared_request => (
      "{name},{year},{age},{asked};sauna",
      "the request \"sauna\" isn't declared (the table has {small_world.requests.join(", ")})",
    )
    :bad_age => ("{name},{year},x,{asked}", "can't read the age \"x\" as a whole number")
    :no_name => (",{year},{age},{asked}", "the name is blank")
    :short_row => ("{name},{year}", "expected 4 cells, but found 2")
  }

  (row, if flaw is :no_name { "Someone" } else { name }, "NOT CLASSIFIED: {reason}")
}

test "whoever can't be classified is listed with the reason, and stops nobody else" with scenarios {
  rows = "A,5,18,\nB,1,15,\nC,1,18,sauna\nD,one,18,\n,1,18,\n\"E\n\u{1b}\",4,99,\n"
  expected = """
    The table passes: 6 rows, no gaps and no conflicts.
    A (line 2): NOT CLASSIFIED: year 5 isn't declared (the table has 1..4)
    B (line 3): NOT CLASSIFIED: age 15 isn't declared (the table has 16..99)
    C (line 4): NOT CLASSIFIED: the request "sauna" isn't declared (the table has step-free access, quiet room)
    D (line 5): NOT CLASSIFIED: can't read the year "one" as a whole number
    Someone (line 6): NOT CLASSIFIED: the name is blank
    E\u{fffd}\u{fffd} (line 7): Main hall, by row priority
    Classified 1 of 6 applicants.

    """
  with_tool(() => {
    write_file("odd.csv", header + rows)
    expect run_command("housing.table odd.csv") == CommandResult { exit_code: 3, stdout: expected }
  })
}

test "an outcome with a tab in its name is printed as it's written" with scenarios {
  with_tool(() => {
    write_file("tab.table", housing.replace("Quiet house", "Quiet\thouse"))
    expect run_command("tab.table applicants.csv").stdout.lines()[5]
      == "Eli Cohen (line 6): Quiet\thouse, by row quiet"
  })
}

test "the whole output matches the model, for every applicant" (draft_rules: List<Rule>)
    with scenarios {
  rules = made_sound(draft_rules)
  var file: Text = header
  var expected =
    "The table passes: {rules.size.with_noun("row", "rows")}, no gaps and no conflicts.\n"
  for at, applicant in all_applicants() {
    file.add("A{at},{applicant.year},{applicant.age},{applicant.requests.keys().join(";")}\n")
    expected.add("A{at} (line {at + 2}): {expected_answer(rules, applicant)}\n")
  }

  expected.add("Classified {applicant_count} of {applicant_count} applicants.\n")
  with_tool(() => {
    write_file("made.table", table_text(rules))
    write_file("all.csv", file)
    expect run_command("made.table all.csv") == CommandResult { stdout: expected }
  })
}

test "each row of the file gets its own line, and the count and exit code agree" (
  draft_rules: List<Rule>,
  applications: List<Application>,
) with scenarios {
  rules = made_sound(draft_rules)
  var file: Text = header, total = 0, classified = 0
  var lines_by_name = Map<Text, List<Text>>()
  var expected =
    "The table passes: {rules.size.with_noun("row", "rows")}, no gaps and no conflicts.\n"
  for application in applications {
    (row, name, answer) = row_and_line(application, rules)
    for _ in 0..1 + Int(application.is_repeated) {
      total += 1
      if application.flaw is none { classified += 1 }
      file.add("{row}\n")
      expected.add("{name} (line {total + 1}): {answer}\n")
      if application.flaw != :no_name { lines_by_name.get_or_insert(name, []).push("{total + 1}") }
    }
  }

  for name, lines in lines_by_name {
    if lines.size > 1 {
      expected.add("Repeated name: {name} (lines {lines.join(", ")})\n")
    }
  }

  expected.add("Classified {classified} of {total} applicant{if total == 1 { "" } else { "s" }}.\n")
  with_tool(() => {
    write_file("made.table", table_text(rules))
    write_file("some.csv", file)
    expect run_command("made.table some.csv")
      == CommandResult { exit_code: if classified == total { 0 } else { 3 }, stdout: expected }
  })
}

test "an applicant with several faults is given the first reason" with scenarios {
  table = """
    \u{feff}// Halls
    outcomes: Foundation house, Main hall
    requests:
    age: 16..99
    year: 6, 0..4

    row | year | age | requests | outcome
    new | 0 | * | * | Foundation house
      // Everyone else
    others | 1.. | * | * | Main hall
    """
  people = """
    Ana,0,16,
    Ben,6,099,
    Cy,5,15,sauna
    Di,1,15,sauna
    Ed,1,18,sauna
    Fay,5,x,
    ,x,x,
    """
  stdout = """
    The table passes: 2 rows, no gaps and no conflicts.
    Ana (line 2): Foundation house, by row new
    Ben (line 3): Main hall, by row others
    Cy (line 4): NOT CLASSIFIED: year 5 isn't declared (the table has 0..4, 6)
    Di (line 5): NOT CLASSIFIED: age 15 isn't declared (the table has 16..99)
    Ed (line 6): NOT CLASSIFIED: the request "sauna" isn't declared (the table has none)
    Fay (line 7): NOT CLASSIFIED: can't read the age "x" as a whole number
    Someone (line 8): NOT CLASSIFIED: the name is blank
    Classified 2 of 7 applicants.

    """
  expect_run(table.replace("\n", "\r\n"), header + people, CommandResult { exit_code: 3, stdout })
}

test "a file with no applicants is a success" with scenarios {
  stdout = "The table passes: 3 rows, no gaps and no conflicts.\nClassified 0 of 0 applicants.\n"
  expect_run(by_request, header + ",,,\n", CommandResult { stdout })
}
