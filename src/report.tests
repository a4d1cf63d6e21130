// These read the report as an officer would, and judge what it says by the model.
import ./small_world { Rule, all_applicants, conflicting_pairs, preamble, table_of, table_text }
import ./table_file

fn report_lines(table: Table) -> List<Text> {
  :failed(findings) = decisions.check(table) else return []
  failed(table, findings).lines().map(line => copy line)
}

fn example_in(line: Str) -> Applicant {
  all_applicants().first_where(applicant => {
    asked = if applicant.requests.is_empty() {
      "nothing"
    } else {
      applicant.requests.keys().join(", ")
    }

    line == "  Example:  year {applicant.year}; age {applicant.age}; asks for {asked}"
  }) else panic("an example is a valid applicant")
}

test "each printed example really has its problem" (rules: List<Rule>) {
  lines = report_lines(table_of(rules))
  pairs = conflicting_pairs(rules)
  var seen = 0
  for at, line in lines {
    if line.starts_with("Gap ") {
      example = example_in(lines[at + 2])
      expect not rules.any(rule => rule.conditions.matches(example))
    } else if line.starts_with("Conflict ") {
      (a, b) = pairs[seen]
      seen += 1
      expect line
        == "Conflict {seen}: row r{a} (line {a + 6}) gives {rules[a].outcome.name}, "
          + "but row r{b} (line {b + 6}) gives {rules[b].outcome.name}"
      example = example_in(lines[at + 2])
      expect rules[a].conditions.matches(example) and rules[b].conditions.matches(example)
    }
  }

  expect seen == pairs.size
}

test "pasting in the suggested rows fills every gap, and adds no conflict" (rules: List<Rule>) {
  var text = table_text(rules)
  for at, line in report_lines(table_of(rules)) {
    if line.strip_prefix("  As a row: ") is some(row) {
      text.add(row.replace("NAME", "new{at}").replace("OUTCOME", "flat") + "\n")
    }
  }

  mended = table_file.read(text)
  expect gaps.find(mended).is_empty()
  expect conflicts.find(mended).size == conflicting_pairs(rules).size
}

test "a table with no rows leaves out everyone" {
  expect report_lines(table_file.read(preamble)) == [
    "Gap 1: no row covers these applicants",
    "  Who:      any year; any age; any requests",
    "  Example:  year 1; age 17; asks for nothing",
    "  As a row: NAME | * | * | * | OUTCOME",
    "",
    "The table fails: 1 gap and 0 conflicts. Nobody was classified.",
  ]
}
