import ./small_world { Rule, all_applicants, conflicting_pairs, made_sound, table_of }

fn checked(rules: [Rule]) -> Checked {
  :passed(passed) = check(table_of(rules)) else panic("the table should have passed")
  passed
}

test "a table passes just when it has no gap and no conflict" (rules: List<Rule>) {
  is_complete = all_applicants().all(each => rules.any(rule => rule.conditions.matches(each)))
  expect (check(table_of(rules)) is :passed(_))
    == (is_complete and conflicting_pairs(rules).is_empty())
}

test "everyone gets the outcome of their rows, in either order" (draft: List<Rule>) {
  rules = made_sound(draft)
  (forward, backward) = (checked(rules), checked(rules.reversed()))
  for applicant in all_applicants() {
    decision = forward.classify(applicant) else panic("the applicant is valid")
    var names = List<Text>()
    for at, rule in rules {
      if rule.conditions.matches(applicant) {
        names.push("r{at}")
        expect decision.outcome == rule.outcome.name
      }
    }

    expect decision.rows.map(row => row.name) == names
    expect backward.classify(applicant)?.outcome == decision.outcome
  }
}

test "an invalid applicant gets no outcome" {
  expect checked(made_sound([])).classify(Applicant { year: 3, age: 18, requests: Set() }) is none
}
