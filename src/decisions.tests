import random
import ./ranked_world { Drawn, ranked_table, rows_of, settled, standings, without_loops }
import ./small_world { Rule, all_applicants, conflicting_pairs, made_sound, position_of, table_of }

// For any test that needs a table which has passed.
pub fn expect_to_pass(table: Table) -> Checked {
  :passed(checked) = check(table) else panic("the table should have passed")
  checked
}

test "a table passes just when it has no gap and no conflict" (rules: List<Rule>) {
  is_complete = all_applicants().all(each => rules.any(rule => rule.conditions.matches(each)))
  expect (check(table_of(rules)) is :passed(_))
    == (is_complete and conflicting_pairs(rules).is_empty())
}

test "everyone gets the outcome of their rows, in either order" (draft: List<Rule>) {
  rules = made_sound(draft)
  forward = expect_to_pass(table_of(rules))
  backward = expect_to_pass(table_of(rules.reversed()))
  for applicant in all_applicants() {
    decision = forward.classify(applicant) else panic("the applicant is valid")
    var names = List<Text>()
    for at, rule in rules {
      if rule.conditions.matches(applicant) {
        names.push("r{at}")
        expect decision.outcome == rule.outcome.name
      }
    }

    expect decision.rows.map(row => row.name) == names
    expect backward.classify(applicant)?.outcome == decision.outcome
  }
}

test "an invalid applicant gets no outcome" {
  checked = expect_to_pass(table_of(made_sound([])))
  expect checked.classify(Applicant { year: 3, age: 18, requests: Set() }) is none
}

test "a table passes just when everyone has rows that apply, and they agree" (drawn: List<Drawn>) {
  rules = without_loops(drawn)
  is_decisive = standings(rules)
    .all(each => Set.of(each.applying.map(at => rules[at].rule.outcome.name)).size == 1)
  expect (check(ranked_table(rules)) is :passed(_)) == is_decisive
}

test "the rows that apply decide, and the rest are set aside, in any order" (
  drawn: List<Drawn>,
  seed: u64,
) {
  rules = settled(drawn)
  var rows = rows_of(rules), rng = random.new(seed)
  rng.shuffle(edit rows)
  checked = expect_to_pass(Table.of(small_world.everyone(), rows))
  in_table_order = rows.map(row => position_of(row))
  for standing in standings(rules) {
    decision = checked.classify(standing.applicant) else panic("the applicant is valid")
    expect standing.applying.all(at => rules[at].rule.outcome.name == decision.outcome)
    expect decision.rows.map(row => position_of(row))
      == in_table_order.filter(at => standing.applying.has(at))
    expect decision.set_aside.map(row => position_of(row))
      == in_table_order.filter(at => standing.set_aside.has(at))
  }
}
