import ./ranked_world { Drawn, disputes, ranked_table, without_loops }
import ./small_world { Conditions, Rule, all_applicants, conflicting_pairs, simplicity, table_of }

test "each conflicting pair is found once, with an applicant who matches both" (rules: List<Rule>) {
  found = find(table_of(rules))
  expect found.map(conflict => (Int(conflict.first), Int(conflict.second)))
    == conflicting_pairs(rules)
  for conflict in found {
    expect all_applicants().has(conflict.example)
    expect rules[conflict.first].conditions.matches(conflict.example)
    expect rules[conflict.second].conditions.matches(conflict.example)
  }
}

test "the same conditions twice conflict only if the outcomes differ" (conditions: Conditions) {
  (hall, flat) = (Rule { conditions, outcome: :hall }, Rule { conditions, outcome: :flat })
  expect find(table_of([hall, hall])).is_empty()
  expect find(table_of([hall, flat])).size == 1
}

test "rows conflict only where both apply, and the example is the simplest" (drawn: List<Drawn>) {
  rules = without_loops(drawn)
  (found, expected) = (find(ranked_table(rules)), disputes(rules))
  expect found.map(each => (Int(each.first), Int(each.second)))
    == expected.map(each => (each.first, each.second))
  for at, conflict in found {
    expect expected[at].applicants.has(conflict.example)
    expect simplicity(conflict.example)
      == expected[at].applicants.map(each => simplicity(each)).min()
  }
}
