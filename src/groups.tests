import ./small_world { Conditions, all_applicants, everyone }

test "a group has just the applicants who meet its conditions" (conditions: Conditions) {
  group = conditions.group()
  for applicant in all_applicants() { expect group.has(applicant) == conditions.matches(applicant) }
}

test "two groups compare as their members do" (a: Conditions, b: Conditions) {
  (left, right) = (a.group(), b.group())
  common = all_applicants().filter(applicant => a.matches(applicant) and b.matches(applicant))
  expect left.may_overlap(right) == not common.is_empty()
  expect left.includes(right) == (common == all_applicants().filter(each => b.matches(each)))
  expect left.intersection(right).example() == common.first()
}

test "an undeclared year, age or request is outside the group of everyone" {
  valid = Applicant { year: 2, age: 18, requests: Set.of(["quiet room"]) }
  expect everyone().has(valid)
  expect not everyone().has(Applicant { ..valid, year: each(0, 3, 5) })
  expect not everyone().has(Applicant { ..valid, age: each(16, 21) })
  expect not everyone().has(Applicant { ..valid, requests: Set.of(["quiet room", "sea view"]) })
}
