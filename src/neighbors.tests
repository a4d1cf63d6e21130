import ./small_world { Conditions, all_applicants, numbers_of, requests }

test "a group that's cut into single applicants is joined up again" (conditions: Conditions) {
  members = all_applicants().filter(applicant => conditions.matches(applicant))
  pieces = members.map(member => Group {
    years: numbers_of([member.year]),
    ages: numbers_of([member.age]),
    required: member.requests,
    allowed: member.requests,
  })

  expect join_all(pieces, requests) == [conditions.group()]
}
