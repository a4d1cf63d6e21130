// Why rows with no way out in common take a request each.
part of unmatched

spec fn count_among(applicant: Applicant, requests: Set<Text>) -> Int {
  claim result <= applicant.requests.size

  applicant.requests.keys().count(name => requests.has(name))
}

proof fn counts_all(applicant: Applicant, requests: Set<Text>) {
  claim if applicant.requests.has_all(requests) {
    count_among(applicant, requests) >= requests.size
  }

  if applicant.requests.has_all(requests) {
    pigeonhole(
      requests.keys(),
      name => name,
      applicant.requests.keys().filter(name => requests.has(name)),
    )
  }
}

proof fn counts_more(applicant: Applicant, fewer: Set<Text>, more: Set<Text>) {
  require more.has_all(fewer)
  claim if any name in applicant.requests.keys() { more.has(name) and not fewer.has(name) } {
    count_among(applicant, more) > count_among(applicant, fewer)
  }
}
