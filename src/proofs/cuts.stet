// Why there's always somewhere to cut, and why one side of a cut can settle the other.
part of cuts

// One side settles the other because each applicant there has a twin on the harder side, and the
// row that matches the twin matches them too. The two groups are the sides of a cut on the request.
spec fn are_twins(low: Group, high: Group, name: Text) -> Bool {
  identical(low.years, high.years)
    and identical(low.ages, high.ages)
    and not low.required.has(name)
    and high.allowed.has(name)
    and every other: Text {
      high.required.has(other) == (low.required.has(other) or other == name)
        and low.allowed.has(other) == (high.allowed.has(other) and other != name)
    }
}

// The same applicant, with their requests changed just enough to suit the group.
fn twin_in(group: Group, applicant: Applicant) -> Applicant {
  claim result.year == applicant.year and result.age == applicant.age
  claim every name: Text {
    result.requests.has(name)
      == (group.allowed.has(name) and (group.required.has(name) or applicant.requests.has(name)))
  }

  // With `retain` or `filter`, the prover can't tell that this returns.
  var requests = group.allowed
  for name in group.allowed {
    if not group.required.has(name) and not applicant.requests.has(name) {
      requests.swap_remove(name)
    }
  }

  Applicant { year: applicant.year, age: applicant.age, requests }
}

proof fn asking_keeps_cover(rows: [read Group], low: Group, high: Group, name: Text) {
  require are_twins(low, high, name), every row in rows { row.allowed.has(name) }
  claim if covers(rows, low) { covers(rows, high) }

  if covers(rows, low) {
    prove every applicant: Applicant {
      if high.has(applicant) { rows.any(row => row.has(applicant)) }
    } by {
      spec twin = twin_in(low, applicant)
      prove every row in rows {
        if row.has(twin) { row.has(applicant) }
      }
    }
  }
}

proof fn dropping_keeps_cover(rows: [read Group], low: Group, high: Group, name: Text) {
  require are_twins(low, high, name), every row in rows { not row.required.has(name) }
  claim if covers(rows, high) { covers(rows, low) }

  if covers(rows, high) {
    prove every applicant: Applicant {
      if low.has(applicant) { rows.any(row => row.has(applicant)) }
    } by {
      spec twin = twin_in(high, applicant)
      prove every row in rows {
        if row.has(twin) { row.has(applicant) }
      }
    }
  }
}

proof fn lies_between_its_ends(numbers: Numbers) {
  claim if numbers.spans.size > 0 {
    numbers.has(numbers.spans[0].first) and numbers.has(numbers.spans[numbers.spans.size - 1].last)
  }

  claim every number: Int {
    if numbers.has(number) {
      numbers.spans.size > 0
        and numbers.spans[0].first <= number <= numbers.spans[numbers.spans.size - 1].last
    }
  }
}
