// Finds one member of a group who matches none of some rows. Unlike the search for gaps, it stops
// at the first, since there can be far too many to list.
part proofs/unmatched

import ./cuts
import ./groups { Applicant, Group }

pub spec fn is_unmatched(applicant: Applicant, group: Group, rows: [read Group]) -> Bool {
  group.has(applicant) and not rows.any(row => row.has(applicant))
}

pub fn exists(group: Group, rows: [read Group]) -> Bool {
  claim result == any applicant: Applicant { is_unmatched(applicant, group, rows) }

  find(group, rows) is not none
}

// The one with the lowest year, then the lowest age, and then the fewest requests.
pub fn simplest(group: Group, rows: [read Group]) -> Applicant? {
  claim match result {
    some(best) => is_unmatched(best, group, rows) and every other: Applicant {
      if is_unmatched(other, group, rows) { best.is_as_simple_as(other) }
    }
    none => every applicant: Applicant { not is_unmatched(applicant, group, rows) }
  }

  lowest = try group.example()
  prove every other: Applicant {
    if group.has(other) { lowest.requests.size <= other.requests.size }
  } by {
    counts_all(other, lowest.requests)
  }

  if not rows.any(row => row.has(lowest)) { return lowest }

  var best = try find(group, rows), narrowed = copy group
  loop {
    invariant is_unmatched(best, group, rows)
    decreases best.year - Int.min_value()

    narrowed.years = group.years.below(best.year)
    best = find(narrowed, rows) else break
  }

  spec year = best.year
  prove every other: Applicant {
    if is_unmatched(other, group, rows) { year <= other.year }
  }

  narrowed.years = group.years.only(best.year)
  loop {
    invariant is_unmatched(best, group, rows) and best.year == year
    decreases best.age - Int.min_value()

    narrowed.ages = group.ages.below(best.age)
    best = find(narrowed, rows) else break
  }

  spec age = best.age
  prove every other: Applicant {
    if is_unmatched(other, group, rows) and other.year == year { age <= other.age }
  }

  narrowed.ages = group.ages.only(best.age)
  loop {
    invariant is_unmatched(best, group, rows) and best.year == year and best.age == age
    decreases best.requests.size

    best = find(narrowed, rows, max_requests: best.requests.size - 1) else return best
  }
}

spec fn is_within(applicant: Applicant, max_requests: Int?) -> Bool {
  if max_requests is some(limit) { applicant.requests.size <= limit }
}

fn find(group: Group, rows: [read Group], max_requests: Int? = none) -> Applicant? {
  claim match result {
    some(found) => is_unmatched(found, group, rows) and is_within(found, max_requests)
    none => every applicant: Applicant {
      not (is_unmatched(applicant, group, rows) and is_within(applicant, max_requests))
    }
  }

  decreases cuts.room_to_cut(group)

  lowest = try group.example()
  nearby = rows.filter(row => row.may_overlap(group))
  if nearby.any(row => row.includes(group)) { return none }
  if max_requests is some(limit) and requests_needed(group, nearby) > limit { return none }
  if not nearby.any(row => row.has(lowest)) { return lowest }

  // The count of requests needed is exact for rows that stand alone, so those are best cut last.
  entangled: List<read Group> = if max_requests is none {
    []
  } else {
    cuts.entangled(group, nearby)
  }

  halves = cuts.halve(group, if entangled.is_empty() { nearby } else { entangled })
  if find(halves.first, nearby, max_requests) is some(found) { return found }

  // With a limit, finding nobody doesn't show that the rows cover the first half.
  if halves.first_is_harder and max_requests is none { return none }
  find(halves.second, nearby, max_requests)
}

// Nobody who's unmatched has fewer requests than this. Rows with no way out in common take a
// request each, and without counting those, each such row would double the search for the fewest.
fn requests_needed(group: Group, rows: [read Group]) -> Int {
  claim result >= group.required.size
  claim every applicant: Applicant {
    if is_unmatched(applicant, group, rows) { applicant.requests.size >= result }
  }

  var counted = copy group.required, needed: Int = group.required.size
  choices = rows.filter_map(row => ways_out(group, row)).sorted_by(each => each.size)

  prove every applicant: Applicant {
    if group.has(applicant) {
      count_among(applicant, group.required) >= group.required.size
    }
  } by {
    counts_all(applicant, group.required)
  }

  for requests in choices {
    invariant every applicant: Applicant {
      if is_unmatched(applicant, group, rows) { count_among(applicant, counted) >= needed }
    }

    if not counted.has_any(requests) {
      spec before = counted
      counted.add_all(requests)
      prove every applicant: Applicant {
        if applicant.requests.has_any(requests) {
          count_among(applicant, counted) > count_among(applicant, before)
        }
      } by {
        counts_more(applicant, before, counted)
      }

      needed += 1
    }
  }

  needed
}

// The requests of which a member has to make one to avoid the row, or none if there may be another
// way.
fn ways_out(group: Group, row: Group) -> Set<Text>? {
  claim if result is some(requests) {
    every applicant: Applicant {
      if group.has(applicant) and not row.has(applicant) { applicant.requests.has_any(requests) }
    }
  }

  meets_the_rest = row.years.includes(group.years)
    and row.ages.includes(group.ages)
    and group.required.has_all(row.required)
  if meets_the_rest { group.allowed.difference(row.allowed) } else { none }
}
