// Cuts a group of applicants in two, as the search for gaps does. Any cut gives the right answer,
// so the choice only affects how fast the search is, and how its gaps are grouped.
part proofs/cuts

import ./groups { Applicant, Group }
import ./numbers { Numbers, Span }

// Something that a row can set a condition on.
pub type Attribute = year | age | request(Text)

// A number is the last one on the lower side.
type Cut = after_year(Edge) | after_age(Edge) | on_request(Text)
type Edge = Int where it < Int.max_value()

// If `first_is_harder`, then rows that cover the first half cover the second too.
pub data Halves { first: Group, second: Group, first_is_harder: Bool }

pub spec fn covers(rows: [read Group], group: Group) -> Bool {
  every applicant: Applicant {
    if group.has(applicant) { rows.any(row => row.has(applicant)) }
  }
}

// Each row has to cover part of the group, but not all of it.
pub fn halve(group: Group, rows: [read Group]) -> Halves {
  // Each member is in exactly one half, and nobody else is in either.
  claim every applicant: Applicant {
    group.has(applicant) == (result.first.has(applicant) or result.second.has(applicant))
      and not (result.first.has(applicant) and result.second.has(applicant))
  }

  claim if result.first_is_harder and covers(rows, result.first) { covers(rows, result.second) }

  cut = choose(group, rows)
  (low, high) = sides(group, cut)
  if cut is :on_request(name) and group.allowed.has(name) and not group.required.has(name) {
    // If no row rules the request out, then making it can't lose an applicant their row.
    if rows.all(row => row.allowed.has(name)) {
      proof asking_keeps_cover(rows, low, high, name)
      return Halves { first: low, second: high, first_is_harder: true }
    }

    // Nor can dropping it, if no row requires it.
    if rows.all(row => not row.required.has(name)) {
      proof dropping_keeps_cover(rows, low, high, name)
      return Halves { first: high, second: low, first_is_harder: true }
    }
  }

  Halves { first: low, second: high, first_is_harder: false }
}

fn sides(group: Group, cut: Cut) -> (Group, Group) {
  var low = copy group, high = copy group
  match cut {
    :after_year(edge) => (low.years, high.years) = split_after(group.years, edge)
    :after_age(edge) => (low.ages, high.ages) = split_after(group.ages, edge)
    :on_request(name) => {
      low.allowed.retain(other => other != name)
      high.required.add(name)
    }
  }

  (low, high)
}

fn split_after(numbers: Numbers, edge: Edge) -> (Numbers, Numbers) {
  low = Span { first: Int.min_value(), last: edge }
  high = Span { first: edge + 1, last: Int.max_value() }
  (numbers.within(low), numbers.within(high))
}

// The rows that come closest to covering the group vote on what to cut, since that settles one side
// soonest. Ties go by the attribute, so that the order of the rows makes no difference.
fn choose(group: Group, rows: [read Group]) -> Cut {
  unsettled = rows.map(row => unsettled_attributes(group, row))
  fewest = unsettled.map(attributes => attributes.size).min() else panic("there's a row")
  var votes = Map<Attribute, Int>()
  for attributes in unsettled {
    if attributes.size == fewest {
      for attribute in attributes { votes.increment(attribute) }
    }
  }

  ranked = votes.entry_list()
  winner = ranked.min_by(vote => (-vote.value, tie_break(group, vote.key)))
    else panic("a row that covers only part of a group has an unsettled condition")
  match winner.key {
    :year => :after_year(middle_edge(group.years, rows.flat_map(row => row.years.spans)))
    :age => :after_age(middle_edge(group.ages, rows.flat_map(row => row.ages.spans)))
    :request(name) => :on_request(name)
  }
}

// The attributes on which only some of the group's members meet the row's condition.
fn unsettled_attributes(group: Group, row: Group) -> List<Attribute> {
  var attributes = List<Attribute>()
  if not row.years.includes(group.years) { attributes.push(:year) }
  if not row.ages.includes(group.ages) { attributes.push(:age) }
  for name in group.allowed {
    if not group.required.has(name) and (row.required.has(name) or not row.allowed.has(name)) {
      attributes.push(:request(name))
    }
  }

  attributes
}

// Year comes first, then age, and then the requests as they were declared.
fn tie_break(group: Group, attribute: Attribute) -> Int {
  match attribute {
    :year => -2
    :age => -1
    :request(name) => group.allowed.position(name) else panic("an unsettled request is allowed")
  }
}

// Of the places inside `numbers` where a span starts or ends, returns the middle one.
fn middle_edge(numbers: Numbers, spans: [Span]) -> Edge {
  (some(lowest), some(highest)) =
    (numbers.lowest(), numbers.highest()) else panic("a group that a row overlaps isn't empty")
  var edges = List<Edge>()
  for span in spans {
    if lowest < span.first <= highest { edges.push(span.first - 1) }
    if lowest <= span.last < highest { edges.push(span.last) }
  }

  edges.sort()
  edges[edges.size / 2]
}
