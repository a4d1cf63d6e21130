// Cuts a group of applicants in two, as the search for gaps does. Any cut gives the right answer,
// so the choice only affects how fast the search is, and how its gaps are grouped.
import ./groups { Applicant, Group }
import ./numbers { Numbers, Span }

// Something that a row can set a condition on.
pub type Attribute = year | age | request(Text)

// A number is the last one on the lower side.
pub type Cut = after_year(Edge) | after_age(Edge) | on_request(Text)
pub type Edge = Int where it < Int.max_value()

pub fn sides(group: Group, cut: Cut) -> (Group, Group) {
  // Each member is on exactly one side, and nobody else is on either.
  claim every applicant: Applicant {
    group.has(applicant) == (result.0.has(applicant) or result.1.has(applicant))
      and not (result.0.has(applicant) and result.1.has(applicant))
  }

  var low = copy group, high = copy group
  match cut {
    :after_year(edge) => (low.years, high.years) = split_after(group.years, edge)
    :after_age(edge) => (low.ages, high.ages) = split_after(group.ages, edge)
    :on_request(name) => {
      low.allowed.retain(other => other != name)
      high.required.add(name)
    }
  }

  (low, high)
}

fn split_after(numbers: Numbers, edge: Edge) -> (Numbers, Numbers) {
  low = Span { first: Int.min_value(), last: edge }
  high = Span { first: edge + 1, last: Int.max_value() }
  (numbers.within(low), numbers.within(high))
}

// Each row has to cover part of the group, but not all of it. The rows that come closest to
// covering it vote on what to cut, since that settles one side soonest. Ties go by the attribute,
// so that the order of the rows makes no difference.
pub fn choose(group: Group, rows: [read Group]) -> Cut {
  unsettled = rows.map(row => unsettled_attributes(group, row))
  fewest = unsettled.map(attributes => attributes.size).min() else panic("there's a row")
  var votes = Map<Attribute, Int>()
  for attributes in unsettled {
    if attributes.size == fewest {
      for attribute in attributes { votes.increment(attribute) }
    }
  }

  ranked = votes.entry_list()
  winner = ranked.min_by(vote => (-vote.value, tie_break(group, vote.key)))
    else panic("a row that covers only part of a group has an unsettled condition")
  match winner.key {
    :year => :after_year(middle_edge(group.years, rows.flat_map(row => row.years.spans)))
    :age => :after_age(middle_edge(group.ages, rows.flat_map(row => row.ages.spans)))
    :request(name) => :on_request(name)
  }
}

// The attributes on which only some of the group's members meet the row's condition.
fn unsettled_attributes(group: Group, row: Group) -> List<Attribute> {
  var attributes = List<Attribute>()
  if not row.years.includes(group.years) { attributes.push(:year) }
  if not row.ages.includes(group.ages) { attributes.push(:age) }
  for name in group.allowed {
    if not group.required.has(name) and (row.required.has(name) or not row.allowed.has(name)) {
      attributes.push(:request(name))
    }
  }

  attributes
}

// Year comes first, then age, and then the requests as they were declared.
fn tie_break(group: Group, attribute: Attribute) -> Int {
  match attribute {
    :year => -2
    :age => -1
    :request(name) => group.allowed.position(name) else panic("an unsettled request is allowed")
  }
}

// Of the places inside `numbers` where a span starts or ends, returns the middle one.
fn middle_edge(numbers: Numbers, spans: [Span]) -> Edge {
  (some(lowest), some(highest)) =
    (numbers.lowest(), numbers.highest()) else panic("a group that a row overlaps isn't empty")
  var edges = List<Edge>()
  for span in spans {
    if lowest < span.first <= highest { edges.push(span.first - 1) }
    if lowest <= span.last < highest { edges.push(span.last) }
  }

  edges.sort()
  edges[edges.size / 2]
}
