// Cuts a group of applicants in two, as the search for gaps does. Any cut through the group gives
// the right answer, so the choice only affects how fast the search is, and how its gaps are
// grouped.
part proofs/cuts

import ./groups { Applicant, Group }
import ./numbers { Numbers, Span }

// Something that a row can set a condition on.
pub type Attribute = year | age | request(Text)

// A number is the last one on the lower side.
type Cut = after_year(Edge) | after_age(Edge) | on_request(Text)
type Edge = Int where it < Int.max_value()

// If `first_is_harder`, then rows that cover the first half cover the second too.
pub data Halves { first: Group, second: Group, first_is_harder: Bool }

pub spec fn covers(rows: [read Group], group: Group) -> Bool {
  every applicant: Applicant {
    if group.has(applicant) { rows.any(row => row.has(applicant)) }
  }
}

// Each row covers part of the group, but not all of it.
pub spec fn all_cover_part(rows: [read Group], group: Group) -> Bool {
  rows.size > 0 and every row in rows { row.may_overlap(group) and not row.includes(group) }
}

// No search can cut a group more often than this on its way to one piece.
pub spec fn room_to_cut(group: Group) -> Int {
  claim result >= 0

  group.years.width() + group.ages.width() + open_request_count(group)
}

spec fn open_request_count(group: Group) -> Int {
  group.allowed.keys().count(name => not group.required.has(name))
}

pub fn halve(group: Group, rows: [read Group]) -> Halves {
  proved require all_cover_part(rows, group)
  claim never panics

  // So the search can't go on forever.
  claim room_to_cut(result.first) < room_to_cut(group)
  claim room_to_cut(result.second) < room_to_cut(group)

  // Each member is in exactly one half, and nobody else is in either.
  claim every applicant: Applicant {
    group.has(applicant) == (result.first.has(applicant) or result.second.has(applicant))
      and not (result.first.has(applicant) and result.second.has(applicant))
  }

  claim if result.first_is_harder and covers(rows, result.first) { covers(rows, result.second) }

  cut = choose(group, rows)
  (low, high) = sides(group, cut)
  if cut is :on_request(name) and group.allowed.has(name) and not group.required.has(name) {
    // If no row rules the request out, then making it can't lose an applicant their row.
    if rows.all(row => row.allowed.has(name)) {
      proof asking_keeps_cover(rows, low, high, name)
      return Halves { first: low, second: high, first_is_harder: true }
    }

    // Nor can dropping it, if no row requires it.
    if rows.all(row => not row.required.has(name)) {
      proof dropping_keeps_cover(rows, low, high, name)
      return Halves { first: high, second: low, first_is_harder: true }
    }
  }

  Halves { first: low, second: high, first_is_harder: false }
}

// The rows that have an unsettled condition on the same attribute as some other row.
pub fn entangled(group: Group, rows: [read Group]) -> List<read Group> {
  claim every row in result {
    any same in rows { identical(same, row) }
  }

  var seen = Set<Attribute>(), shared = Set<Attribute>()
  for row in rows {
    for attribute in unsettled_attributes(group, row) {
      if not seen.add(attribute) { shared.add(attribute) }
    }
  }

  rows.filter(row => unsettled_attributes(group, row).any(attribute => shared.has(attribute)))
}

fn sides(group: Group, cut: Cut) -> (Group, Group) {
  claim if divides(cut, group) {
    room_to_cut(result.0) < room_to_cut(group) and room_to_cut(result.1) < room_to_cut(group)
  }

  var low = copy group, high = copy group
  match cut {
    :after_year(edge) => (low.years, high.years) = split_after(group.years, edge)
    :after_age(edge) => (low.ages, high.ages) = split_after(group.ages, edge)
    :on_request(name) => {
      low.allowed.retain(other => other != name)
      high.required.add(name)
    }
  }

  (low, high)
}

fn split_after(numbers: Numbers, edge: Edge) -> (Numbers, Numbers) {
  claim if numbers.surrounds(edge) {
    result.0.width() < numbers.width() and result.1.width() < numbers.width()
  }

  low = Span { first: Int.min_value(), last: edge }
  high = Span { first: edge + 1, last: Int.max_value() }
  halves = (numbers.within(low), numbers.within(high))
  proof lies_between_its_ends(halves.0)
  proof lies_between_its_ends(halves.1)
  halves
}

// Whether the cut passes through the group, and not beside it.
spec fn divides(cut: Cut, group: Group) -> Bool {
  match cut {
    :after_year(edge) => group.years.surrounds(edge)
    :after_age(edge) => group.ages.surrounds(edge)
    :on_request(name) => group.allowed.has(name) and not group.required.has(name)
  }
}

// The choice has three steps, none of which depends on the order of the rows.
// 1. Vote. The rows with the fewest unsettled conditions come closest to covering the group, so a
//    cut on one of their attributes settles a side soonest. Each votes for all of its own. Ties go
//    to the year, then the age, and then the requests as they were declared.
// 2. Put a prerequisite first. If some rows require the favorite request and others rule it out,
//    but all those rows have the same unsettled condition on another request, then the favorite
//    only matters on one side of that one. The cut is on that prerequisite, or its other side would
//    be searched twice. Of several, it's the one that most rows mention, since it may be a
//    prerequisite of the rest, and then the first that was declared.
// 3. Place the cut. A request parts those who make it from those who don't. Years and ages are cut
//    at the middle one of the places where the rows' ranges start or end.
fn choose(group: Group, rows: [read Group]) -> Cut {
  proved require all_cover_part(rows, group)
  claim divides(result, group)

  prove every row in rows {
    if not row.years.includes(group.years) {
      any span in row.years.spans { ends_inside(span, group.years) }
    }
  }

  prove every row in rows {
    if not row.ages.includes(group.ages) {
      any span in row.ages.spans { ends_inside(span, group.ages) }
    }
  }

  favorite = most_voted(group, rows)
  attribute = prerequisite_of(favorite, group, rows) else favorite
  match attribute {
    :year => :after_year(middle_edge(group.years, rows.flat_map(row => row.years.spans)))
    :age => :after_age(middle_edge(group.ages, rows.flat_map(row => row.ages.spans)))
    :request(name) => :on_request(name)
  }
}

// Step 1 of `choose`.
fn most_voted(group: Group, rows: [read Group]) -> Attribute {
  proved require all_cover_part(rows, group)
  claim never panics
  claim is_candidate(result, group, rows)

  unsettled = rows.map(row => unsettled_attributes(group, row))
  fewest = unsettled.map(attributes => attributes.size).min() else panic("there's a row")
  var votes = Map<Attribute, Int>()
  prove every attributes in unsettled { attributes.size > 0 }
  prove every attributes in unsettled {
    every attribute in attributes { is_candidate(attribute, group, rows) }
  }

  for at, attributes in unsettled {
    invariant every attribute, count in votes { count > 0 and is_candidate(attribute, group, rows) }
    invariant votes.size > 0 or every done in unsettled[..at] { done.size != fewest }

    if attributes.size == fewest {
      spec before = votes.size
      for position, attribute in attributes {
        invariant every voted, count in votes { count > 0 and is_candidate(voted, group, rows) }
        invariant votes.size >= before and (position == 0 or votes.size > 0)

        votes.increment(attribute)
      }
    }
  }

  ranked = votes.entry_list()
  winner = ranked.min_by(vote => (-vote.value, tie_break(group, vote.key)))
    else panic("a row that covers only part of a group has an unsettled condition")
  winner.key
}

spec fn is_candidate(attribute: Attribute, group: Group, rows: [read Group]) -> Bool {
  any row in rows { is_unsettled(attribute, group, row) }
}

// Whether only some of the group's members meet the row's condition on the attribute.
spec fn is_unsettled(attribute: Attribute, group: Group, row: Group) -> Bool {
  match attribute {
    :year => not row.years.includes(group.years)
    :age => not row.ages.includes(group.ages)
    :request(name) => group.allowed.has(name)
      and not group.required.has(name)
      and (row.required.has(name) or not row.allowed.has(name))
  }
}

fn unsettled_attributes(group: Group, row: Group) -> List<Attribute> {
  claim never panics
  claim every attribute in result { is_unsettled(attribute, group, row) }
  claim if row.may_overlap(group) and not row.includes(group) { result.size > 0 }

  var attributes = List<Attribute>()
  if not row.years.includes(group.years) { attributes.push(:year) }
  if not row.ages.includes(group.ages) { attributes.push(:age) }
  spec before = attributes.size
  for name in group.allowed {
    invariant attributes.size >= before
    invariant attributes.size > 0 or every done in group.allowed {
      _rest.has(done) or not is_unsettled(:request(done), group, row)
    }

    if not group.required.has(name) and mentions(row, name) { attributes.push(:request(name)) }
  }

  attributes
}

// The lowest wins a tied vote.
fn tie_break(group: Group, attribute: Attribute) -> Int {
  match attribute {
    :year => -2
    :age => -1
    :request(name) => group.allowed.position(name) else panic("an unsettled request is allowed")
  }
}

// Step 2 of `choose`.
fn prerequisite_of(favorite: Attribute, group: Group, rows: [read Group]) -> Attribute? {
  claim if result is some(found) {
    found is :request(name) and divides(:on_request(name), group)
  }

  :request(name) = favorite else return none
  concerned = rows.filter(row => mentions(row, name))
  if all_agree_on(concerned, name) { return none }
  prerequisites = group.allowed.keys()
    .filter(other => not group.required.has(other) and all_agree_on(concerned, other))
  Attribute.request(try prerequisites.max_by(other => rows.count(row => mentions(row, other))))
}

inline fn mentions(row: Group, name: Text) -> Bool {
  row.required.has(name) or not row.allowed.has(name)
}

fn all_agree_on(rows: [read Group], name: Text) -> Bool {
  rows.all(row => row.required.has(name)) or rows.all(row => not row.allowed.has(name))
}

spec fn ends_inside(span: Span, numbers: Numbers) -> Bool {
  numbers.surrounds(span.first - 1) or numbers.surrounds(span.last)
}

// Step 3 of `choose`, for years and ages. Only the places inside `numbers` count.
fn middle_edge(numbers: Numbers, spans: [Span]) -> Edge {
  proved require any span in spans { ends_inside(span, numbers) }
  claim never panics
  claim numbers.surrounds(result)

  (some(lowest), some(highest)) =
    (numbers.lowest(), numbers.highest()) else panic("a group that a row overlaps isn't empty")
  var edges = List<Edge>()
  for span in spans {
    if lowest < span.first <= highest { edges.push(span.first - 1) }
    if lowest <= span.last < highest { edges.push(span.last) }
  }

  edges.sort()
  edges[edges.size / 2]
}
