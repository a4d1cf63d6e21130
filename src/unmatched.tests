import ./small_world { Conditions, Wish, aged, all_applicants, everyone, simplicity }

fn borrowed(groups: [Group]) -> List<read Group> {
  var rows = List<read Group>()
  for group in groups { rows.push(group) }
  rows
}

test "the simplest unmatched member is found, if there's one" (
  group: Conditions,
  rows: List<Conditions>,
) {
  members =
    all_applicants().filter(each => group.matches(each) and not rows.any(row => row.matches(each)))
  groups = rows.map(row => row.group())
  found = simplest(group.group(), borrowed(groups))
  expect found.map(each => simplicity(each)) == members.map(each => simplicity(each)).min()
  if found is some(applicant) { expect members.has(applicant) }
  expect exists(group.group(), borrowed(groups)) == not members.is_empty()
}

fn with_requests(count: Int) -> Group {
  Group { ..everyone(), allowed: Set.of(List.filled_by(count, at => "q{at}")) }
}

fn wishing(group: Group, wishes: [(Int, Wish)]) -> Group {
  var row = copy group
  for (at, wish) in wishes {
    if wish is :required { row.required.add("q{at}") } else { row.allowed.swap_remove("q{at}") }
  }

  row
}

// The small world has too few requests for the count of those that are needed to matter much.
type Request = Int where 0 <= it < 7

test "the fewest of seven requests are found" (drawn: List<[(Request, Wish); 3]>) {
  group = with_requests(7)
  rows = drawn.map(wishes => wishing(group, wishes.map(((at, wish)) => (Int(at), wish))))
  members = List
    .filled_by(128, bits => Applicant {
      year: 1,
      age: 17,
      requests: group.allowed.filter(name => ((bits >> (name[1] - '0')) & 1) == 1),
    })
    .filter(each => not rows.any(row => row.has(each)))
  found = simplest(group, borrowed(rows))
  expect found.map(each => each.requests.size) == members.map(each => each.requests.size).min()
  if found is some(applicant) { expect members.has(applicant) }
}

test "rows on separate pairs of requests don't slow the search" {
  (first, second) = (each(Wish.required, Wish.absent), each(Wish.required, Wish.absent))
  group = with_requests(60)
  rows = List.filled_by(30, pair => wishing(group, [(2 * pair, first), (2 * pair + 1, second)]))
  expect simplest(group, borrowed(rows))?.requests.size
    == if first is :absent and second is :absent { 30 } else { 0 }
}

test "rows on separate pairs don't slow it beside others that force three more requests" {
  group = with_requests(63)
  var rows =
    List.filled_by(30, pair => wishing(group, [(2 * pair, :absent), (2 * pair + 1, :absent)]))
  for mix in 0..7 {
    wishes = List.filled_by(
      3,
      bit => (60 + bit, if ((mix >> bit) & 1) == 1 { Wish.required } else { Wish.absent }),
    )
    rows.push(wishing(group, wishes))
  }

  expect simplest(group, borrowed(rows))?.requests.size == 33
}

test "one unmatched age is found in the widest range" {
  top = Int.max_value()
  missing = each(1, 1_000_000_007, top - 1)
  rows = [aged(0, missing - 1), aged(missing + 1, top)]
  expect simplest(aged(0, top), borrowed(rows))
    == Applicant { year: 1, age: missing, requests: Set() }
}
