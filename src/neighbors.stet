// Joins neighboring gaps, so that there are fewer to read. Two gaps are neighbors if they differ in
// just one attribute.
import ./cuts { Attribute }
import ./groups { Applicant, Group }
import ./numbers { Span }

pub spec fn times_held(groups: [Group], applicant: Applicant) -> Int {
  groups.count(group => group.has(applicant))
}

pub spec fn are_disjoint(groups: [Group]) -> Bool {
  every applicant: Applicant { times_held(groups, applicant) <= 1 }
}

// Returns the groups in order of year, then age, then each of `requests`.
pub fn join_all(take pieces: List<Group>, requests: [Text]) -> List<Group> {
  proved require are_disjoint(pieces)

  // Nobody is added, lost or repeated.
  claim every applicant: Applicant {
    times_held(result, applicant) == times_held(old pieces, applicant)
  }

  attributes: List<Attribute> = [:year, :age] + requests.map(name => Attribute.request(name))

  // A join along one attribute can make new neighbors along another.
  loop {
    size_before = pieces.size
    for attribute in reverse attributes {
      pieces.sort_by(piece => sort_key(piece, requests, ignoring: attribute))
      pieces = join_adjacent(pieces, attribute)
    }

    if pieces.size == size_before { break }
  }

  pieces.sort_by(piece => sort_key(piece, requests))
  pieces
}

// Groups that differ only in the ignored attribute get the same key, so a sort brings them
// together.
fn sort_key(
  group: Group,
  requests: [Text],
  ignoring: Attribute? = none,
) -> (List<Span>, List<Span>, List<(Bool, Bool)>) {
  years: List<Span> = if ignoring is some(:year) { [] } else { group.years.spans }
  ages: List<Span> = if ignoring is some(:age) { [] } else { group.ages.spans }
  var wishes = List<(Bool, Bool)>()
  for name in requests {
    if ignoring is some(:request(ignored)) and ignored == name { continue }
    wishes.push((group.allowed.has(name), group.required.has(name)))
  }

  (years, ages, wishes)
}

fn join_adjacent(take pieces: List<Group>, attribute: Attribute) -> List<Group> {
  proved require are_disjoint(pieces)
  claim every applicant: Applicant {
    times_held(result, applicant) == times_held(old pieces, applicant)
  }

  var groups = List<Group>()
  for at, piece in take pieces {
    invariant every applicant: Applicant {
      times_held(groups, applicant) == times_held((old pieces)[..at], applicant)
    }

    if groups.last() is some(previous) and joined(previous, piece, attribute) is some(both) {
      groups[groups.size - 1] = both
    } else {
      groups.push(piece)
    }
  }

  groups
}

// Returns none if the two differ in anything but the attribute.
fn joined(a: Group, b: Group, attribute: Attribute) -> Group? {
  claim if result is some(both) {
    every applicant: Applicant {
      both.has(applicant) == (a.has(applicant) or b.has(applicant))
    }
  }

  same_requests = a.required == b.required and a.allowed == b.allowed
  match attribute {
    :year if a.ages == b.ages and same_requests => Group { ..a, years: a.years.union(b.years) }
    :age if a.years == b.years and same_requests => Group { ..a, ages: a.ages.union(b.ages) }
    :request(name)
      if a.years == b.years
        and a.ages == b.ages
        and same_apart_from(name, a.required, b.required)
        and same_apart_from(name, a.allowed, b.allowed) => Group {
          ..a,
          required: a.required.intersection(b.required),
          allowed: a.allowed.union(b.allowed),
        }
    else => none
  }
}

fn same_apart_from(name: Text, a: Set<Text>, b: Set<Text>) -> Bool {
  a.all(other => other == name or b.has(other)) and b.all(other => other == name or a.has(other))
}
