// A world that's small enough to try every applicant in it. Its model of matching is written from
// the spec, and calls none of the code that it checks.
import ./groups { Applicant, Group }
import ./numbers { Numbers, Span }
import ./tables { Row, Table }

// The years have a hole, so that ranges have to step over it.
pub const years: List<Int> = [1, 2, 4]
pub const ages: List<Int> = [17, 18, 19, 20]
pub const requests: List<Text> = ["step-free access", "quiet room", "own bathroom"]

const request_mixes = 1 << requests.size
pub const applicant_count = years.size * ages.size * request_mixes

pub type Wish = either | required | absent

// Each array has an item for each of the values above.
pub data Conditions { skips_year: [Bool; 3], skips_age: [Bool; 4], wishes: [Wish; 3] }

// A condition that would skip every value skips none, which makes wide rows more common.
fn kept(values: [Int], skips: [Bool]) -> List<Int> {
  var chosen = List<Int>()
  for at, value in values {
    if not skips[at] or not skips.has(false) { chosen.push(value) }
  }

  chosen
}

pub fn Conditions.years(self) -> List<Int> { kept(years, @skips_year) }
pub fn Conditions.ages(self) -> List<Int> { kept(ages, @skips_age) }

pub fn Conditions.wished(self, wish: Wish) -> List<Text> {
  var names = List<Text>()
  for at, name in requests {
    if @wishes[at] == wish { names.push(name) }
  }

  names
}

pub fn Conditions.matches(self, applicant: Applicant) -> Bool {
  @years().has(applicant.year)
    and @ages().has(applicant.age)
    and @wished(:required).all(name => applicant.requests.has(name))
    and not @wished(:absent).any(name => applicant.requests.has(name))
}

pub fn all_applicants() -> List<Applicant> {
  var applicants = List<Applicant>()
  for year in years {
    for age in ages {
      for bits in 0..request_mixes {
        var asked = Set<Text>()
        for at, name in requests {
          if ((bits >> at) & 1) == 1 { asked.add(name) }
        }

        applicants.push(Applicant { year, age, requests: asked })
      }
    }
  }

  applicants
}

// An example is the applicant for whom this is lowest.
pub fn simplicity(applicant: Applicant) -> (Int, Int, Int) {
  (applicant.year, applicant.age, applicant.requests.size)
}

pub fn numbers_of(values: [Int]) -> Numbers {
  Numbers.of(values.map(value => Span { first: value, last: value }))
}

pub fn everyone() -> Group {
  Group {
    years: numbers_of(years),
    ages: numbers_of(ages),
    required: Set(),
    allowed: Set.of(requests),
  }
}

// Like `everyone`, but with these ages, which may lie outside the small world.
pub fn aged(first: Int, last: Int) -> Group {
  Group { ..everyone(), ages: Numbers.of([Span { first, last }]) }
}

pub fn Conditions.group(self) -> Group {
  Group {
    years: numbers_of(@years()),
    ages: numbers_of(@ages()),
    required: Set.of(@wished(:required)),
    allowed: Set.of(@wished(:required) + @wished(:either)),
  }
}

pub type Outcome = hall | flat
pub data Rule { conditions: Conditions, outcome: Outcome }

pub fn table_of(rules: [Rule]) -> Table {
  var rows = List<Row>()
  for at, rule in rules {
    conditions = rule.conditions.group()
    rows.push(Row { name: "r{at}", line: line_of(at), conditions, outcome: rule.outcome.name })
  }

  Table.of(everyone(), rows) catch _ { panic("these rows don't give way") }
}

// Each pair of positions whose rules give some applicant different outcomes.
pub fn conflicting_pairs(rules: [Rule]) -> List<(Int, Int)> {
  applicants = all_applicants()
  var pairs = List<(Int, Int)>()
  for second, b in rules {
    for first, a in rules[..second] {
      if a.outcome != b.outcome
          and applicants.any(each => a.conditions.matches(each) and b.conditions.matches(each)) {
        pairs.push((first, second))
      }
    }
  }

  pairs
}

// Random rules seldom make a table that passes. This drops those that conflict with an earlier one,
// and adds a rule for each applicant who's still left out.
pub fn made_sound(rules: [Rule]) -> List<Rule> {
  pairs = conflicting_pairs(rules)
  var sound = List<Rule>()
  for at, rule in rules {
    if not pairs.any(pair => pair.1 == at) { sound.push(rule) }
  }

  for applicant in all_applicants() {
    if not sound.any(rule => rule.conditions.matches(applicant)) {
      sound.push(Rule { conditions: only(applicant), outcome: :flat })
    }
  }

  sound
}

fn only(applicant: Applicant) -> Conditions {
  var conditions = Conditions { skips_year: [true; 3], skips_age: [true; 4], wishes: [:absent; 3] }
  for at, year in years { conditions.skips_year[at] = year != applicant.year }
  for at, age in ages { conditions.skips_age[at] = age != applicant.age }
  for at, name in requests {
    if applicant.requests.has(name) { conditions.wishes[at] = :required }
  }

  conditions
}

// The rows of `table_text` start on the line after these.
pub const preamble = """
  year: 1..2, 4
  age: 17..20
  requests: step-free access, quiet room, own bathroom
  outcomes: hall, flat
  row | year | age | requests | outcome

  """

const first_row_line = preamble.lines().size + 1

// These convert between a row's position among the rules and its line in `table_text`.
pub fn line_of(position: Int) -> Int { first_row_line + position }
pub fn position_of(row: Row) -> Int { row.line - first_row_line }

fn numbers_text(chosen: [Int], declared: [Int]) -> Text {
  if chosen == declared { return "*" }
  if chosen.size > 1 and chosen == declared.last_items(chosen.size) { return "{chosen[0]}.." }
  if chosen.size > 1 and chosen == declared.first_items(chosen.size) {
    return "{chosen[0]}..{chosen[chosen.size - 1]}"
  }

  chosen.map(value => "{value}").join(",")
}

pub fn table_text(rules: [Rule]) -> Text {
  var text: Text = preamble
  for at, rule in rules {
    conditions = rule.conditions
    wishes = conditions.wished(:absent).map(name => "no {name}") + conditions.wished(:required)
    cells: List<Text> = [
      "r{at}",
      numbers_text(conditions.years(), years),
      numbers_text(conditions.ages(), ages),
      if wishes.is_empty() { "*" } else { wishes.join(", ") },
      rule.outcome.name,
    ]
    text.add(cells.join(" | ") + "\n")
  }

  text
}
