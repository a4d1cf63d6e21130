import random
import ./small_world { Rule, aged, all_applicants, everyone, numbers_of, requests, table_of }
import ./table_file
import ./tables { Row }

test "the gaps hold just the applicants whom no row matches, once each" (rules: List<Rule>) {
  found = find(table_of(rules))
  for applicant in all_applicants() {
    is_covered = rules.any(rule => rule.conditions.matches(applicant))
    expect found.count(gap => gap.applicants.has(applicant)) == if is_covered { 0 } else { 1 }
  }

  for gap in found {
    expect all_applicants().has(gap.example)
    expect not rules.any(rule => rule.conditions.matches(gap.example))
  }
}

test "the order of the rows doesn't change the gaps" (a: List<Rule>, b: List<Rule>) {
  expect find(table_of(a + b)) == find(table_of(b + a.reversed()))
}

test "the gaps are in order of year and then age" (rules: List<Rule>) {
  found = find(table_of(rules))
  for at in 1..found.size {
    (earlier, later) = (found[at - 1], found[at])
    expect earlier.example.year <= later.example.year
    if earlier.applicants.years == later.applicants.years {
      expect earlier.example.age <= later.example.age
    }
  }
}

test "a table with no rows is one gap" {
  expect find(table_of([])).map(gap => gap.applicants) == [everyone()]
}

test "one missing age is found in the widest range" {
  top = Int.max_value()
  missing = each(1, 1_000_000_007, top - 1)
  rows = [aged(0, missing - 1), aged(missing + 1, top)].map(conditions => Row {
    name: "r",
    line: 1,
    conditions,
    outcome: "hall",
  })

  expect find(Table.of(aged(0, top), rows)).map(gap => gap.applicants) == [aged(missing, missing)]
}

fn differences(a: Group, b: Group) -> Int {
  [a.years != b.years, a.ages != b.ages].count(differs => differs) + requests.count(
    name => a.required.has(name) != b.required.has(name)
      or a.allowed.has(name) != b.allowed.has(name)
  )
}

test "no two gaps are neighbors" (rules: List<Rule>) {
  found = find(table_of(rules))
  for at, gap in found {
    for earlier in found[..at] { expect differences(earlier.applicants, gap.applicants) >= 2 }
  }
}

test "the ages on both sides of a row are one gap" {
  row = Row { name: "r", line: 1, conditions: aged(18, 19), outcome: "hall" }
  expect find(Table.of(everyone(), [row])).map(gap => gap.applicants)
    == [Group { ..everyone(), ages: numbers_of([17, 20]) }]
}

test "the search ends without a panic on any table at all" (valid: Group, rows: List<Row>) {
  // Giving way makes no difference to gaps, and a loop would keep the rows from making a table.
  table = Table.of(valid, rows.map(row => Row { ..row, gives_way_to: :named(Set()) }))
  for gap in find(table) { expect table.is_valid(gap.example) }
}

test "special cases beside rows that cover everyone don't slow the search" {
  mark = each("", "no ")
  var text = "year: 1..8\nage: 18\noutcomes: hall\n"
  text.add("requests: a, b, {List.filled_by(60, at => "q{at}").join(", ")}\n")
  text.add("row | year | age | requests | outcome\n")
  for at in 0..60 by 2 {
    text.add("special {at} | * | * | {mark}q{at}, {mark}q{at + 1} | hall\n")
  }

  for year in 1..=8 {
    for at, wishes in ["a, b", "a, no b", "no a, b", "no a, no b"] {
      text.add("general {year}.{at} | {year} | * | {wishes} | hall\n")
    }
  }

  expect find(table_file.read(text)).is_empty()
}

test "special cases don't slow it by mentioning their requests more often than the other rows do" {
  var conditions: List<Text> = ["a, b", "a, no b", "no a, b", "no a, no b"]
  for at in 0..100 by 5 {
    conditions.push("no q{at}, q{at + 1}")
    for other in at + 2..at + 5 { conditions.push("q{at}, q{other}") }
  }

  declared: List<Text> = ["a", "b"] + List.filled_by(100, at => "q{at}")
  expect find(table_on_requests(declared, conditions)).is_empty()
}

fn table_on_requests(declared: [Text], conditions: [Text]) -> Table {
  var text = "year: 1\nage: 18\nrequests: {declared.join(", ")}\noutcomes: hall\n"
  text.add("row | year | age | requests | outcome\n")
  for at, condition in conditions { text.add("r{at} | * | * | {condition} | hall\n") }
  table_file.read(text)
}

// Ways to share out those who have a need among rows. Each N stands for the need's number.
table Papers       | cases: Str {
  letter           | "letterN / no letterN"
  form_with_letter | "no letterN / letterN, formN / letterN, no formN"
  form_for_letter  | "letterN / no letterN, formN / no letterN, no formN"
  both             | "letterN, formN / letterN, no formN / no letterN, formN / no letterN, no formN"
}

test "rows that share out each need don't slow the search, in any declared order" (
  kinds: [(Papers, Bool); 5],
  seed: u64,
  has_last_row: Bool,
) {
  var declared = List<Text>(), conditions = List<Text>(), left_out = List<Text>()
  for n in 0..25 {
    (papers, is_absence) = kinds[n % 5]
    (need, opposite) = if is_absence {
      ("no need{n}", "need{n}")
    } else {
      ("need{n}", "no need{n}")
    }

    declared.append(["need{n}", "letter{n}", "form{n}"])
    cases = papers.cases.replace("N", "{n}")
    for case in cases.split('/') { conditions.push("{need}, {case}") }
    left_out.push(opposite)
  }

  var rng = random.new(seed)
  rng.shuffle(edit declared)
  whole = table_on_requests(declared, conditions + [left_out.join(", ")])
  kept = conditions.size + Int(has_last_row)
  expect find(Table.of(whole.everyone, whole.rows[..kept])).map(gap => gap.applicants)
    == whole.rows[kept..].map(row => row.conditions)
}
