// Tables in the small world whose rows give way. Its model of giving way is written from "Letting
// a row give way" in README.md, and calls none of the code that it checks.
import ./groups { Applicant }
import ./small_world { Conditions, Rule, all_applicants }
import ./tables { Row, Table }

// `named` has positions in the table, and is empty for a fallback.
pub data Ranked { rule: Rule, is_fallback: Bool, named: List<Int> }

// Each pick chooses a row to name, and `rank` says which of two rows may name the other.
pub data Drawn { rule: Rule, fallback_flags: [Bool; 2], rank: u8, picks: [u8?; 3] }

fn Drawn.is_fallback(self) -> Bool { @fallback_flags == [true, true] }

fn ranked(drawn: [Drawn], may_name: fn(Int, Int) -> Bool) -> List<Ranked> {
  var rules = List<Ranked>()
  for at, row in drawn {
    named = row.picks
      .filter_map(pick => pick.map(number => Int(number) % drawn.size))
      .filter(
        other => not row.is_fallback() and not drawn[other].is_fallback() and may_name(at, other)
      )
    rules.push(Ranked { rule: row.rule, is_fallback: row.is_fallback(), named })
  }

  rules
}

pub fn with_any_loops(drawn: [Drawn]) -> List<Ranked> { ranked(drawn, (at, other) => at != other) }

pub fn without_loops(drawn: [Drawn]) -> List<Ranked> {
  ranked(drawn, (at, other) => (drawn[other].rank, other) < (drawn[at].rank, at))
}

// The positions of the rules that the one at `at` gives way to, in table order.
pub fn stronger_than(rules: [Ranked], at: Int) -> List<Int> {
  var found = List<Int>(), waiting: List<Int> = [at]
  while waiting.pop() is some(next) {
    for other, rule in rules {
      is_direct = rules[next].named.has(other) or (rules[next].is_fallback and not rule.is_fallback)
      if is_direct and not found.has(other) {
        found.push(other)
        waiting.push(other)
      }
    }
  }

  found.sorted()
}

pub fn on_loops(rules: [Ranked]) -> List<Int> {
  List.filled_by(rules.size, at => Int(at)).filter(at => stronger_than(rules, at).has(at))
}

pub fn rows_of(rules: [Ranked]) -> List<Row> {
  var rows = copy small_world.table_of(rules.map(each => each.rule)).rows
  for at, rule in rules {
    rows[at].gives_way_to = if rule.is_fallback {
      :all_but_fallbacks
    } else {
      :named(Set.of(rule.named.map(other => "r{other}")))
    }
  }

  rows
}

pub fn ranked_table(rules: [Ranked]) -> Table {
  Table.of(small_world.everyone(), rows_of(rules)) catch _ { panic("these rules have no loop") }
}

// The positions of the rules that an applicant matches, split by whether they apply.
pub data Standing { applicant: Applicant, applying: List<Int>, set_aside: List<Int> }

pub fn standings(rules: [Ranked]) -> List<Standing> {
  stronger = List.filled_by(rules.size, at => stronger_than(rules, at))
  all_applicants().map(applicant => {
    matched = List
      .filled_by(rules.size, at => Int(at))
      .filter(at => rules[at].rule.conditions.matches(applicant))
    set_aside = matched.filter(at => stronger[at].any(other => matched.has(other)))
    Standing { applicant, applying: matched.filter(at => not set_aside.has(at)), set_aside }
  })
}

// Two rules with different outcomes, and the applicants to whom both apply.
pub data Dispute { first: Int, second: Int, applicants: List<Applicant> }

pub fn disputes(rules: [Ranked]) -> List<Dispute> {
  everyone = standings(rules)
  var found = List<Dispute>()
  for second, b in rules {
    for first, a in rules[..second] {
      applicants = everyone
        .filter(each => each.applying.has(first) and each.applying.has(second))
        .map(each => each.applicant)
      if a.rule.outcome != b.rule.outcome and not applicants.is_empty() {
        found.push(Dispute { first, second, applicants })
      }
    }
  }

  found
}

// Random rules seldom make a table that passes. This has the fallbacks agree, adds one for
// everyone, and settles each dispute by having one of its rules give way, by their ranks.
pub fn settled(drawn: [Drawn]) -> List<Ranked> {
  var rules = without_loops(drawn)
  anyone = Conditions { skips_year: [false; 3], skips_age: [false; 4], wishes: [:either; 3] }
  rules.push(Ranked {
    rule: Rule { conditions: anyone, outcome: :flat },
    is_fallback: true,
    named: [],
  })

  for edit each in rules {
    if each.is_fallback { each.rule.outcome = :flat }
  }

  for dispute in disputes(rules) {
    (a, b) = (dispute.first, dispute.second)
    if drawn[a].rank <= drawn[b].rank { rules[b].named.push(a) } else { rules[a].named.push(b) }
  }

  rules
}

pub fn long_preamble() -> Text {
  small_world.preamble.replace("| outcome", "| outcome | gives way to")
}

pub fn ranked_text(rules: [Ranked]) -> Text {
  short = small_world.table_text(rules.map(each => each.rule))
  var text = long_preamble()
  for at, line in short.lines().last_items(rules.size) {
    cell: Text = if rules[at].is_fallback {
      "*"
    } else {
      rules[at].named.map(other => "r{other}").join(", ")
    }

    // Every other blank cell is left off.
    text.add(if cell.is_empty() and at % 2 == 0 { "{line}\n" } else { "{line} | {cell}\n" })
  }

  text
}
