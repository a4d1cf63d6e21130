// These read the report as an officer would, and judge what it says by the model.
import unicode
import ./decisions { expect_to_pass }
import ./ranked_world {
  Drawn, disputes, ranked_table, settled, standings, stronger_than, without_loops,
}
import ./small_world {
  Conditions, Rule, Wish, all_applicants, conflicting_pairs, line_of, preamble, table_of,
  table_text,
}
import ./table_file

fn report_lines(table: Table) -> List<Text> {
  :failed(findings) = decisions.check(table) else return []
  failed(table, findings).lines().map(line => copy line)
}

fn example_in(line: Str) -> Applicant {
  all_applicants().first_where(applicant => {
    asked = if applicant.requests.is_empty() {
      "nothing"
    } else {
      applicant.requests.keys().join(", ")
    }

    line == "  Example:  year {applicant.year}; age {applicant.age}; asks for {asked}"
  }) else panic("an example is a valid applicant")
}

test "each printed example really has its problem" (rules: List<Rule>) {
  lines = report_lines(table_of(rules))
  pairs = conflicting_pairs(rules)
  var seen = 0
  for at, line in lines {
    if line.starts_with("Gap ") {
      example = example_in(lines[at + 2])
      expect not rules.any(rule => rule.conditions.matches(example))
    } else if line.starts_with("Conflict ") {
      (a, b) = pairs[seen]
      seen += 1
      expect line
        == "Conflict {seen}: row r{a} (line {line_of(a)}) gives {rules[a].outcome.name}, "
          + "but row r{b} (line {line_of(b)}) gives {rules[b].outcome.name}"
      example = example_in(lines[at + 2])
      expect rules[a].conditions.matches(example) and rules[b].conditions.matches(example)
    }
  }

  expect seen == pairs.size
}

// Reads a list of requests. A name in quotes is taken whole, with any quote inside it doubled.
// Otherwise "or" and "nothing" mean what they do in English.
fn names_in(list: Str, separator: Str) -> List<Text> {
  var names = List<Text>(), rest = list
  loop {
    if rest.strip_prefix("\"") is some(quoted) {
      var name = ""
      rest = quoted
      loop {
        (part, some(after)) = rest.cut('"') else panic("a quote is closed")
        name.add(part)
        rest = after
        rest = rest.strip_prefix("\"") else break
        name.push('"')
      }

      names.push(name)
    } else {
      name = rest.cut_text(separator).0
      expect name != "nothing" and not unicode.words(name).list().has("or")
      names.push(name)
      rest = rest[name.size..]
    }

    if rest.is_empty() { return names }
    rest = rest.strip_prefix(separator) else panic("a separator follows a name")
  }
}

// Whether a part of a Who line, such as "age 17..18, 20", is true of the applicant.
fn part_is_true_of(part: Str, applicant: Applicant) -> Bool {
  if part is "any year" | "any age" | "any requests" { return true }
  if part.strip_prefix("year ") is some(ranges) { return ranges_have(ranges, applicant.year) }
  if part.strip_prefix("age ") is some(ranges) { return ranges_have(ranges, applicant.age) }
  if part.strip_prefix("asks for ") is some(names) {
    return names_in(names, ", ").all(name => applicant.requests.has(name))
  }

  names = part.strip_prefix("doesn't ask for ") else panic("a Who line has no other parts")
  not names_in(names, " or ").any(name => applicant.requests.has(name))
}

fn ranges_have(ranges: Str, number: Int) -> Bool {
  ranges.split_text(", ").any(range => {
    (first, last) = range.cut_text("..")
    (some(low), some(high)) =
      (first.to_int(), (last else first).to_int()) else panic("a range has two numbers")
    low <= number <= high
  })
}

// The applicants whom a Who line describes, simplest first.
fn described_by(line: Str) -> List<Applicant> {
  who = line.strip_prefix("  Who:      ") else panic("this is a Who line")
  parts = who.split_text("; ")
  all_applicants().filter(applicant => parts.all(part => part_is_true_of(part, applicant)))
}

test "a Who line describes just its group" (conditions: Conditions) {
  expect described_by("  Who:      {describe_group(conditions.group(), small_world.everyone())}")
    == all_applicants().filter(applicant => conditions.matches(applicant))
}

test "the gaps' Who lines describe each applicant who's left out, once" (rules: List<Rule>) {
  lines = report_lines(table_of(rules))
  var described = List<Applicant>(), found = 0
  for at, line in lines {
    if line.starts_with("Gap ") {
      (members, example) = (described_by(lines[at + 1]), example_in(lines[at + 2]))
      found += 1
      expect line == "Gap {found}: no row covers these applicants"
      expect example == members[0]
      described.append(members)
    }
  }

  for applicant in all_applicants() {
    is_covered = rules.any(rule => rule.conditions.matches(applicant))
    expect described.count(each => each == applicant) == if is_covered { 0 } else { 1 }
  }

  if lines.last() is some(summary) {
    gap_count = found.with_noun("gap")
    conflict_count = conflicting_pairs(rules).size.with_noun("conflict")
    expect summary == "The table fails: {gap_count} and {conflict_count}. Nobody was classified."
  }
}

test "a conflict's Who line describes the applicants who match both rows" (rules: List<Rule>) {
  lines = report_lines(table_of(rules))
  for at, (a, b) in conflicting_pairs(rules) {
    title = lines.find_where(line => line.starts_with("Conflict {at + 1}: "))
      else panic("each conflict is reported")
    both = all_applicants()
      .filter(each => rules[a].conditions.matches(each) and rules[b].conditions.matches(each))
    expect described_by(lines[title + 1]) == both
    expect example_in(lines[title + 2]) == both[0]
  }
}

test "a conflict's Who line leaves out those whom a stronger row takes" (drawn: List<Drawn>) {
  rules = without_loops(drawn)
  lines = report_lines(ranked_table(rules))
  for at, dispute in disputes(rules) {
    (a, b) = (dispute.first, dispute.second)
    title = lines.find_where(line => line.starts_with("Conflict {at + 1}: row r{a} "))
      else panic("each conflict is reported")
    (who, ending) = lines[title + 1].cut_text("; not matching ")
    both =
      all_applicants().filter(each => [a, b].all(row => rules[row].rule.conditions.matches(each)))
    expect described_by(who) == both

    taking = Set.of(stronger_than(rules, a) + stronger_than(rules, b))
      .keys()
      .sorted()
      .filter(row => both.any(each => rules[row].rule.conditions.matches(each)))
    names = taking.map(row => "r{row}").join(", ")
    expect (ending else "") == match taking.size {
      0 => ""
      1 => "row {names}"
      else => "rows {names}"
    }

    expect both.filter(each => not taking.any(row => rules[row].rule.conditions.matches(each)))
      == dispute.applicants
    expect dispute.applicants.has(example_in(lines[title + 2]))
  }
}

test "a Who line can have both required and absent requests" {
  wishes: [Wish; 3] = [:absent, :required, :absent]
  conditions = Conditions { skips_year: [false, true, false], skips_age: [false; 4], wishes }
  expect describe_group(conditions.group(), small_world.everyone())
    == "year 1, 4; any age; asks for quiet room; doesn't ask for step-free access or own bathroom"
}

test "pasting in the suggested rows fills every gap, and adds no conflict" (rules: List<Rule>) {
  var text = table_text(rules)
  for at, line in report_lines(table_of(rules)) {
    if line.strip_prefix("  As a row: ") is some(row) {
      text.add(row.replace("NAME", "new{at}").replace("OUTCOME", "flat") + "\n")
    }
  }

  mended = table_file.read(text)
  expect gaps.find(mended).is_empty()
  expect conflicts.find(mended).size == conflicting_pairs(rules).size
}

test "each row that applies to nobody is listed when the table passes" (drawn: List<Drawn>) {
  rules = settled(drawn)
  everyone = standings(rules)
  var expected = "The table passes: {rules.size.with_noun("row")}, no gaps and no conflicts.\n"
  for at in 0..rules.size {
    if not everyone.any(each => each.applying.has(at)) {
      expected.add("Row r{at} (line {line_of(at)}) never applies: it always gives way.\n")
    }
  }

  expect passed(expect_to_pass(ranked_table(rules))) == expected
}

test "a table with no rows leaves out everyone" {
  expect report_lines(table_file.read(preamble)) == [
    "Gap 1: no row covers these applicants",
    "  Who:      any year; any age; any requests",
    "  Example:  year 1; age 17; asks for nothing",
    "  As a row: NAME | * | * | * | OUTCOME",
    "",
    "The table fails: 1 gap and 0 conflicts. Nobody was classified.",
  ]
}

test "a request that's called nothing isn't mistaken for no requests" {
  declarations = preamble.replace("own bathroom", "nothing")
  expect report_lines(table_file.read(declarations + "a | * | * | no nothing | hall"))[1..4] == [
    "  Who:      any year; any age; asks for \"nothing\"",
    "  Example:  year 1; age 17; asks for \"nothing\"",
    "  As a row: NAME | * | * | nothing | OUTCOME",
  ]
}

test "a request with or in its name isn't mistaken for two requests" {
  declarations = preamble.replace("step-free access, quiet room", "lift, ramp, lift or ramp")
  expect report_lines(table_file.read(declarations + "a | * | * | lift or ramp | hall"))[1]
    == "  Who:      any year; any age; doesn't ask for \"lift or ramp\""
}

// Names made of these look like the report's own wording.
table Scrap   | text: Str {
  plain_word  | "lift"
  or_word     | "or"
  spaced_or   | " or "
  no_requests | "nothing"
  quote       | "\""
  space       | " "
  hard_space  | "\u{a0}"
}

test "requests read back from the report, whatever they're called" (drawn: List<List<Scrap>>) {
  var names = List<Text>()
  for scraps in drawn {
    name: Text = unicode.trim(scraps.map(scrap => scrap.text).join(""))
    if not name.is_empty() { names.push_unique(name) }
  }

  if names.is_empty() { return }
  everyone = Group { ..small_world.everyone(), allowed: Set.of(names) }
  asking = describe_group(Group { ..everyone, required: everyone.allowed }, everyone)
  expect names_in(asking.trim_prefix("any year; any age; asks for "), ", ") == names
  not_asking = describe_group(Group { ..everyone, allowed: Set() }, everyone)
  expect names_in(not_asking.trim_prefix("any year; any age; doesn't ask for "), " or ") == names
  example = describe_applicant(Applicant { year: 1, age: 17, requests: everyone.allowed }, everyone)
  expect names_in(example.trim_prefix("year 1; age 17; asks for "), ", ") == names
}
