import ./decisions { expect_to_pass }
import ./mistakes { Mistake }
import ./small_world { preamble }
import ./table_file

fn hall_for_everyone() -> Checked {
  expect_to_pass(table_file.read(preamble + "a | * | * | * | hall"))
}

test "any name that a table accepts is printed as it's written" {
  entries = applicant_file.read("name,year,age,requests\nAnn,1,17,\n")
  var accepted = 0
  for code in 0..0x3001 {
    name = "a{Char(u32(code))}b"
    text = preamble.replace("flat", name) + "{name} | * | * | * | {name}"
    table = table_file.read(text) catch _ { continue }
    checked = expect_to_pass(table)
    expect of(checked, entries).lines[0] == "Ann (line 2): {name}, by row {name}\n"
    accepted += 1
  }

  expect accepted > 12_000
}

test "an applicant's name can't put a control character in the listing" {
  checked = hall_for_everyone()
  for code in 0..0x3001 {
    name = "a{Char(u32(code))}b"
    entry = Entry { line: 2, name, details: :unreadable(Mistake { message: name }) }
    shown = of(checked, [entry]).lines[0].trim_suffix("\n")
    expect shown.chars.all(char => char == '\t' or not char.is_unsafe_to_print())
  }
}

// Spellings of one name have the same `person`, and a blank name has 0. Some names differ, although
// they're shown alike.
table Spelling | cell: Str       | person: Int | shown: Str {
  plain        | "Ann Li"        | 1           | "Ann Li"
  padded       | " Ann Li\u{a0}" | 1           | "Ann Li"
  lower        | "ann li"        | 2           | "ann li"
  spaced       | "Ann  Li"       | 3           | "Ann  Li"
  broken       | "\"Ann\nLi\""   | 4           | "Ann\u{fffd}Li"
  marked       | "Ann\u{200e}Li" | 5           | "Ann\u{fffd}Li"
  someone      | "Someone"       | 6           | "Someone"
  blank        | " "             | 0           | "Someone"
}

table Form   | rest: Str {
  valid      | ",1,17,"
  undeclared | ",3,17,"
  short      | ",1"
}

test "each repeated name is pointed out once, with all its lines, and no other is" (
  rows: List<(Spelling, Form)>,
) {
  // The blank lines take the numbers past 999, where they mustn't gain a comma.
  var file = "name,year,age,requests" + "\n".repeat(997), numbers = List<Int>()
  for (name, form) in rows {
    numbers.push(file.count("\n") + 1)
    file.add("{name.cell}{form.rest}\n")
  }

  var expected = List<Text>()
  for at, (name, _) in rows {
    same = List
      .filled_by(rows.size, other => Int(other))
      .filter(other => rows[other].0.person == name.person)
    if name is not :blank and same.size > 1 and same[0] == at {
      lines = same.map(other => "{numbers[other]}").join(", ")
      expected.push("Repeated name: {name.shown} (lines {lines})\n")
    }
  }

  classified = rows.count(((name, form)) => name is not :blank and form is :valid)
  expected.push("Classified {classified} of {rows.size.with_noun("applicant")}.\n")
  checked = hall_for_everyone()
  expect of(checked, applicant_file.read(file)).lines[rows.size..] == expected
}
