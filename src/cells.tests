import ./small_world { Conditions, everyone, numbers_of }

// The declared years are 1, 2 and 4.
fn years(text: Str) -> Text {
  "{read_numbers(text, "year", everyone().years)}" catch e { e.message }
}

test "a condition is a number, a range, a set of those or any value" {
  expect years("2") == "2"
  expect years("1..2") == "1..2"
  expect years("2 .. 4") == "2, 4"
  expect years("2..") == "2, 4"
  expect years("..2") == "1..2"
  expect years("4, 1,1") == "1, 4"
  expect years("*") == "1..2, 4"
}

test "an open end reaches the end of the widest declaration" {
  declared = read_declared_numbers("0..9223372036854775807")
  expect "{read_numbers("21..", "age", declared)}" == "21..9223372036854775807"
  expect "{read_numbers("..17", "age", declared)}" == "0..17"
}

test "a condition names only declared numbers" {
  expect years(each("3", "1..3", "3..", "..3", "1, 3"))
    == "year 3 isn't declared (the table has 1..2, 4)"
}

test "a malformed number or range is refused" {
  text = each("..", "1-2", "-1", "+1", "1.5", "1...2", "1..2..4", "one", "9223372036854775808")
  expect years(text) == "can't read \"{text}\" as a whole number, or a range such as 18..21"
  expect years(each("", "1,", "1,,2")) == "a number is missing"
  expect years("4..1") == "the range 4..1 is backward"
}

test "a declaration lists numbers and closed ranges" {
  expect read_declared_numbers("6, 0..2") == numbers_of([0, 1, 2, 6])
  expect read_declared_numbers("0..9223372036854775807").highest() == Int.max_value()
  expect read_declared_numbers(each("16..", "..99", "*", "")) fails Mistake { .. }
}

test "a declared name is refused if it could be misread" {
  expect read_declared_requests("lift, north side").keys() == ["lift", "north side"]
  expect read_declared_requests("").is_empty()
  expect read_declared_requests(each("no pets", "a, a", "a,", "*", "a;b", "a|b")) fails Mistake {
    ..,
  }
}

fn request_mistake(text: Str) -> Text {
  _ = read_requests(text, Set.of(["lift", "noise"])) catch e { return e.message }
  ""
}

test "a request is required, absent or left open" {
  expect read_requests("noise, no  lift", Set.of(["lift", "noise", "cat"]))
    == (Set.of(["noise"]), Set.of(["noise", "cat"]))
  expect request_mistake(each("lift, no lift", "no lift, lift"))
    == "\"lift\" can't be both required and absent"
  expect request_mistake(each("Lift", "no Lift"))
    == "the request \"Lift\" isn't declared (the table has lift, noise)"
  expect request_mistake("lift,") == "a request is missing"
  expect read_requests("lift", Set()) fails Mistake {
    message: "the request \"lift\" isn't declared (the table has none)",
  }
}

test "conditions read back as they were written" (conditions: Conditions) {
  (group, declared) = (conditions.group(), everyone())
  written = write_conditions(group, declared)
  [year, age, requests] = split_trimmed(written, '|') else panic("there are three cells")
  expect read_numbers(year, "year", declared.years) == group.years
  expect read_numbers(age, "age", declared.ages) == group.ages
  expect read_requests(requests, declared.allowed) == (group.required, group.allowed)
}
