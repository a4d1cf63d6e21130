test "requests are separated by semicolons or commas, and may be blank" {
  expect read(header + "Ann,1,18,\nBo, 2 ,19, lift; cat;\n\"Cy, Jr\",3,20,\"lift,lift\"") == [
    entry(2, "Ann", 1, 18, []),
    entry(3, "Bo", 2, 19, ["lift", "cat"]),
    entry(4, "Cy, Jr", 3, 20, ["lift"]),
  ]
}

test "a faulty row spoils only its own entry" {
  expect mistake_in("Ann,1,18") == "expected 4 cells, but found 3"
  expect mistake_in("Ann,1,18,lift,cat") == "expected 4 cells, but found 5"
  expect mistake_in(" ,1,18,") == "the name is blank"
  number = each("", "x", "-1", "18.5", "9223372036854775808")
  expect mistake_in("Ann,{number},18,") == "can't read the year \"{number}\" as a whole number"
  expect mistake_in("Ann,1,{number},") == "can't read the age \"{number}\" as a whole number"
}

test "a number is quoted with the spaces around it, so their codes are given too" {
  expect mistake_in("Ann,\u{a0}1\u{7f}\u{80},18,")
    == "can't read the year \"\u{a0}1\u{7f}\u{80}\" as a whole number; it has U+00A0, U+0080"
}
