// What can be wrong in a table or a file of applicants, and the messages that the two share.
import ./numbers { Numbers }

// Code that reads a cell or a row fails with a Mistake, and a caller that knows the line adds it.
pub data Mistake { message: Text }
pub data LineMistake { line: Int, message: Text }

pub fn Mistake.on_line(self, line: Int) -> LineMistake { LineMistake { line, message: @message } }

pub fn undeclared_number(attribute: Str, number: Int, declared: Numbers) -> Mistake {
  Mistake { message: "{attribute} {number} isn't declared (the table has {declared})" }
}

pub fn undeclared_name(kind: Str, name: Str, declared: Set<Text>) -> Mistake {
  known = if declared.is_empty() { "none" } else { declared.keys().join(", ") }
  Mistake {
    message: "the {kind} \"{name}\" isn't declared (the table has {known}){non_ascii_note(name)}",
  }
}

// Ends a message about a value that isn't recognized, but may look just like one that is. It's
// empty if the value is all ASCII.
pub fn non_ascii_note(value: Str) -> Text {
  var codes = Set<Int>()
  for char in value.chars {
    if Int(char) > 0x7f { codes.add(Int(char)) }
  }

  if codes.is_empty() { return "" }
  "; it has " + codes.keys().map(code => "U+{code.hex(4).upper_ascii()}").join(", ")
}
