// What the text of a table means, as README.md gives it. The readers are proved to agree with this,
// so it mustn't call them, or share their constants.
import unicode
import ./groups { Applicant, Group }
import ./numbers { Numbers }

// The cells of a row, or the items of a list.
pub spec fn pieces(text: Str, separator: Ascii) -> [Str] {
  text.parts(separator).map(piece => trimmed(piece))
}

// A proof's text has no limits, so this needs a value even for one that no program could hold.
pub spec fn trimmed(text: [u8]) -> Str {
  if text.size <= Size.max_items() and is_utf8(text) { unicode.trim(text) } else { "" }
}

pub spec fn number_in(text: Str) -> Int? { unicode.trim(text).parse_digits(10) }

pub spec fn is_blank(text: Str) -> Bool { unicode.trim(text).is_empty() }

// The item is a number, or a range that includes its ends and may leave one open.
pub spec fn item_has(item: Str, number: Int) -> Bool {
  match item.cut_text("..") {
    (only, none) => number_in(only) == number
    (from, some(to)) => (is_blank(from) or (number_in(from) is some(low) and low <= number))
      and (is_blank(to) or (number_in(to) is some(high) and number <= high))
  }
}

pub spec fn list_has(list: Str, number: Int) -> Bool {
  any item in pieces(list, ',') { item_has(item, number) }
}

pub spec fn number_meets(cell: Str, number: Int) -> Bool { cell == "*" or list_has(cell, number) }

pub spec fn is_number_or_range(item: Str) -> Bool {
  match item.cut_text("..") {
    (only, none) => number_in(only) is not none
    (from, some(to)) => match (number_in(from), number_in(to)) {
      (some(low), some(high)) => low <= high
      (some(_), none) => is_blank(to)
      (none, some(_)) => is_blank(from)
      (none, none) => false
    }
  }
}

// The numbers that are written at an item's two ends. A lone number is both.
pub spec fn ends_of(item: Str) -> (Int?, Int?) {
  (from, to) = item.cut_text("..")
  (number_in(from), number_in(to else from))
}

pub spec fn is_closed_list(list: Str) -> Bool {
  every item in pieces(list, ',') {
    is_number_or_range(item) and ends_of(item) is (some(_), some(_))
  }
}

pub spec fn is_declared_item(item: Str, declared: Numbers) -> Bool {
  is_number_or_range(item)
    and (if ends_of(item).0 is some(low) { declared.has(low) })
    and (if ends_of(item).1 is some(high) { declared.has(high) })
}

pub spec fn is_number_condition(cell: Str, declared: Numbers) -> Bool {
  cell == "*" or every item in pieces(cell, ',') { is_declared_item(item, declared) }
}

pub spec fn is_absence(item: Str) -> Bool { item.starts_with("no ") }

// The request that an item such as "quiet room" or "no quiet room" is about.
pub spec fn request_in(item: Str) -> Str { unicode.trim(item.strip_prefix("no ") else item) }

pub spec fn requests_meet(cell: Str, asked: Set<Text>) -> Bool {
  cell == "*" or every item in pieces(cell, ',') { asked.has(request_in(item)) != is_absence(item) }
}

pub spec fn is_requests_condition(cell: Str, declared: Set<Text>) -> Bool {
  cell == "*" or are_consistent_requests(pieces(cell, ','), declared)
}

// Each item names a declared request, and no request is both required and absent.
pub spec fn are_consistent_requests(items: [Str], declared: Set<Text>) -> Bool {
  every item in items {
    not request_in(item).is_empty() and declared.has(request_in(item)) and every other in items {
      if request_in(other) == request_in(item) { is_absence(other) == is_absence(item) }
    }
  }
}

pub spec fn is_name(text: Str) -> Bool {
  text != "" and text != "*" and not (text.has(',') or text.has(';') or text.has('|'))
}

pub spec fn are_distinct_names(items: [Str]) -> Bool {
  every at, item in items {
    is_name(item) and every before in 0..at { items[before] != item }
  }
}

pub spec fn lists_name(list: Str, name: Str) -> Bool { list != "" and pieces(list, ',').has(name) }

pub spec fn is_request_list(list: Str) -> Bool {
  list == ""
    or (are_distinct_names(pieces(list, ','))
      and every item in pieces(list, ',') { not is_absence(item) })
}

// Whether the applicant meets every condition that's written on a row's line.
pub spec fn row_has(line: Str, applicant: Applicant) -> Bool {
  pieces(line, '|') is [_, years, ages, requests, ..]
    and number_meets(years, applicant.year)
    and number_meets(ages, applicant.age)
    and requests_meet(requests, applicant.requests)
}

// A sixth cell that's left off is blank.
pub spec fn gives_way_cell(line: Str) -> Str {
  if pieces(line, '|') is [_, _, _, _, _, cell] { cell } else { "" }
}

pub spec fn is_fallback(line: Str) -> Bool { gives_way_cell(line) == "*" }

pub spec fn names_row(line: Str, name: Str) -> Bool {
  not is_fallback(line) and lists_name(gives_way_cell(line), name)
}

pub spec fn is_gives_way_cell(cell: Str) -> Bool {
  cell == "" or cell == "*" or every item in pieces(cell, ',') { is_name(item) }
}

pub spec fn is_stray(char: Char) -> Bool { char != '\t' and char.is_unsafe_to_print() }

pub spec fn has_stray_text(line: Str) -> Bool {
  line.contains("//") or any char in line.chars { is_stray(char) }
}

pub spec fn is_row(line: Str, everyone: Group, outcomes: Set<Text>, columns: Int) -> Bool {
  not line.starts_with("#")
    and not has_stray_text(line)
    and pieces(line, '|').size <= columns
    and pieces(line, '|') is [name, years, ages, requests, outcome, ..]
    and is_name(name)
    and years != ""
    and ages != ""
    and requests != ""
    and is_number_condition(years, everyone.years)
    and is_number_condition(ages, everyone.ages)
    and is_requests_condition(requests, everyone.allowed)
    and outcomes.has(outcome)
    and is_gives_way_cell(gives_way_cell(line))
}

// The characters at which Unicode has an editor start a new line.
pub spec fn is_line_break(char: Char) -> Bool {
  char is '\n' | '\u{b}' | '\u{c}' | '\r' | '\u{85}' | '\u{2028}' | '\u{2029}'
}

// A comment is one line as its writer sees it, so nothing below it can be lost.
pub spec fn is_comment(text: Str) -> Bool {
  text.starts_with("//") and every char in text.chars { not is_line_break(char) }
}

pub spec fn is_ignored(line: Str) -> Bool { is_blank(line) or is_comment(unicode.trim(line)) }

pub spec fn is_header(line: Str) -> Bool {
  pieces(line, '|').join(" | ") == "row | year | age | requests | outcome"
    or pieces(line, '|').join(" | ") == "row | year | age | requests | outcome | gives way to"
}

// What follows the colon, if the line declares this key.
pub spec fn declared_list(line: Str, key: Str) -> Str? {
  (before, after) = line.cut(':')
  if trimmed(before) == key and after is some(list) { trimmed(list) } else { none }
}

pub spec fn declares_numbers(line: Str, key: Str, numbers: Numbers) -> Bool {
  declared_list(line, key) is some(list)
    and every number: Int { numbers.has(number) == list_has(list, number) }
}

pub spec fn declares_names(line: Str, key: Str, names: Set<Text>) -> Bool {
  declared_list(line, key) is some(list)
    and every name: Text { names.has(name) == lists_name(list, name) }
}

// These check the definitions above from the writer's side.
pub proof fn written_numbers_mean_what_they_say(low: Int, high: Int, number: Int) {
  require 0 <= low <= high <= Int.max_value()
  claim item_has("{low}", number) == (number == low)
  claim item_has("{low}..{high}", number) == (low <= number <= high)
  claim item_has("{low}..", number) == (low <= number)
  claim item_has("..{high}", number) == (number <= high)
}

pub proof fn a_set_has_what_its_parts_have(left: Str, right: Str, number: Int) {
  require left.size + right.size < Size.max_items()
  claim list_has("{left},{right}", number) == (list_has(left, number) or list_has(right, number))

  parts_join(left, ',', right)
}

pub proof fn written_requests_mean_what_they_say(name: Str, asked: Set<Text>) {
  require is_name(name), unicode.trim(name) == name, not name.starts_with("no ")
  require name.size + 3 <= Size.max_items()
  claim requests_meet(name, asked) == asked.has(name)
  claim requests_meet("no {name}", asked) == not asked.has(name)

  parts_one(name, ',')
  parts_one("no {name}", ',')
  prove trimmed("no {name}") == "no {name}"
  prove pieces("no {name}", ',') == ["no {name}"]
  prove is_absence("no {name}") and request_in("no {name}") == name
}
