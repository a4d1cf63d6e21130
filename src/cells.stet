// The syntax of one cell or declaration: lists of names, numbers and ranges, and requests.
import unicode
import ./groups { Group }
import ./meaning
import ./mistakes { Mistake, non_ascii_note, undeclared_name, undeclared_number }
import ./numbers { Numbers, Span }
import ./tables { GivesWayTo }

pub const any_value = "*"
const absent_prefix = "no "

pub fn split_trimmed(text: Str, separator: Ascii) -> List<Str> {
  claim result == meaning.pieces(text, separator)

  text.split(separator).map(part => unicode.trim(part))
}

// Reads a row's name, an outcome or a request. `kind` is for messages, as in "an outcome".
pub fn read_name(text: Str, kind: Str) -> Text {
  claim if meaning.is_name(text) { succeeds and result == text } else { fails }

  if text.is_empty() { fail Mistake { message: "{kind} is missing" } }
  if text == any_value or text.has(',') or text.has(';') or text.has('|') {
    fail Mistake { message: "\"{text}\" can't be {kind}: a name isn't *, and has none of , ; |" }
  }

  text
}

pub fn read_declared_names(text: Str, kind: Str) -> Set<Text> {
  claim succeeds == meaning.are_distinct_names(meaning.pieces(text, ','))
  claim if succeeds {
    every name: Text { result.has(name) == meaning.pieces(text, ',').has(name) }
  }

  var names = Set<Text>()
  items = split_trimmed(text, ',')
  for at, item in items {
    invariant every name: Text { names.has(name) == items[..at].has(name) }

    if not names.add(read_name(item, kind)) {
      fail Mistake { message: "\"{item}\" is declared twice" }
    }
  }

  names
}

pub fn read_declared_requests(text: Str) -> Set<Text> {
  claim succeeds == meaning.is_request_list(text)
  claim if succeeds {
    every name: Text { result.has(name) == meaning.lists_name(text, name) }
  }

  if text.is_empty() { return Set() }
  names = read_declared_names(text, "a request")
  for name in names {
    if name.starts_with(absent_prefix) {
      fail Mistake {
        message: "\"{name}\" can't be a request: in a row, \"no\" marks a request as absent",
      }
    }
  }

  names
}

// Returns none for anything but digits, and for a number that's too large to hold.
pub fn read_number(text: Str) -> Int? { Int.of(try text.parse_digits(10)) }

// Reads "3", "1..4", "21.." or "..17" as its two ends. An end that's left open is none.
fn read_ends(item: Str) -> (Int?, Int?) {
  claim succeeds == meaning.is_number_or_range(item)
  claim if succeeds {
    result == meaning.ends_of(item) and every number: Int {
      meaning.item_has(item, number) == ((result.0 else number) <= number <= (result.1 else number))
    }
  }

  (before, after) = item.cut_text("..")
  (first, last) = (unicode.trim(before), unicode.trim(after else before))
  ends = (read_number(first), read_number(last))
  if item.is_empty() { fail Mistake { message: "a number is missing" } }
  if (first.is_empty() and last.is_empty())
      or (ends.0 is none and not first.is_empty())
      or (ends.1 is none and not last.is_empty()) {
    message = "can't read \"{item}\" as a whole number, or a range such as 18..21"
    fail Mistake { message: message + non_ascii_note(item) }
  }

  if ends is (some(low), some(high)) and low > high {
    fail Mistake { message: "the range {item} is backward" }
  }

  ends
}

pub fn read_declared_numbers(text: Str) -> Numbers {
  claim succeeds == meaning.is_closed_list(text)
  claim if succeeds {
    every number: Int { result.has(number) == meaning.list_has(text, number) }
  }

  Numbers.of(split_trimmed(text, ',').map(item => {
    (some(first), some(last)) = read_ends(item)
      else fail Mistake { message: "a declared range needs both its ends, unlike {item}" }
    Span { first, last }
  }))
}

// Reads a condition on the year or the age, which `attribute` names for messages.
pub fn read_numbers(text: Str, attribute: Str, declared: Numbers) -> Numbers {
  claim succeeds == meaning.is_number_condition(text, declared)
  claim if succeeds {
    every number: Int {
      result.has(number) == (declared.has(number) and meaning.number_meets(text, number))
    }
  }

  if text == any_value { return declared }
  spans = split_trimmed(text, ',').map(item => read_span(item, attribute, declared))
  Numbers.of(spans).intersection(declared)
}

fn read_span(item: Str, attribute: Str, declared: Numbers) -> Span {
  claim succeeds == meaning.is_declared_item(item, declared)
  claim if succeeds {
    every number: Int { result.has(number) == meaning.item_has(item, number) }
  }

  (first, last) = read_ends(item)
  for end in [first, last] {
    if end is some(number) and not declared.has(number) {
      fail undeclared_number(attribute, number, declared)
    }
  }

  Span { first: first else Int.min_value(), last: last else Int.max_value() }
}

// Reads a condition on requests, and returns those that it requires and those that it allows.
pub fn read_requests(text: Str, declared: Set<Text>) -> (Set<Text>, Set<Text>) {
  claim succeeds == meaning.is_requests_condition(text, declared)
  claim if succeeds {
    every asked: Set<Text> {
      (asked.has_all(result.0) and result.1.has_all(asked))
        == (declared.has_all(asked) and meaning.requests_meet(text, asked))
    }
  }

  // So someone can meet the condition.
  claim if succeeds { result.1.has_all(result.0) }

  if text == any_value { return (Set(), declared) }
  var required = Set<Text>(), absent = Set<Text>()
  items = split_trimmed(text, ',')
  for at, item in items {
    invariant meaning.are_consistent_requests(items[..at], declared)
    invariant every request: Text {
      required.has(request) == any done in items[..at] {
        meaning.request_in(done) == request and not meaning.is_absence(done)
      }
    }

    invariant every request: Text {
      absent.has(request) == any done in items[..at] {
        meaning.request_in(done) == request and meaning.is_absence(done)
      }
    }

    name = unicode.trim(item.trim_prefix(absent_prefix))
    prove name == meaning.request_in(item)
    if name.is_empty() { fail Mistake { message: "a request is missing" } }
    if not declared.has(name) { fail undeclared_name("request", name, declared) }
    if item.starts_with(absent_prefix) { absent.add(name) } else { required.add(name) }
    if required.has(name) and absent.has(name) {
      fail Mistake { message: "\"{name}\" can't be both required and absent" }
    }
  }

  (required, declared.difference(absent))
}

pub fn read_gives_way_to(text: Str) -> GivesWayTo {
  claim succeeds == meaning.is_gives_way_cell(text)
  claim if succeeds {
    match result {
      :all_but_fallbacks => text == "*"
      :named(names) => text != "*"
        and every name: Text { names.has(name) == meaning.lists_name(text, name) }
    }
  }

  if text == any_value { return :all_but_fallbacks }
  if text.is_empty() { return :named(Set()) }
  :named(Set.of(split_trimmed(text, ',').map(item => read_name(item, "a row to give way to"))))
}

// Writes the year, age and requests cells of a row that would match just this group.
pub fn write_conditions(group: Group, everyone: Group) -> Text {
  years = write_numbers(group.years, everyone.years)
  ages = write_numbers(group.ages, everyone.ages)
  "{years} | {ages} | {write_requests(group, everyone.allowed)}"
}

fn write_numbers(numbers: Numbers, declared: Numbers) -> Text {
  if numbers == declared { any_value } else { "{numbers}" }
}

fn write_requests(group: Group, declared: Set<Text>) -> Text {
  var items = List<Text>()
  for name in declared {
    if group.required.has(name) { items.push(name) }
    if not group.allowed.has(name) { items.push("{absent_prefix}{name}") }
  }

  if items.is_empty() { any_value } else { items.join(", ") }
}
