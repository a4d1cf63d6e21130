// Finds the names that more than one applicant has.
import ./applicant_file { Entry }

pub data Repeat { name: Text, lines: List<Int> }

pub spec fn lines_of(name: Text, entries: [Entry]) -> [Int] {
  entries.filter(entry => entry.name == name).map(entry => entry.line)
}

pub spec fn is_repeated(name: Text, entries: [Entry]) -> Bool {
  name != "" and lines_of(name, entries).size > 1
}

// Returns them in order of first appearance.
pub fn find(entries: [Entry]) -> List<Repeat> {
  // Each repeated name is found, once and with all its lines, and no other name is.
  claim every name: Text {
    is_repeated(name, entries) == any repeat in result { repeat.name == name }
  }

  claim every at, repeat in result {
    every before in 0..at { result[before].name != repeat.name }
  }

  claim every repeat in result { repeat.lines == lines_of(repeat.name, entries) }

  var by_name = Map<Text, List<Int>>()
  for at, entry in entries {
    invariant every name: Text { (by_name.get(name) else []) == lines_of(name, entries[..at]) }

    by_name.get_or_insert(entry.name, []).push(entry.line)
  }

  var repeats = List<Repeat>()
  for name, lines in by_name {
    if not name.is_empty() and lines.size > 1 { repeats.push(Repeat { name, lines }) }
  }

  repeats
}
