// Stray characters, which a table is refused for, and which the listing of applicants replaces.
import ./meaning

// Line breaks, direction marks and control characters are stray, apart from tabs, which a table's
// names may have.
pub fn is_stray(char: Char) -> Bool {
  claim result == meaning.is_stray(char)

  char != '\t' and char.is_unsafe_to_print()
}

// Replaces each stray character with U+FFFD.
pub fn printable(text: Str) -> Text {
  claim result.chars.remaining() == without_strays(text.chars.remaining())
  claim not result.has('\n')

  var shown = ""
  for char in text.chars {
    invariant shown.chars.remaining() + without_strays(_rest.chars.remaining())
      == without_strays(text.chars.remaining())

    shown.push_char(if is_stray(char) { '\u{fffd}' } else { char })
  }

  shown
}

spec fn without_strays(chars: [Char]) -> [Char] {
  chars.map(char => if meaning.is_stray(char) { '\u{fffd}' } else { char })
}
