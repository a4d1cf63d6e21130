// Chooses between commas and semicolons, by the file's header.
part of applicant_file

// Commas are tried first. One title is enough for semicolons, so that a header which lacks another
// is refused by that title's name.
fn choose_separator(text: Str) -> csv.Separator {
  claim result == separator_of(text)

  _ = find_columns(header_with(text, ','), ',') catch _ {
    if names_a_column(header_with(text, ';')) { return ';' }
  }

  ','
}

spec fn separator_of(text: Str) -> csv.Separator {
  body = csv.without_bom(text, true)
  if not is_good_header(header_of(body, ',')) and has_some_title(header_of(body, ';')) {
    ';'
  } else {
    ','
  }
}

// A header that's missing or badly quoted has no cells. `read_with` reports those faults.
fn header_with(text: Str, separator: csv.Separator) -> List<Text> {
  claim result == header_of(csv.without_bom(text, true), separator)

  var reader = csv.reader(text, separator)
  has_header = next_row(edit reader) catch _ { false }
  if has_header { reader.row } else { [] }
}
