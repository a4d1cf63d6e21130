// Finds the columns that are used, by their titles in the header.
part of applicant_file

// Each case is spelled as its column's title is.
type Title = name | year | age | requests

// The position of each column that's used, how many columns there are, and what's between them.
data Columns { name: Int, year: Int, age: Int, requests: Int, count: Int, separator: csv.Separator }

fn find_columns(header: [Text], separator: csv.Separator) -> Columns {
  claim succeeds == is_good_header(header)
  claim if succeeds { are_columns_of(result, header, separator) }

  titles = titles_in(header)
  Columns {
    name: find_column(titles, :name),
    year: find_column(titles, :year),
    age: find_column(titles, :age),
    requests: find_column(titles, :requests),
    count: titles.size,
    separator,
  }
}

fn find_column(titles: [Text], wanted: Title) -> Int {
  claim every at, title in titles {
    (succeeds and result == at)
      == (title == wanted.name
        and every other in 0..titles.size { other == at or titles[other] != wanted.name })
  }

  claim if succeeds { 0 <= result < titles.size }

  if titles.count(title => title == wanted.name) > 1 {
    fail Mistake { message: "the header has more than one \"{wanted.name}\" column" }
  }

  titles.find_where(title => title == wanted.name)
    else fail Mistake { message: "the header has no \"{wanted.name}\" column" }
}

// Whether the header has the title of any column that's used.
fn names_a_column(header: [Text]) -> Bool {
  claim result == has_some_title(header)

  titles_in(header).any(title => Title.from_name(title) is not none)
}

fn titles_in(header: [Text]) -> List<Text> {
  claim result.size == header.size
  claim every at, cell in header { result[at] == meaning.trimmed(cell).lower_ascii() }

  header.map(title => unicode.trim(title).lower_ascii())
}

// The definitions below spell out the titles again, so that they check `Title`.
spec fn is_good_header(header: [[u8]]) -> Bool {
  every title in ["name", "year", "age", "requests"] {
    any at in 0..header.size { is_column(header, at, title) }
  }
}

spec fn has_some_title(header: [[u8]]) -> Bool {
  any title in ["name", "year", "age", "requests"] {
    any at in 0..header.size { is_titled(header, at, title) }
  }
}

spec fn are_columns_of(columns: Columns, header: [[u8]], separator: u8) -> Bool {
  columns.count == header.size
    and columns.separator == separator
    and is_column(header, columns.name, "name")
    and is_column(header, columns.year, "year")
    and is_column(header, columns.age, "age")
    and is_column(header, columns.requests, "requests")
}

// This column has the title, and no other does.
spec fn is_column(header: [[u8]], at: Int, title: Str) -> Bool {
  is_titled(header, at, title)
    and every other in 0..header.size { other == at or not is_titled(header, other, title) }
}

spec fn is_titled(header: [[u8]], at: Int, title: Str) -> Bool {
  header.get(at) is some(cell) and meaning.trimmed(cell).lower_ascii() == title
}
