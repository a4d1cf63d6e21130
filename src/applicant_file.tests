// Tests of a whole file. The tests in applicant_file/ use these helpers too.

const header = "name,year,age,requests\n"

fn entry(line: Int, name: Str, year: Int, age: Int, requests: [Text]) -> Entry {
  Entry { line, name, details: :readable(Applicant { year, age, requests: Set.of(requests) }) }
}

// Returns what's wrong with the row, and expects the next one to be read all the same.
fn mistake_in(row: Str) -> Text {
  entries = read("{header}{row}\nBo,2,19,\n")
  expect entries[1] == entry(3, "Bo", 2, 19, [])
  if entries[0].details is :unreadable(mistake) { mistake.message } else { "" }
}

table Layout | titles: Str                    | count: Int | year: Int | age: Int {
  plain      | "name,year,age,requests"       | 4          | 1         | 2
  noted      | "name,year,age,notes,requests" | 5          | 1         | 2
  apart      | "age,name,requests,year"       | 4          | 3         | 0
  wide       | "name,notes,requests,age,year" | 5          | 4         | 3
}

type Place = Int where 0 <= it <= 5

test "a spreadsheet's export is read by its column names" {
  text = "\u{feff}Age,Notes, Requests,Year,Name\r\n\r\n18,\"a\r\nb\",lift,1,Zoë\r\n,,,,\r\n19,,,2,Zoë\r\n"
  expect read(text) == [entry(3, "Zoë", 1, 18, ["lift"]), entry(6, "Zoë", 2, 19, [])]
}

test "a faulty header or broken quoting fails the file" {
  expect read("") fails LineMistake { line: 1, message: "the file has no header" }
  expect read("name,year,age\n") fails LineMistake {
    line: 1,
    message: "the header has no \"requests\" column",
  }

  expect read("name,year,age,Age,requests\n") fails LineMistake {
    line: 1,
    message: "the header has more than one \"age\" column",
  }

  expect read(header + "Ann,1,18,\n\"Bo,2,19,\n") fails LineMistake {
    line: 3,
    message: "a quote isn't closed",
  }
}

test "a damaged file is read or refused without a panic" (at: u8, byte: u8?) {
  var bytes = concat(["year,age,requests,name\n1,18,lift;cat,\"Ann, B\"\r\n2,19,,Bo\n"])
  index = Int(at) % bytes.size
  if byte is some(new) { bytes[index] = new } else { bytes.truncate(index) }
  _ = read(bytes.utf8_lossy()) catch e {
    expect e.line >= 1
    return
  }
}
