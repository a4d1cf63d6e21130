// eligibility TABLE [APPLICANTS]
import cli
import io
import system
import ./applicant_file
import ./decisions { Checked }
import ./listing
import ./mistakes { LineMistake }
import ./report
import ./screening { can_be_classified }
import ./table_file

// Checks a housing decision table for gaps and conflicts, and classifies applicants if it has none.
data Options {
  table: cli.File,        // the decision table
  applicants: cli.File?,  // a CSV file with the columns name, year, age and requests
}

Options is cli.Cli { table as "TABLE", applicants as "APPLICANTS" }

table Status        | exit_code: u8 {
  done              | 0
  table_failed      | 1
  unusable          | 2
  some_unclassified | 3
}

fn complain(message: Str) {
  claim Log.line.calls.size == 1

  Log.line("eligibility: {system.unquoted_line(message)}")
}

fn refuse(file: cli.File, mistakes: [LineMistake]) -> Status {
  // Each mistake is reported, and nothing else.
  claim complain.calls.size == mistakes.size
  claim every mistake in mistakes {
    any complain(message) returned _ {
      message == "{file.path()}, line {mistake.line}: {mistake.message}"
    }
  }

  for mistake in mistakes {
    complain("{file.path()}, line {mistake.line}: {mistake.message}")
  }

  :unusable
}

fn print(text: Str) { io.with_stdout(add => add(text)) }

fn classify_file(checked: Checked, file: cli.File) -> Status {
  proved require checked.table.everyone.required.is_empty()

  // All of the listing is printed, and the status is done just when everyone can be classified.
  claim if succeeds {
    any io.read_text(path, _) returned text {
      path == file.path()
        and if applicant_file.read(text) returns entries {
          io.printed() == report.passed(checked) + listing.of(checked, entries).lines.join("")
            and result
              == if every entry in entries { can_be_classified(entry, checked.table) } {
                Status.done
              } else {
                Status.some_unclassified
              }
        } else {
          result == :unusable and io.printed() == ""
        }
    }
  }

  text = io.read_text(file.path())
  entries = applicant_file.read(text) catch e { return refuse(file, [e]) }
  listed = listing.of(checked, entries)
  print(report.passed(checked) + listed.lines.join(""))
  if listed.unclassified == 0 { :done } else { :some_unclassified }
}

fn run(options: Options) -> Status {
  claim never panics except ["deep recursion"]

  // Applicants are only read and classified by the table in the file, and only if it's sound.
  claim before classify_file(checked, _) {
    any table_file.read(_) returned table {
      identical(checked.table, table) and decisions.is_sound(table)
    }
  }

  claim before table_file.read(text) {
    any io.read_text(path, _) returned contents {
      path == options.table.path() and text == contents
    }
  }

  // The table is always read, and one that's malformed is never said to pass.
  claim if succeeds {
    table_file.read returned _
      or (table_file.read failed _ and result == :unusable and io.printed() == "")
  }

  // The run stops just when the table has a gap or a conflict, and then prints only its findings.
  claim if succeeds {
    every table_file.read(_) returned table {
      (result is :table_failed) == not decisions.is_sound(table)
        and if decisions.check(table) is :failed(findings) {
          io.printed() == report.failed(table, findings)
        }
    }
  }

  // Otherwise, with no applicants, it only says that the table passes.
  claim if succeeds and options.applicants is none {
    every table_file.read(_) returned table {
      if decisions.check(table) is :passed(checked) {
        result == :done and io.printed() == report.passed(checked)
      }
    }
  }

  // With applicants, it goes on to them, and ends as their listing does.
  claim if succeeds and result is not :table_failed and options.applicants is some(wanted) {
    table_file.read failed _
      or any classify_file(_, file) returned _ { file.path() == wanted.path() }
  }

  claim if succeeds {
    every classify_file(_, _) returned status { result == status }
  }

  // So no listing is repeated, or printed along with another report.
  claim print.calls.size <= 1

  // None of a table's mistakes is held back.
  claim after table_file.read(_) failed refusal {
    any refuse(_, mistakes) returned _ { mistakes == refusal.mistakes }
  }

  text = io.read_text(options.table.path())
  table = table_file.read(text) catch e { return refuse(options.table, e.mistakes) }
  match decisions.check(table) {
    :failed(findings) => {
      print(report.failed(table, findings))
      :table_failed
    }
    :passed(checked) => {
      if options.applicants is some(file) { return classify_file(checked, file) }
      print(report.passed(checked))
      :done
    }
  }
}

pub fn main() -> u8 {
  options = cli.read<Options>("eligibility") catch e { return cli.report(e) }
  status = run(options) catch e {
    complain(e.unquoted())
    Status.unusable
  }

  status.exit_code
}
