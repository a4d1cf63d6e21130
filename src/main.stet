// eligibility TABLE
import cli
import io
import system
import ./decisions
import ./report
import ./table_file
import ./tables { Table }

// Checks a housing decision table for gaps and conflicts.
data Options {
  table: cli.File,  // the decision table
}

Options is cli.Cli { table as "TABLE" }

table Status   | exit_code: u8 {
  done         | 0
  table_failed | 1
  unusable     | 2
}

fn complain(message: Str) {
  _ = io.report(0, "eligibility: {system.unquoted_line(message)}")
}

fn complain_at(file: cli.File, line: Int, message: Str) {
  complain("{file.path()}, line {line}: {message}")
}

// Returns none once it has reported the mistakes.
fn read_table(file: cli.File) -> Table? {
  table_file.read(io.read_text(file.path())) catch table_file.Unreadable(e) {
    for mistake in e.mistakes { complain_at(file, mistake.line, mistake.message) }
    return none
  }
}

fn print(text: Str) { io.with_stdout(add => add(text)) }

fn run(options: Options) -> Status {
  table = read_table(options.table) else return :unusable
  match decisions.check(table) {
    :failed(findings) => {
      print(report.failed(table, findings))
      :table_failed
    }
    :passed(checked) => {
      print(report.passed(checked))
      :done
    }
  }
}

fn main() -> u8 {
  options = cli.read<Options>("eligibility") catch e { return cli.report(e) }
  status = run(options) catch e {
    complain(e.unquoted())
    Status.unusable
  }

  status.exit_code
}
