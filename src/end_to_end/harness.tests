// Runs the real main on a simulated machine, for main.tests and the tests in this folder.
import server/scenarios { CommandResult, run_command, write_file }
import ../main

pub const housing: [u8] = embed "../../examples/housing.table"
const draft: [u8] = embed "../../examples/draft.table"
const applicants: [u8] = embed "../../examples/applicants.csv"

// The first line of a plain file of applicants.
pub const header = "name,year,age,requests\n"

// The machine starts with three of the files in examples/.
pub fn with_tool(scene: fn()) {
  scenarios.run(main.main, autostart: false, () => {
    write_file("housing.table", housing)
    write_file("draft.table", draft)
    write_file("applicants.csv", applicants)
    scene()
  })
}

// Runs `eligibility t.table a.csv` on these texts. Without a `file`, it only checks the table.
pub fn expect_run(table: Str, file: Str?, expected: CommandResult) {
  with_tool(() => {
    write_file("t.table", table)
    if file is some(text) { write_file("a.csv", text) }
    expect run_command(if file is none { "t.table" } else { "t.table a.csv" }) == expected
  })
}
