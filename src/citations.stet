// Names a table's rows, for the report on a table and for the listing of applicants.
import ./tables { Row }

// As in "row access" or "rows access, minors".
pub fn cite(rows: [read Row]) -> Text {
  "{if rows.size == 1 { "row" } else { "rows" }} {names_of(rows)}"
}

pub fn names_of(rows: [read Row]) -> Text { rows.map(row => row.name).join(", ") }
