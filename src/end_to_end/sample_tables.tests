// Tables for the tests in this folder. Four declarations and the header put the first row on
// line 6.

fn declarations(requests: Str) -> Text {
  """
    year: 1..4
    age: 16..99
    requests: {requests}
    outcomes: Accessible hall, Supervised hall, Family flats, Quiet house, Main hall, Waiting list
    """
}

pub fn table_with(rows: Str, requests: Str = "step-free access, quiet room") -> Text {
  """
    {declarations(requests)}
    row | year | age | requests | outcome | gives way to
    {rows}
    """
}

// This one has no sixth column.
pub const by_age: Text = """
  {declarations("quiet room")}
  row | year | age | requests | outcome
  minors | * | ..17 | * | Supervised hall
  adults | * | 18.. | * | Main hall
  """

pub const by_request = table_with("""
  access | * | * | step-free access | Accessible hall
  quiet | * | * | quiet room | Quiet house | access
  rest | * | * | * | Waiting list | *
  """)

pub const by_age_and_request = table_with("""
  access | * | * | step-free access | Accessible hall
  minors | * | ..17 | * | Supervised hall | access
  quiet | * | * | quiet room | Quiet house | minors
  rest | * | * | * | Waiting list | *
  """)
