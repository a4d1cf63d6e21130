// Step-free access comes before a quiet room, and whoever is left waits.
year:     1..4
age:      16..99
requests: step-free access, quiet room
outcomes: Accessible hall, Quiet house, Waiting list

row    | year | age | requests         | outcome         | gives way to
access | *    | *   | step-free access | Accessible hall
quiet  | *    | *   | quiet room       | Quiet house     | access
rest   | *    | *   | *                | Waiting list    | *
