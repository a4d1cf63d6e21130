// The values that an applicant may have.
year:     1..4
age:      16..99
requests: step-free access, quiet room
outcomes: Accessible hall, Supervised hall, Main hall, Quiet house, Waiting list

row       | year | age    | requests                           | outcome
access    | *    | *      | step-free access                   | Accessible hall
minors    | *    | ..17   | no step-free access                | Supervised hall
quiet     | *    | 18..   | quiet room, no step-free access    | Quiet house
priority  | 1, 4 | 18..   | no quiet room, no step-free access | Main hall
young     | *    | 18..19 | no quiet room, no step-free access | Main hall
returning | 2..3 | 20..   | no quiet room, no step-free access | Waiting list
