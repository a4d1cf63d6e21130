// An early draft of housing.table, with two gaps and a conflict.
year:     1..4
age:      16..99
requests: step-free access, quiet room
outcomes: Accessible hall, Supervised hall, Main hall, Quiet house, Waiting list

row       | year | age    | requests                           | outcome
access    | *    | *      | step-free access                   | Accessible hall
minors    | 1    | ..17   | no step-free access                | Supervised hall
quiet     | *    | 18..   | quiet room                         | Quiet house
priority  | 1, 4 | 18..   | no quiet room, no step-free access | Main hall
young     | *    | 18..19 | no quiet room, no step-free access | Main hall
returning | 2..3 | 21..   | no quiet room, no step-free access | Waiting list
