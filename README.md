# Housing eligibility decision tables

`eligibility` is a terminal command for a college housing officer. You write your housing rules as the
rows of a decision table. It checks the table, and then gives each applicant in a file an outcome,
citing the rows that decided it.

If some possible applicant would match no row (a *gap*), or two rows with different outcomes would both
apply to them (a *conflict*), it reports each such problem with an example applicant, and classifies
nobody.

For everyday use, read the next three sections. The later ones cover
[exceptions](#letting-a-row-give-way), [rarer rules and limits](#rarer-rules-and-limits),
[what's proved](#whats-proved-and-whats-tested) and [how long it takes](#how-long-it-takes).

## Running it

From the top of this project, build the command, and give it a table and a file of applicants:

    stet build -o tmp/eligibility
    tmp/eligibility examples/housing.table examples/applicants.csv

It prints its verdict on the table, and then a line for each applicant:

    The table passes: 6 rows, no gaps and no conflicts.
    Ana Silva (line 2): Main hall, by rows priority, young
    Ben Okafor (line 3): Supervised hall, by row minors
    Chen Wei (line 4): Accessible hall, by row access
    Dara Walsh (line 5): Waiting list, by row returning
    Eli Cohen (line 6): Quiet house, by row quiet
    Classified 5 of 5 applicants.

Leave out the applicants to just check a table. `tmp/eligibility examples/draft.table` prints this:

    Gap 1: no row covers these applicants
      Who:      year 2..3; age 20; doesn't ask for step-free access or quiet room
      Example:  year 2; age 20; asks for nothing
      As a row: NAME | 2..3 | 20 | no step-free access, no quiet room | OUTCOME

    Gap 2: no row covers these applicants
      Who:      year 2..4; age 16..17; doesn't ask for step-free access
      Example:  year 2; age 16; asks for nothing
      As a row: NAME | 2..4 | 16..17 | no step-free access | OUTCOME

    Conflict 1: row access (line 8) gives Accessible hall, but row quiet (line 10) gives Quiet house
      Who:      any year; age 18..99; asks for step-free access, quiet room
      Example:  year 1; age 18; asks for step-free access, quiet room

    The table fails: 2 gaps and 1 conflict. Nobody was classified.

To fill a gap, paste its row into the table, with a name and an outcome. Gaps that would differ only
in year, only in age or only in one request are reported as one.

The exit code says how the run ended.

| Exit code | Meaning |
|-|-|
| 0 | The table passes, and every applicant was classified. |
| 1 | The table has gaps or conflicts. |
| 2 | The command line is wrong, a file is missing or malformed, or the output can't be written. |
| 3 | The table passes, but some applicants couldn't be classified. Each is listed as `NOT CLASSIFIED`, with the reason. |
| 141 | The output went to a pipe that was closed early, as by `head`. |

**Both files must be UTF-8,** so save a spreadsheet as "CSV UTF-8". A file that isn't is refused. A
byte-order mark and CR LF line endings are accepted.

## Writing a table

A table is a text file, such as examples/housing.table:

    // The values that an applicant may have.
    year:     1..4
    age:      16..99
    requests: step-free access, quiet room
    outcomes: Accessible hall, Supervised hall, Main hall, Quiet house, Waiting list

    row       | year | age    | requests                           | outcome
    access    | *    | *      | step-free access                   | Accessible hall
    minors    | *    | ..17   | no step-free access                | Supervised hall
    quiet     | *    | 18..   | quiet room, no step-free access    | Quiet house
    priority  | 1, 4 | 18..   | no quiet room, no step-free access | Main hall
    young     | *    | 18..19 | no quiet room, no step-free access | Main hall
    returning | 2..3 | 20..   | no quiet room, no step-free access | Waiting list

The four declarations come first, then the header as it's shown, and then the rows, each with its
own name. A line that starts with `//` is a comment. An applicant matches a row by meeting all its
conditions. The order of the rows doesn't matter, and rows may overlap if they agree, as `priority`
and `young` do.

| Condition | Meaning |
|-|-|
| `*` | any value |
| `18`, `18..21` | that number, or that range with both its ends |
| `21..`, `..17` | 21 or more, 17 or less |
| `1, 3..4` | any of those |
| `quiet room` | asks for it, whatever else they ask for |
| `no quiet room` | doesn't ask for it |
| `quiet room, no step-free access` | both of those |

An applicant is *valid* if the table declares their year, their age and each of their requests. Any mix
of the declared requests is valid, so a table has to cover every mix.

## The file of applicants

It's CSV with the columns `name`, `year`, `age` and `requests`, in any order. Other columns are
ignored. Separate requests with `;`, and leave the cell blank for none.

    name,year,age,requests
    Ana Silva,1,18,
    Chen Wei,3,22,step-free access; quiet room

An applicant isn't classified if they aren't valid, if their name is blank, if their year or age can't
be read, if their row has the wrong number of cells, or if one of their requests has
[spilled into the next cell](#a-request-that-spills-into-the-next-cell). Their line gives the reason,
and the others are still classified:

    Fay Young (line 7): NOT CLASSIFIED: age 15 isn't declared (the table has 16..99)

## Letting a row give way

To state exceptions, add a sixth column to the header, as examples/exceptions.table does:

    row    | year | age | requests         | outcome         | gives way to
    access | *    | *   | step-free access | Accessible hall
    quiet  | *    | *   | quiet room       | Quiet house     | access
    rest   | *    | *   | *                | Waiting list    | *

| Sixth cell | The row gives way to |
|-|-|
| blank, or left off | no row |
| `access, minors` | those rows, whether they're above or below it |
| `*` | every row that isn't a fallback. This makes it a *fallback* |

Giving way carries through. If A gives way to B, and B to C, then A gives way to C, whether or not the
applicant matches B. A row *applies* to an applicant who matches it, and matches no row that it gives
way to. The outcome comes from the rows that apply, and any others that match are named after them:

    Chen Wei (line 4): Accessible hall, by row access; set aside: quiet, rest

**A fallback takes applicants who would otherwise be reported as gaps.** If you forget a row, they get
the fallback's outcome, and the table still passes. To see who they are, check the table without it.

Two rows with different outcomes still conflict if both apply to someone, even if both are fallbacks.
The example is the simplest such applicant: lowest year, then lowest age, then fewest requests. If some
of those who match both rows also match rows that either gives way to, the `Who:` line names those:

    Who:      year 1; any age; asks for quiet room; not matching rows access, minors

A row that applies to nobody may be a slip, but doesn't fail the table. When the table passes, each
one is listed after the first line:

    Row quiet (line 8) never applies: it always gives way.

A row is faulty if it names itself, a fallback or a row that doesn't exist. If no row is faulty but
some give way in a loop, each row on a loop is reported. Either way the table is refused, and the exit
code is 2. Under the five-column header, a sixth cell is a mistake.

## Rarer rules and limits

### Semicolons between the columns

The columns may be separated by semicolons instead, as they are in examples/semicolons.csv:

    name;year;age;requests
    Silva, Ana;1;18;
    Chen Wei;3;22;step-free access, quiet room
    "Okafor; Ben";1;17;"quiet room; step-free access"

There's no option to set. The header decides, for the whole file, and commas are tried first. If the
header is faulty or badly quoted that way, but has at least one of the four titles when it's read with
semicolons, the file uses semicolons. Any other file is read, or refused, as one with commas.

With semicolons, a comma is an ordinary character in a name, a number or a title, so an age of `18,5`
can't be read. Separate requests with commas, or with `;` inside a quoted cell. An unquoted `;` always
starts a new cell. A row of blank cells, such as `;;;`, is skipped, above the header too.

### Repeated names

Someone who sent a corrected form may be in the file twice. So just before the count, there's a line for
each repeated name, in order of first appearance:

    Repeated name: Chen Wei (lines 2, 4)

Names are compared exactly, without the spaces around them. Applicants who aren't classified count, but
blank names don't. Two people may share a name, so the outcomes, the count and the exit code don't change.

### A request that spills into the next cell

An unquoted separator between two requests can spill the second into the next cell. So if the column
just after `requests` is an ignored one, even an untitled one, the applicant's cell there is looked at,
without the spaces around it. If it's exactly a declared request that their requests cell lacks, they
aren't classified. Any other reason comes first.

    Bo (line 2): NOT CLASSIFIED: the request "step-free access" is outside the requests column

This can stop a real note that's just a request's name. It misses a request that's misspelled, or one
that's further along the row.

### Characters that look alike

Requests are compared exactly, so one that's pasted with a no-break space isn't the declared one. If an
undeclared request, or a year or age that can't be read, has characters outside ASCII, the reason ends
with their codes, each once and in order of appearance:

    Ben (line 3): NOT CLASSIFIED: can't read the age "１８" as a whole number; it has U+FF11, U+FF18

A table's mistakes end the same way, for a number that can't be read, and for a request, an outcome or a
row that isn't known.

Codes come only from the quoted value. So a no-break space in the table's own name for a request gets
none, and the reason can then seem to contradict itself.

### Notes that span lines, and stray quotes

A quoted cell may span lines, as a note with paragraphs does. But two stray quotes, such as ditto
marks, also join lines into one row, and would hide the applicants on them. So the whole file is
refused if two or more lines of one row look like applicants, or if the header spans lines and any of
them does. That goes for every column, used or ignored, and for a row that is faulty anyway.

A line *looks like an applicant* if, when it's cut at every comma (or every semicolon, in a file that
uses those) with quotes taken as ordinary characters, both of these are true:
- It has at least as many pieces as the header has columns.
- The piece in the year's place, or the one in the age's, is a whole number. Spaces around it don't
  matter, and the table needn't declare it.

Nobody is classified, the exit code is 2, and the message says where the first such row starts and ends:

    eligibility: a.csv, line 3: a quote joins the lines from here to line 4, which may hide an applicant

The rule can be wrong either way. A real note with a line that looks like an applicant, such as
`101, 102, 103, 104, 105` in a file with commas, can get the file refused. And stray quotes go
unnoticed if only one of the lines that they join looks like an applicant. The other may be a cell
short, or have a quoted name with commas. Then one applicant gets no line, and another may be judged on
their year or age.

### A file that's cut short

The last line of the file of applicants needs no line ending, so a file that's cut short can go
unnoticed. Its last applicant may then be classified without some of their requests.

### Lines that start with `#`

`#` doesn't start a comment. In a table, a row whose name starts with it is faulty, and anywhere else
it's an ordinary character.

That rule is for tables alone. In the file of applicants, `#Bo` is an applicant, and isn't a repeat of
`Bo`.

## What's proved and what's tested

Each part says what's **proved**, for all inputs, and then what's **only tested**. Most tests compare
the program with a model that tries every applicant in a small world.

The proofs about reading cover files that the program accepts. **That it accepts every well-written
table and file of applicants is only tested.**

### Reading a table

These are proved:
- The table has the years, ages and requests that its file declares, and one row for each line below
  the header that isn't blank or a comment.
- A comment that's skipped has no line break of any kind inside it, so it can't hide a row.
- No row comes from a line that starts with `#`.
- Each row has the name, the outcome and the `gives way to` cell that are written on its line.
- Each row matches just the valid applicants who meet its conditions, as they're described above.
- A row is found faulty exactly when it's malformed, repeats a name, or names itself, a fallback or a
  row that doesn't exist.
- A table with a loop is never accepted. A row is found on a loop exactly when it's on one.
- Each mistake that refuses a table is printed, and nothing else is.

It's only tested that a repeated declaration is refused, that rows are held to the declared outcomes and
to their header's number of columns, and that the refusal includes every faulty row or loop that was
found. The wording of the messages is only tested too.

### Checking a table

These are proved:
- Each valid applicant whom no row covers is in exactly one gap, and nobody else is in any.
- Giving way leaves nobody out: whoever matches a row has a row that applies to them.
- Each pair of rows with different outcomes that both apply to some valid applicant is found, once.
- Each example is a valid applicant who really has that problem, and a conflict's is the simplest.
- A table passes exactly when every valid applicant has a row that applies, and all that apply agree.
  Otherwise the run prints only its report, and classifies nobody.
- The conditions chosen for a `Who:` line, with any rows after `not matching`, fit just the valid
  applicants who have that problem.
- The rows that are found never to apply are exactly those that apply to no valid applicant.

The printed report is only tested. That includes whether it shows every finding, and how it words `Who:`
lines, examples, the row to paste in and the lines about rows that never apply. It's also only tested
that a gap's example is the simplest, that gaps and the rows after `not matching` are in order, and that
neighboring gaps are joined.

### Reading the applicants

These are proved:
- The header has each of the four titles once. The separator is chosen as described above, so a header
  that's good with commas always means commas.
- Each row after the header that isn't blank is one applicant, with the name, year, age and requests in
  that row. If those can't be read, the applicant isn't classified.
- Two files with the same cells give the same applicants, whichever separator each uses.
- No two lines that look like applicants are in one row, and none is in a header that spans lines. This
  rule refuses no other file. It doesn't catch every stray quote, so an applicant can still be lost, as
  described above.

The proof of that last rule finds rows by counting quotes. That the file is really read as those rows
is only tested. So are applicants' line numbers, which quoting is accepted below the header, and the
message that refuses a file.

### Classifying

These are proved:
- Each applicant who was read gets one line, in the file's order, with their name and their own
  decision. Line breaks, direction marks and control characters other than tabs are replaced, and
  nothing else is.
- An applicant is classified exactly when their row can be read, they're valid, and none of their
  requests has spilled into the next cell. Anyone else's line says `NOT CLASSIFIED`.
- A classified applicant's line gives one outcome and cites exactly the rows that apply, all of which
  have that outcome. It sets aside exactly the other rows that they match, in table order.
- Nobody is classified while a declared request that their requests cell lacks stands alone in the
  ignored cell after it.
- Each repeated name is found once, with all its lines, and no other name is. Each gets one line, just
  before the count.
- The last line counts those who were classified, and the run ends as a success just when that's everyone.
- Reordering a table's rows changes neither whether it passes, nor which rows apply to anyone, nor
  anyone's outcome.

The reason after `NOT CLASSIFIED` is only tested. So are the wording and order of the lines about
repeated names, the exit code that each ending is given, and what happens when the output can't be
written.

### Finishing

Reading a file's text, checking, classifying and writing the reports are proved to
end without a crash. They may still be slow, or run out of memory, and the searches for gaps and
examples may run out of stack.

### What the proofs rest on

src/meaning.stet defines what a table's text means, apart from the code
that reads it. `Group.has`, in src/groups.stet, defines whose values are valid, and `gives_way_directly`,
in src/precedence.stet, defines one step of giving way. Those two are tested. Stet's libraries define a
line, a space and a CSV row. No rule depends on a check at run time.

## How long it takes

The check doesn't try applicants one by one, so wide ranges cost nothing. A table of 8,000 rows takes
about two seconds, or five if each gives way to the next. Thirty rows on separate pairs of requests
pass at once with a fallback. Twenty-five needs that each have the rows `need, letter` and
`need, no letter` are checked at once too, in any declared order. But with dozens of requests, even a
short table can be slow, whether it fails or passes, and their declared order can still matter:
- Rows on separate pairs of requests double the gaps with each row. 18 of them leave 262,144 gaps,
  which take half a minute and 1.4 GB to list.
- Redundant rows such as `a, no b` and `no a, b` can double the search for each pair of requests. A
  table of 52 rows and 38 requests that's built that way takes 25 seconds to pass.
- Finding the fewest requests for a conflict's example can be slow if its rows give way to many that
  share requests. Each trio such as `no a, no b`, `no b, no c` and `no a, no c` doubles that search,
  and 15 trios take three seconds.
