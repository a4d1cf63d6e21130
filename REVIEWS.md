# Reviews

## 2027-01-06, at dd13f46

**No bug found.** The cases under "For the owner to decide" follow the rules as they're written.

### What was tried
- About 100,000 random tables, against a separate model that tries every applicant. They had holes,
  the largest numbers, fallbacks, loops, and requests with names such as `no`, `or` and `nothing`.
  Every `Who:` line and example was read back, the suggested rows were pasted in, and the rows were
  reordered. Each table that passed classified a random sheet, saved with each separator.
- Odd files of applicants: lone CRs, byte-order marks, UTF-16, Latin-1, tabs, `sep=;`, a repeated
  header, odd numbers, stray quotes, and files cut short. Also links, pipes, folders, swapped
  arguments, a table written out twice, and output that's closed or full.
- Large input: two million applicants (1.3 s), 16,384 columns, and a note of three million lines.
  About 75 tables built to strain the check, of which the slow ones are in case 5.

### For the owner to decide
Worst first. Cases 1 to 3 use examples/housing.table.

1. **Two ditto marks can still hide an applicant, and give another the wrong outcome.** The file is
   refused only if two of the joined lines look like applicants. A comma in a quoted name can be
   enough to prevent that:

       name,year,school,age,requests
       "Silva, Ana",1,",18,
       Ben,1,",17,

   This prints `Silva, Ana (line 2): Supervised hall, by row minors` and `Classified 1 of 1 applicant.`,
   and ends with 0. Ana is judged on Ben's age, and Ben gets no line. With semicolons the same sheet is
   refused. A line that's a cell short is lost too, with exit code 0, as Chen's is here:

       name;year;age;requests;school
       Ben;1;17;;"
       Chen;2;21;"

   Should the listing name each row that spans lines, so that someone can look at it?

2. **An unquoted `;` between requests can drop one without a warning.** It happens if the row also
   leaves off an ignored last column, so that the number of cells comes out right:

       name;year;age;requests;notes
       Bo;1;18;quiet room;step-free access

   Bo gets `Quiet house`, not `Accessible hall`, and the exit code is 0. The same happens if the header
   just ends in `;`, or with an unquoted comma in a file that uses commas. Should there be a warning
   when an ignored cell holds a declared request?

3. **A real note can get a sheet refused with one separator, and not the other.** Add a `notes` column
   with a note whose second line is `101, 102, 103, 104, 105`. The file is refused with commas, and
   read with semicolons. Nobody gets a wrong outcome. This is the open question in NOTES.md.

4. **A fallback hides a forgotten row.** Take `access` out of examples/exceptions.table, both the row
   and the mention of it. The table passes, and someone who asks only for step-free access gets
   `Waiting list, by row rest`. README.md warns of this, as you asked. Is that warning enough?

5. **A short table can take minutes and gigabytes, and shows no progress.** Twenty rows on separate
   pairs of requests, with no fallback, list 1,048,576 gaps in 160 s and 6 GB. README.md warns of this,
   as you decided. Very many requests are slow even with a single gap: with one row for each, 100 take
   no time, 1,000 take 11 s, and 3,000 were stopped after 100 s.

## 2027-01-06, second review, at 81dda1f

**No bug found.** This review looked where the one above didn't. Cases 1 to 5 are still open, and
cases 6 to 10 also follow the rules as they're written.

### What was tried
- About 220,000 damaged tables, against a separate reader written from README.md and NOTES.md.
  Characters were added or dropped, and lines were moved, repeated or cut off. The program refused
  just the same tables, and named just the same lines, including those on loops.
- About 190,000 sheets, most of them damaged, against a separate CSV reader. They had either separator,
  mixed line endings, blank rows, and names, titles and notes that span lines. The refusals, outcomes,
  line numbers and exit codes all agreed, as did the first and last lines of each joined row.
- Persian, Hebrew and Chinese names, invisible characters, accents in two forms, and other scripts' digits.
- Odd command lines and file names, the program's output fed back to it, one file inside another, and
  a file replaced during the check. Also a slow reader of either output, a limit on the output's size,
  and being interrupted. No run lost output and ended with 0.
- 1,200 random tables of up to 30 requests and about 120 rows, with chains, tiers and fallbacks. All
  but 19 took under a second, and the slowest took 6 s. README.md's times for 8,000 rows and for
  15 trios hold. 20 trios took 164 s.

### For the owner to decide
Worst first. Cases 6 and 7 give an outcome that nobody meant, with exit code 0.

6. **A row that's "commented out" with `#` still applies.** Only `//` starts a comment, and a name may
   have a `#`. Change the `quiet` row of examples/exceptions.table to

       # quiet  | *    | *   | quiet room       | Quiet house     | access

   The table passes, and examples/applicants.csv gets `Eli Cohen (line 6): Quiet house, by row # quiet`.
   With `//`, Eli gets `Waiting list`. Should a row whose name starts with `# ` be refused?

7. **A file that's cut short can lose someone's requests.** Take the first 80 bytes of
   examples/applicants.csv, which end in `Chen Wei,3,22,`. By examples/housing.table, Chen gets
   `Waiting list`, not `Accessible hall`, and the two applicants below are gone. The only sign is that
   the last line has no line ending, which CSV allows. Should that get a warning?

8. **Someone who's in the file twice can get two outcomes.** With `Chen Wei,3,22,` and a corrected
   `Chen Wei,3,22,step-free access` below it, examples/housing.table gives `Waiting list` and then
   `Accessible hall`, counts two applicants, and ends with 0. NOTES.md lets two applicants share a
   name. Should the listing point out a name that's repeated?

9. **The order in which requests are declared can turn an instant check into minutes.** Take 25 needs,
   each with its own supporting letter. Each need has two rows, `need1, letter1` and
   `need1, no letter1`, and each of those 50 rows gives way to the one above. A last row has `no` for
   every need. If `requests:` lists the needs first, the table passes in under 0.01 s. If it lists the
   letters first, it passes in 261 s (7 s with 20 needs, and 0.4 s with 16). README.md warns that
   dozens of requests can be slow, as you decided, but no row here is redundant, and it doesn't say
   that the order matters. Should it?

10. **A reason can look as if it contradicts itself.** A request with a no-break space, as pasted from
    a web form, gets `NOT CLASSIFIED: the request "quiet room" isn't declared (the table has step-free
    access, quiet room)`. So does one with a zero-width space, and `café` fares the same if its accent
    is stored another way. The exit code is 3, and nobody gets a wrong outcome. Should the reason
    show the character that differs?
