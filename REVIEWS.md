# Reviews

## 2027-01-06, at dd13f46

**No bug found.** The cases under "For the owner to decide" follow the rules as they're written.

### What was tried
- About 100,000 random tables, against a separate model that tries every applicant. They had holes,
  the largest numbers, fallbacks, loops, and requests with names such as `no`, `or` and `nothing`.
  Every `Who:` line and example was read back, the suggested rows were pasted in, and the rows were
  reordered. Each table that passed classified a random sheet, saved with each separator.
- Odd files of applicants: lone CRs, byte-order marks, UTF-16, Latin-1, tabs, `sep=;`, a repeated
  header, odd numbers, stray quotes, and files cut short. Also links, pipes, folders, swapped
  arguments, a table written out twice, and output that's closed or full.
- Large input: two million applicants (1.3 s), 16,384 columns, and a note of three million lines.
  About 75 tables built to strain the check, of which the slow ones are in case 5.

### For the owner to decide
Worst first. Cases 1 to 3 use examples/housing.table.

1. **Two ditto marks can still hide an applicant, and give another the wrong outcome.** The file is
   refused only if two of the joined lines look like applicants. A comma in a quoted name can be
   enough to prevent that:

       name,year,school,age,requests
       "Silva, Ana",1,",18,
       Ben,1,",17,

   This prints `Silva, Ana (line 2): Supervised hall, by row minors` and `Classified 1 of 1 applicant.`,
   and ends with 0. Ana is judged on Ben's age, and Ben gets no line. With semicolons the same sheet is
   refused. A line that's a cell short is lost too, with exit code 0, as Chen's is here:

       name;year;age;requests;school
       Ben;1;17;;"
       Chen;2;21;"

   Should the listing name each row that spans lines, so that someone can look at it?

2. **An unquoted `;` between requests can drop one without a warning.** It happens if the row also
   leaves off an ignored last column, so that the number of cells comes out right:

       name;year;age;requests;notes
       Bo;1;18;quiet room;step-free access

   Bo gets `Quiet house`, not `Accessible hall`, and the exit code is 0. The same happens if the header
   just ends in `;`, or with an unquoted comma in a file that uses commas. Should there be a warning
   when an ignored cell holds a declared request?

3. **A real note can get a sheet refused with one separator, and not the other.** Add a `notes` column
   with a note whose second line is `101, 102, 103, 104, 105`. The file is refused with commas, and
   read with semicolons. Nobody gets a wrong outcome. This is the open question in NOTES.md.

4. **A fallback hides a forgotten row.** Take `access` out of examples/exceptions.table, both the row
   and the mention of it. The table passes, and someone who asks only for step-free access gets
   `Waiting list, by row rest`. README.md warns of this, as you asked. Is that warning enough?

5. **A short table can take minutes and gigabytes, and shows no progress.** Twenty rows on separate
   pairs of requests, with no fallback, list 1,048,576 gaps in 160 s and 6 GB. README.md warns of this,
   as you decided. Very many requests are slow even with a single gap: with one row for each, 100 take
   no time, 1,000 take 11 s, and 3,000 were stopped after 100 s.
