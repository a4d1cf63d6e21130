# Notes

## Rules that must always hold
1. I'm told of every problem. Each valid applicant whom my table leaves out is in a gap, and each pair
   of rows with different outcomes that both apply to a valid applicant is a conflict.
2. There are no false alarms. A `Who:` line describes just the applicants who have that problem, its
   example is a valid applicant who really has it, and rows that overlap and agree are fine.
3. A table that's read passes exactly when every valid applicant has a row that applies, and all that
   apply agree. That's their outcome. Nobody is classified by any other table.
4. Giving way leaves nobody out: whoever matches a row has a row that applies to them.
5. Reordering the rows changes neither whether the table passes, nor which rows apply to anyone, nor
   anyone's outcome.
6. A table means what README.md says it does. None of its rows is dropped or misread, and none of its
   lines that start with `#` gives anyone an outcome.
7. Each applicant in the file gets one line, with their own decision. A line with an outcome cites just
   the rows that apply, and names every other row that they match as set aside. The count and the exit
   code agree with those lines.
8. An applicant is reported, and never given an outcome, if they have a value that the table doesn't
   declare, or if a declared request that their requests cell lacks stands alone in the ignored cell
   after it.
9. Every repeated name is pointed out once, with all its lines, and no other name is.
10. A row that spans lines is one applicant, cited by its first line. But nobody is classified if two of
    its lines look like applicants, or if the header spans lines and any of them does. This never
    refuses a file in which no row spans lines, even if its header looks like an applicant.
11. An applicant's outcome doesn't depend on which separator their file uses. A file whose header is
    accepted with commas is read with commas, whatever semicolons it has.
12. No file makes the check crash or go on forever, given enough memory.

## Other rules that a user would notice

### A table
- Years and ages are whole numbers from 0 up, as an applicant's are. Decided by the owner: a foundation
  year can be year 0.
- Names are compared exactly, including their case.
- A declaration may have holes, as in `1..4, 6`, but each of its ranges needs both ends. `requests:`
  may be left empty.
- Every number, request and outcome that a row names has to be declared. A range may step over a
  hole.
- A row can't leave a condition blank, or have a request both required and absent. So every row
  matches someone.
- A name can have spaces, but can't be `*` or contain `,` `;` `|` `//`, a direction mark or a control
  character other than a tab. A request's name can't start with `no `.
- A comment needs a line of its own. One with another kind of line break inside it, such as a lone CR
  or U+2028, is refused.
- A `gives way to` cell may name a row twice. It can't have a blank item, or `*` among names.
- Every faulty row is reported at once, with its first mistake. A row that repeats an earlier row's
  name is faulty, even if that row is too. A mistake above the rows is reported alone.
- A faulty row can still be named, and is a fallback if its sixth and last cell is `*`. If rows share a
  name, it means the first of them.

### The check and its report
- Decided by the owner: the check never gives up at a limit.
- "Asks for nothing" means no requests. In a `Who:` line or an example, a request is shown in quotes
  if it's called `nothing`, has the word `or` or starts with a quote. Its own quotes are then doubled.
- Gaps are listed by year and then age, and don't depend on the order of the rows. They aren't always
  the fewest possible. Conflicts are listed by their later row, and matching rows in table order.

### The file of applicants
- It isn't opened unless the table passes.
- Its column titles may be in any case.
- Its blank rows are skipped. A row is blank by the file's own separator, so with semicolons, `,,,` is a
  row with one cell.
- Commas and semicolons both separate requests, but the one that separates the file's columns does so
  only inside a quoted cell.
- A header that's badly quoted with semicolons has no titles that way, so the file is judged with commas.
- A faulty header or broken quoting refuses the whole file. Only the first reason to refuse a file is
  reported.
- A year or age that can't be read is quoted with the spaces around it, so their codes are given too.
  A request is quoted without them.
- A control character or a direction mark in an applicant's cells is printed as `�`. Tabs are kept.
- For a line to look like an applicant, a whole number is digits alone, however many. So `-1`, `1.5`
  and `"18"` aren't whole numbers. Only LF or CR LF ends a line, even inside a quoted cell.
