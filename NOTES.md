# Notes

## Open questions about the spec
- **Should an applicant's line that starts with `#` be classified?** The ticket says that no such line
  gives anyone an outcome, but also that `#` is ordinary outside the start of a row's name. Here rule 18
  covers only tables, so `#Bo,1,18,` is an applicant called `#Bo`, who isn't a repeat of `Bo`.
- **Should a reason give codes for the table's own names?** They come only from the value that's quoted.
  So if it's the declared request that has the no-break space, the reason still seems to contradict itself.

## Rules that must always hold
1. If my table leaves out any valid applicant, I'm told of a gap that includes them.
2. If two rows with different outcomes both apply to any valid applicant, I'm told of that pair.
3. There are no false alarms. Every example is a valid applicant who really has that problem, and
   rows that overlap and agree are fine.
4. Nobody is classified by a table that has a gap or a conflict.
5. A table that's read passes exactly when every valid applicant has a row that applies, and all that
   apply agree. That's their outcome. Their line cites just those rows, and names every other row that
   they match as set aside.
6. Reordering the rows changes neither whether the table passes, nor which rows apply to anyone, nor
   anyone's outcome.
7. An applicant with a value that the table doesn't declare is reported, and never given an outcome.
8. Each applicant in the file gets one line, with their own decision. The count and the exit code
   agree with those lines.
9. A `Who:` line describes just the applicants who have that problem.
10. A table means what README.md says it does, and none of its rows is dropped or misread.
11. No file makes the check crash or go on forever, given enough memory.
12. If anyone is classified, no two lines that look like applicants were read as one row, and none was
    read as part of a header that spans lines.
13. A row that spans lines is one applicant, cited by its first line, unless rule 12 refuses the file.
    That rule never refuses a file in which no row spans lines.
14. Giving way leaves nobody out: whoever matches a row has a row that applies to them.
15. A file whose header is accepted with commas is read with commas, whatever semicolons it has.
16. An applicant's outcome doesn't depend on which separator their file uses.
17. Nobody is classified while a declared request that their requests cell lacks stands alone in the
    ignored cell after it.
18. No line of a table that starts with `#` gives anyone an outcome.
19. Every repeated name is pointed out once, with all its lines, and no other name is.

## Other rules that a user would notice
- Decided by the owner: an invalid applicant doesn't stop the others from being classified.
- Decided by the owner: study years are numbers. A foundation year can be year 0.
- Decided by the owner: any mix of the declared requests is valid, so a table has to cover every mix.
- Decided by the owner: the check never gives up at a limit. README.md warns that it can be slow.
- Decided by the owner: a header on one line is read, even if it looks like an applicant.
- Decided by the owner: a line is cut at its file's own separator to see whether it looks like an
  applicant. The rule on stray quotes and the warning about fallbacks stay as README.md gives them.
- Both files are UTF-8. A byte-order mark and CR LF line endings are accepted.
- Years and ages are whole numbers from 0 up. A declaration may have holes, as in `1..4, 6`, but
  each of its ranges needs both ends. `requests:` may be left empty.
- Every number, request and outcome that a row names has to be declared. A range may step over a
  hole.
- A row can't leave a condition blank, or have a request both required and absent. So every row
  matches someone.
- Names are compared exactly, including their case. A name in a table can have spaces, but can't be
  `*` or contain `,` `;` `|` `//`, a direction mark or a control character other than a tab. A
  request's name can't start with `no `.
- A comment needs a line of its own. One with another kind of line break inside it, such as a lone CR
  or U+2028, is refused.
- Every faulty row is reported at once, with its first mistake. A row that repeats an earlier row's
  name is faulty, even if that row is too. A mistake above the rows is reported alone.
- A `gives way to` cell may name a row twice. It can't have a blank item, or `*` among names.
- A faulty row can still be named, and is a fallback if its sixth and last cell is `*`. If rows share a
  name, it means the first of them.
- An example has the lowest year, then the lowest age, then the fewest requests that show the problem.
- "Asks for nothing" means no requests. In a `Who:` line or an example, a request is shown in quotes
  if it's called `nothing`, has the word `or` or starts with a quote. Its own quotes are then doubled.
- Gaps are listed by year and then age, and don't depend on the order of the rows. They aren't always
  the fewest possible. Conflicts are listed by their later row, and matching rows in table order.
- The file of applicants isn't opened unless the table passes.
- Its column titles may be in any case, and its blank rows are skipped. Commas and semicolons both
  separate requests, but the one that separates the file's columns does so only inside a quoted cell.
- A header that's badly quoted with semicolons has no titles that way, so the file is judged with commas.
- A row is blank by the file's own separator. So with semicolons, `,,,` is a row with one cell.
- A blank name is invalid.
- A year or age that can't be read is quoted with the spaces around it, so their codes are given too.
  A request is quoted without them.
- A control character or a direction mark in an applicant's cells is printed as `�`. Tabs are kept.
- An applicant's row with the wrong number of cells spoils only that applicant. A faulty header or
  broken quoting refuses the whole file. Only the first reason to refuse a file is reported.
- For a line to look like an applicant, a whole number is digits alone, however many. So `-1`, `1.5`
  and `"18"` aren't whole numbers. Only LF or CR LF ends a line, even inside a quoted cell.
