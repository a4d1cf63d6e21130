# Notes

## Open questions about the spec
- **Does one invalid applicant stop the others from being classified?** The spec only says that a
  finding in the table stops the run. Here the valid applicants are still classified, each invalid
  one is reported, and the exit code says that some were left out.
- **Are study years always numbers?** Here they are, as ages are. A foundation year can be year 0.
- **Can any requests be made together?** Here an applicant may ask for any mix of the declared
  requests, or for none, so a table has to cover every mix.

## Rules that must always hold
1. If my table leaves out any valid applicant, I'm told of a gap that includes them.
2. If two rows give any valid applicant different outcomes, I'm told of that pair.
3. There are no false alarms. Every example is a valid applicant who really has that problem, and
   rows that overlap and agree are fine.
4. Nobody is classified by a table that has a gap or a conflict.
5. A table that passes gives every valid applicant exactly one outcome, and cites all the rows that
   match them and no others.
6. Reordering the rows changes neither whether the table passes nor anyone's outcome.
7. An applicant with a value that the table doesn't declare is reported, and never given an outcome.
