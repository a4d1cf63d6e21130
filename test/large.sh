#!/bin/sh
# Runs the built program on tables and files far larger than a college's.
set -eu

# A row for each of 4 years, 5 age bands and 128 mixes of 7 requests, apart from the row numbered $1.
make_table() {
  awk -v skipped="$1" 'BEGIN {
    print "year: 1..4\nage: 0..4999999999\nrequests: q0, q1, q2, q3, q4, q5, q6\noutcomes: a, b"
    print "row | year | age | requests | outcome"
    for (row = 0; row < 2560; row++) {
      if (row == skipped) continue
      band = int(row / 128) % 5
      wishes = ""
      for (q = 0; q < 7; q++) wishes = wishes (q ? ", " : "") (int(row / 2 ^ q) % 2 ? "" : "no ") "q" q
      printf "r%d | %d | %d000000000..%d999999999 | %s | %s\n", row, int(row / 640) + 1, band, band,
        wishes, (row % 2 ? "b" : "a")
    }
  }'
}

make_table -1 > whole.table
awk 'BEGIN {
  print "name,year,age,requests"
  for (i = 0; i < 50000; i++) print "P" i "," i % 4 + 1 "," i % 80 ",q" i % 7
}' > applicants.csv
"$PROGRAM" whole.table applicants.csv > out
grep -qxF 'P49999 (line 50001): a, by row r1952' out
grep -qxF 'Classified 50,000 of 50,000 applicants.' out
[ "$(grep -c '^P[0-9]* (line ' out)" = 50000 ]

# The same file with semicolons gets the same listing.
tr , ';' < applicants.csv > semicolons.csv
"$PROGRAM" whole.table semicolons.csv > same
cmp out same

# Everyone is in the file twice.
sed 1d applicants.csv | cat applicants.csv - > twice.csv
{ head -n 5 whole.table; echo 'all | * | * | * | a'; } > one.table
"$PROGRAM" one.table twice.csv > out
[ "$(grep -c '^Repeated name: ' out)" = 50000 ]
grep -qxF 'Repeated name: P49999 (lines 50001, 100001)' out

# One row is missing, and an extra one disagrees with a single other.
make_table 1669 > faulty.table
echo 'extra | 1 | 7 | q0, q1, q2, q3, q4, q5, q6 | a' >> faulty.table
code=0
"$PROGRAM" faulty.table applicants.csv > out || code=$?
[ "$code" = 1 ]
grep -qxF '  Example:  year 3; age 3000000000; asks for q0, q2' out
grep -qxF 'Conflict 1: row r127 (line 133) gives b, but row extra (line 2565) gives a' out
grep -qxF 'The table fails: 1 gap and 1 conflict. Nobody was classified.' out

# Every row names an outcome that isn't declared, and each one is reported.
sed 's/^outcomes: .*/outcomes: c/' whole.table > misspelled.table
code=0
"$PROGRAM" misspelled.table 2> err || code=$?
[ "$code" = 2 ]
[ "$(grep -c "isn't declared" err)" = 2560 ]

# Every applicant has a note with paragraphs.
awk 'NR == 1 { print $0 ",notes"; next } { print $0 ",\"Late, again.\n\nRang twice.\"" }' \
  applicants.csv > noted.csv
"$PROGRAM" whole.table noted.csv > out
grep -qxF 'P49999 (line 149999): a, by row r1952' out
grep -qxF 'Classified 50,000 of 50,000 applicants.' out

# The first and the last applicant have a ditto mark, and everyone else is between them.
for file in applicants.csv semicolons.csv; do
  sed '2s/q0$/"/; $s/q.$/"/' "$file" > dittos.csv
  code=0
  "$PROGRAM" whole.table dittos.csv > out 2> err || code=$?
  [ "$code" = 2 ]
  [ ! -s out ]
  grep -qF 'dittos.csv, line 2: a quote joins the lines from here to line 50001,' err
done

# Each of $1 rows gives way to the next, and the last one to the row named $2.
make_chain() {
  awk -v count="$1" -v last="$2" 'BEGIN {
    print "year: 1..4\nage: 0..9999\nrequests: q0, q1, q2, q3, q4, q5, q6\noutcomes: a, b"
    print "row | year | age | requests | outcome | gives way to"
    for (row = 0; row < count; row++) {
      printf "r%d | * | %d.. | * | %s | %s\n", row, row, (row % 2 ? "b" : "a"),
        (row + 1 < count ? "r" (row + 1) : last)
    }
    print "rest | * | * | * | a | *"
  }'
}

make_chain 3000 '' > chain.table
"$PROGRAM" chain.table applicants.csv > out
[ "$(sed -n 2p out)" = 'Row rest (line 3006) never applies: it always gives way.' ]
grep -qxF 'P3 (line 5): b, by row r3; set aside: r0, r1, r2, rest' out
grep -qxF 'Classified 50,000 of 50,000 applicants.' out

# The first 1,000 rows lead into the loop, but aren't on it.
make_chain 3000 r1000 > loop.table
code=0
"$PROGRAM" loop.table > out 2> err || code=$?
[ "$code" = 2 ]
[ ! -s out ]
[ "$(grep -c 'gives way in a loop' err)" = 2000 ]
head -n 1 err | grep -qF 'line 1006: row "r1000"'

# 25 needs, each with two rows, and with their letters declared first. Each run may take a second.
awk 'BEGIN {
  for (n = 1; n <= 25; n++) {
    letters = letters "letter" n ", "
    needs = needs (n > 1 ? ", " : "") "need" n
  }
  print "year: 1..4\nage: 16..99\nrequests: " letters needs "\noutcomes: a, b"
  print "row | year | age | requests | outcome | gives way to"
  for (row = 0; row < 50; row++) {
    n = int(row / 2) + 1
    printf "r%d | * | * | need%d, %sletter%d | %s | %s\n", row, n, (row % 2 ? "no " : ""), n,
      (row % 2 ? "b" : "a"), (row ? "r" (row - 1) : "")
  }
  gsub(/need/, "no need", needs)
  print "none | * | * | " needs " | a"
}' > needs.table
timeout 1 "$PROGRAM" needs.table > out
grep -qxF 'The table passes: 51 rows, no gaps and no conflicts.' out

sed '$d' needs.table > gap.table
code=0
timeout 1 "$PROGRAM" gap.table > out || code=$?
[ "$code" = 1 ]
grep -qxF 'The table fails: 1 gap and 0 conflicts. Nobody was classified.' out
