#!/bin/sh
# Tests the output and exit codes of the built program, $PROGRAM. It runs in an empty folder.
set -eu

# Runs a command, saves what it prints in the files out and err, and checks its exit code.
expect_exit() {
  expected_code=$1
  shift
  code=0
  "$@" > out 2> err || code=$?
  if [ "$code" != "$expected_code" ]; then
    echo "$*: expected exit code $expected_code, but got $code: $(cat err)"
    exit 1
  fi
}

expect_text() {
  grep -qF -- "$2" "$1" || { echo "expected '$2' in $1, but got: $(cat "$1")"; exit 1; }
}

cp "$(dirname "$0")"/../examples/* .

expect_exit 0 "$PROGRAM" housing.table applicants.csv
expect_text out 'The table passes'
expect_text out 'Ana Silva (line 2): Main hall, by rows priority, young'

expect_exit 1 "$PROGRAM" draft.table applicants.csv
expect_text out 'The table fails: 2 gaps and 1 conflict.'

expect_exit 0 "$PROGRAM" exceptions.table applicants.csv
expect_text out 'Chen Wei (line 4): Accessible hall, by row access; set aside: quiet, rest'

expect_exit 0 "$PROGRAM" housing.table semicolons.csv
expect_text out 'Silva, Ana (line 2): Main hall, by rows priority, young'
expect_text out 'Classified 3 of 3 applicants.'

echo 'Fay Young,1,15,' >> applicants.csv
expect_exit 3 "$PROGRAM" housing.table applicants.csv
expect_text out 'Classified 5 of 6 applicants.'

expect_exit 2 "$PROGRAM" missing
expect_text err 'no such file or folder'

# Output that's lost mustn't look like a finished run.
if [ -w /dev/full ]; then
  for table in housing.table draft.table; do
    expect_exit 2 sh -c '"$0" "$1" applicants.csv > /dev/full' "$PROGRAM" "$table"
    expect_text err 'the disk is full'
  done
fi

expect_exit 0 "$PROGRAM" --help
expect_text out usage
