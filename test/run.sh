#!/bin/sh
# Tests the output and exit codes of the built program, $PROGRAM. It runs in an empty folder.
set -eu

# Runs a command, saves what it prints in the files out and err, and checks its exit code.
expect_exit() {
  expected_code=$1
  shift
  code=0
  "$@" > out 2> err || code=$?
  if [ "$code" != "$expected_code" ]; then
    echo "$*: expected exit code $expected_code, but got $code: $(cat err)"
    exit 1
  fi
}

expect_text() {
  grep -qF -- "$2" "$1" || { echo "expected '$2' in $1, but got: $(cat "$1")"; exit 1; }
}

here=$(dirname "$0")
cp -R "$here/../example" example

expect_exit 0 "$PROGRAM" plan example --today 2027-01-08
diff "$here/example-plan.txt" out

expect_exit 0 "$PROGRAM" write example --out packs --today 2027-01-08
expect_text packs/2027-01-29-letters.html 'Luis &amp; Marta Reyes'
expect_exit 3 "$PROGRAM" write example --out packs --today 2027-01-08

expect_exit 0 "$PROGRAM" sent example packs/2027-01-29-letters.html --today 2027-01-29
expect_text out 'Recorded 3 notices.'
expect_text example/sent.csv 'Luis & Marta Reyes'
expect_exit 0 "$PROGRAM" sent example packs/2027-01-08-letters.html --today 2027-01-29
expect_text err 'went out late'
expect_exit 2 "$PROGRAM" sent missing packs/2027-01-29-letters.html --today 2027-01-29
expect_exit 2 "$PROGRAM" sent packs packs/2027-01-29-letters.html --today 2027-01-29
expect_text err 'no jobs.csv'
[ ! -e packs/sent.csv ]

# Like the other files, sent.csv can't be a link that leads out of its folder.
rm example/sent.csv
: > elsewhere
ln -s ../elsewhere example/sent.csv
expect_exit 2 "$PROGRAM" plan example --today 2027-01-08
expect_exit 3 "$PROGRAM" sent example packs/2027-01-29-letters.html --today 2027-01-29
[ ! -s elsewhere ]

expect_exit 2 "$PROGRAM" plan missing
expect_text err 'no such file or folder'

expect_exit 0 "$PROGRAM" --help
expect_text out usage
