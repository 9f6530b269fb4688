#!/bin/sh
# Tests the output and exit codes of the built program, $PROGRAM. It runs in an empty folder.
set -eu
here=$(dirname "$0")

# Runs a command, saves what it prints in the files out and err, and checks its exit code.
expect_exit() {
  expected_code=$1
  shift
  code=0
  "$@" > out 2> err || code=$?
  if [ "$code" != "$expected_code" ]; then
    echo "$*: expected exit code $expected_code, but got $code: $(cat err)"
    exit 1
  fi
}

expect_text() {
  grep -qF -- "$2" "$1" || { echo "expected '$2' in $1, but got: $(cat "$1")"; exit 1; }
}

expect_exit 0 "$PROGRAM" "$here/../example" --from 2026-10-01 --to 2026-12-31
diff "$here/example.out" out

# README.md shows that report's summary.
sed -n '/^    Deliveries due/,/^    Dent/{s/^    //;p;}' "$here/../README.md" > shown
head -n 7 out | diff shown -

expect_exit 2 "$PROGRAM" missing --from 2026-10-01 --to 2026-12-31
expect_text err 'no such file or folder'

mkdir broken
cp "$here"/../example/*.csv broken
ln -sf gone.csv broken/cancellations.csv
expect_exit 2 "$PROGRAM" broken --from 2026-10-01 --to 2026-12-31
expect_text err cancellations.csv

expect_exit 0 "$PROGRAM" --help
expect_text out usage
expect_text out '--floor N'
