#!/bin/sh
# Tests the output and exit codes of the built program, $PROGRAM. It runs in an empty folder.
set -eu

# Runs a command, saves what it prints in the files out and err, and checks its exit code.
expect_exit() {
  expected_code=$1
  shift
  code=0
  "$@" > out 2> err || code=$?
  if [ "$code" != "$expected_code" ]; then
    echo "$*: expected exit code $expected_code, but got $code: $(cat err)"
    exit 1
  fi
}

expect_text() {
  grep -qF -- "$2" "$1" || { echo "expected '$2' in $1, but got: $(cat "$1")"; exit 1; }
}

example="$(dirname "$0")/../examples/farmhouse.txt"
expect_exit 1 "$PROGRAM" --compare "$example"
expect_text out 'The old reader gave 12.85 m².'
expect_text out 'pantry: UNRESOLVED'
expect_text out 'Resolved: 2 of 3 rooms, with 30.37 m² of floor.'

printf 'room attic A B C\nwall A B 3000\nwall B C 4000\nwall C A 5000\n' > notes
expect_exit 0 "$PROGRAM" --json < notes
expect_text out '"area_mm2":6000000'

expect_exit 2 "$PROGRAM" missing
expect_text err 'no such file or folder'

expect_exit 2 "$PROGRAM" --jsno notes
expect_exit 2 "$PROGRAM" notes notes

expect_exit 0 "$PROGRAM" --help
expect_text out usage
expect_text out '--tape MM'
