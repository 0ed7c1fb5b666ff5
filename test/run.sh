#!/bin/sh
# Tests the output and exit codes of the built program, $PROGRAM. It runs in an empty folder.
set -eu

# Runs a command, saves what it prints in the files out and err, and checks its exit code.
expect_exit() {
  expected_code=$1
  shift
  code=0
  "$@" > out 2> err || code=$?
  if [ "$code" != "$expected_code" ]; then
    echo "$*: expected exit code $expected_code, but got $code: $(cat err)"
    exit 1
  fi
}

expect_text() {
  grep -qF -- "$2" "$1" || { echo "expected '$2' in $1, but got: $(cat "$1")"; exit 1; }
}

example="$(dirname "$0")/../examples/village.plan"
expect_exit 0 "$PROGRAM" "$example"
expect_text out 'Recommended: Balanced'

# README.md shows that whole report.
readme="$(dirname "$0")/../README.md"
sed -n '/^    Capacity: /,/^    Recommended: /{s/^    //;p;}' "$readme" | diff - out

expect_exit 0 "$PROGRAM" "$(dirname "$0")/../examples/prices.plan"
expect_text out 'Recommended: Cautious'

expect_exit 0 "$PROGRAM" "$(dirname "$0")/../examples/margin.plan"
expect_text out "Recommended: Cautious (a change isn't worth it)"

sed 's/levels 5-9 /levels 6-9 /' "$example" > gap.plan
expect_exit 1 "$PROGRAM" gap.plan
expect_text err 'this table has no row for level 5'

expect_exit 2 "$PROGRAM" missing
expect_text err 'no such file or folder'

# Every write to /dev/full fails, as on a full disk.
expect_exit 3 sh -c '"$PROGRAM" "$1" > /dev/full' sh "$example"
expect_text err 'release-odds: the output is incomplete'

expect_exit 0 "$PROGRAM" --help
expect_text out usage
