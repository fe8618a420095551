#!/bin/sh
# Tests the output and exit codes of the built program, $PROGRAM. It runs in an empty folder.
set -eu

# Runs a command, saves what it prints in the files out and err, and checks its exit code.
expect_exit() {
  expected_code=$1
  shift
  code=0
  "$@" > out 2> err || code=$?
  if [ "$code" != "$expected_code" ]; then
    echo "$*: expected exit code $expected_code, but got $code: $(cat err)"
    exit 1
  fi
}

expect_text() {
  grep -qF -- "$2" "$1" || { echo "expected '$2' in $1, but got: $(cat "$1")"; exit 1; }
}

echo 'the quick brown fox jumps over a lazy dog and then runs home' > in
expect_exit 0 "$PROGRAM" in --out new --seed 1
expect_text new/sheet-1.svg 'the quick brown fox'

mkdir empty
expect_exit 0 "$PROGRAM" --out empty/ --seed 1 < in
diff -r new empty

expect_exit 3 "$PROGRAM" in --out new --seed 2
diff -r new empty

expect_exit 3 "$PROGRAM" in --out .
expect_text err "ends in the folder's name"
expect_exit 3 "$PROGRAM" in --out no/such
expect_text err 'The folder above it has to exist'

expect_exit 1 "$PROGRAM" in --out short --level expert
expect_text err 'room for 7 mistakes'

expect_exit 2 "$PROGRAM" missing --out other
expect_text err 'no such file or folder'

expect_exit 0 "$PROGRAM" --help
expect_text out usage

# This is far longer than any passage that a visitor would read.
seq 10000 > long
expect_exit 0 "$PROGRAM" long --out large --level expert --seed 1
expect_text large/sheet-1.svg '10000</text>'
expect_exit 0 "$PROGRAM" --verse long --out poem --level expert --seed 1
expect_text out '(expert · verse · seed 1)'
[ "$(grep -c '>10000</text>' poem/sheet-1.svg)" = 2 ] || { echo "line 10000 is wrong"; exit 1; }

# The largest set, of a passage that's still far too long.
seq 2000 > long
expect_exit 0 "$PROGRAM" long --out class --level expert --seed 1 --count 60
expect_text class/60-sheet-1.svg '2000</text>'
expect_text class/librarian.html 'Puzzle 60 · Hint 3'
