#!/bin/sh
# Tests the output and exit codes of the built program, $PROGRAM. It runs in an empty folder.
set -eu

# Runs a command, saves what it prints in the files out and err, and checks its exit code.
expect_exit() {
  expected_code=$1
  shift
  code=0
  "$@" > out 2> err || code=$?
  if [ "$code" != "$expected_code" ]; then
    echo "$*: expected exit code $expected_code, but got $code: $(cat err)"
    exit 1
  fi
}

expect_text() {
  grep -qF -- "$2" "$1" || { echo "expected '$2' in $1, but got: $(cat "$1")"; exit 1; }
}

printf 'order 2\n0 |\n1 | 1\n| 1/2! 1/3\n' > mistyped
expect_exit 1 "$PROGRAM" check mistyped
expect_text out 'The claimed order 2 is NOT confirmed.'

expect_exit 0 "$PROGRAM" repair mistyped
expect_text err 'line 4: b[2] was 1/3, and becomes 1/2'
mv out repaired
expect_exit 0 "$PROGRAM" check repaired
expect_text out 'The claimed order 2 is confirmed.'

# A repair that couldn't be written isn't reported as made.
if [ -w /dev/full ]; then
  expect_exit 2 sh -c '"$PROGRAM" repair mistyped > /dev/full'
  expect_text err "the table wasn't written"
fi

expect_exit 2 "$PROGRAM" check missing
expect_text err 'no such file or folder'

expect_exit 0 "$PROGRAM" conditions 10
expect_text out 'order 10: 719 conditions'

expect_exit 0 "$PROGRAM" --help
expect_text out usage
