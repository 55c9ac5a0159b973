#!/bin/sh
# Tests the output and exit codes of the built program, $PROGRAM. It runs in an empty folder.
set -eu

# Runs a command, saves what it prints in the files out and err, and checks its exit code.
expect_exit() {
  expected_code=$1
  shift
  code=0
  "$@" > out 2> err || code=$?
  if [ "$code" != "$expected_code" ]; then
    echo "$*: expected exit code $expected_code, but got $code: $(cat err)"
    exit 1
  fi
}

expect_text() {
  grep -qF -- "$2" "$1" || { echo "expected '$2' in $1, but got: $(cat "$1")"; exit 1; }
}

printf 'bridge B\ndate 2020-01-01\n' > in
expect_exit 0 "$PROGRAM" -t 50 in
expect_text out 'B: 1 inspection on 2020-01-01'

expect_exit 1 "$PROGRAM" -t 50 in in
expect_text err 'have the same date'

expect_exit 2 "$PROGRAM" -t 50 missing
expect_text err 'no such file or folder'

# A report that was cut short mustn't pass for a whole one.
if [ -w /dev/full ]; then
  expect_exit 3 sh -c '"$PROGRAM" -t 50 in > /dev/full'
  expect_text err 'the report is incomplete'
fi

expect_exit 0 "$PROGRAM" --help
expect_text out usage
