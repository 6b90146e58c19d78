#!/bin/sh
# Tests the output and exit codes of the built program, $PROGRAM. It runs in an empty folder.
set -eu

# Runs a command, saves what it prints in the files out and err, and checks its exit code.
expect_exit() {
  expected_code=$1
  shift
  code=0
  "$@" > out 2> err || code=$?
  if [ "$code" != "$expected_code" ]; then
    echo "$*: expected exit code $expected_code, but got $code: $(cat err)"
    exit 1
  fi
}

expect_text() {
  grep -qF -- "$2" "$1" || { echo "expected '$2' in $1, but got: $(cat "$1")"; exit 1; }
}

printf 'standard A limit 10N\nbay west weight 10N on A:1\n' > layout
expect_exit 0 "$PROGRAM" layout
expect_text out 'PASS: every leg is within its limit.'

# A report that can't be written is never a pass.
if [ -w /dev/full ]; then
  expect_exit 3 sh -c '"$PROGRAM" layout > /dev/full'
  expect_text err 'the report is incomplete'
  expect_exit 101 sh -c '"$PROGRAM" --help > /dev/full'
fi

echo 'bay east weight 0.001N on A:1' >> layout
expect_exit 1 "$PROGRAM" - < layout
expect_text out 'FAIL: 1 leg is overloaded: A'

expect_exit 2 "$PROGRAM" missing
expect_text err 'no such file or folder'

expect_exit 0 "$PROGRAM" --help
expect_text out usage
