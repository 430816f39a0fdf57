#!/bin/sh
# Tests the output and exit codes of the built program, $PROGRAM. It runs in an empty folder.
set -eu

# Runs a command, saves what it prints in the files out and err, and checks its exit code.
expect_exit() {
  expected_code=$1
  shift
  code=0
  "$@" > out 2> err || code=$?
  if [ "$code" != "$expected_code" ]; then
    echo "$*: expected exit code $expected_code, but got $code: $(cat err)"
    exit 1
  fi
}

expect_text() {
  grep -qF -- "$2" "$1" || { echo "expected '$2' in $1, but got: $(cat "$1")"; exit 1; }
}

expect_exit 0 "$PROGRAM" --help
expect_text out usage
expect_text out 'fits FIRST SECOND CSV-FILE'

expect_exit 0 "$PROGRAM" columns --help
expect_text out --drop-redundant

expect_exit 0 "$PROGRAM" expand 'income ~ (aid + region)^2 - region'
expect_text out 'income ~ 1 + aid + aid:region'

expect_exit 2 "$PROGRAM" expand 'income ~ (aid'
expect_text err 'this ( is never closed'

code=0
"$PROGRAM" expand a > /dev/full 2> err || code=$?
expect_text err 'the output is incomplete'
[ "$code" = 3 ]
