#!/bin/sh
# Tries the exit codes of the built program, $PROGRAM. It runs in an empty folder.
set -eu

expect_exit() {
  expected=$1
  shift
  code=0
  "$PROGRAM" "$@" > out 2> err || code=$?
  [ "$code" = "$expected" ] || { echo "$*: exited with $code, not $expected: $(cat err)"; exit 1; }
}

expect_exit 0 --help
grep -q usage out

expect_exit 2

expect_exit 1 missing
grep -q 'no such file or folder' err
