#!/bin/sh
# Tests the command line and the exit codes of the built program, $PROGRAM, in an empty folder.
set -eu

# Runs the program, saves what it prints in the file out, and checks its exit code.
expect_exit() {
  expected_code=$1
  shift
  code=0
  "$PROGRAM" "$@" > out 2>&1 || code=$?
  if [ "$code" != "$expected_code" ]; then
    echo "$*: expected exit code $expected_code, but got $code: $(cat out)"
    exit 1
  fi
}

touch ready
expect_exit 0 --for 100ms exists ready and absent no/such/lock
expect_exit 1 exists ready unless exists ready
expect_exit 124 --timeout 100ms exists later
expect_exit 2 exists
expect_exit 0 --help
expect_exit 2 exists -h
