#!/bin/sh
# Tests the output and exit codes of the built program, $PROGRAM. It runs in an empty folder.
set -eu

# Runs a command, saves what it prints in the files out and err, and checks its exit code.
expect_exit() {
  expected_code=$1
  shift
  code=0
  "$@" > out 2> err || code=$?
  if [ "$code" != "$expected_code" ]; then
    echo "$*: expected exit code $expected_code, but got $code: $(cat err)"
    exit 1
  fi
}

expect_text() {
  grep -qF -- "$2" "$1" || { echo "expected '$2' in $1, but got: $(cat "$1")"; exit 1; }
}

printf 'bank,rated_wh\nB1,9600\n' > banks.csv
expect_exit 0 "$PROGRAM" learn --banks banks.csv
expect_exit 0 "$PROGRAM" banks
expect_text out '0 to 9,600'

mkdir elsewhere
expect_exit 0 "$PROGRAM" --memory elsewhere/north learn
expect_exit 0 "$PROGRAM" --memory elsewhere/north banks
expect_text out 'No banks are listed.'

expect_exit 1 "$PROGRAM" learn --sites banks.csv
expect_text err 'banks.csv'

expect_exit 2 "$PROGRAM" learn missing
expect_text err 'no such file or folder'

expect_exit 0 "$PROGRAM" --help
expect_text out usage
