#!/bin/sh
# Tests the output and exit codes of the built program, $PROGRAM. It runs in an empty folder.
set -eu

# Runs a command, saves what it prints in the files out and err, and checks its exit code.
expect_exit() {
  expected_code=$1
  shift
  code=0
  "$@" > out 2> err || code=$?
  if [ "$code" != "$expected_code" ]; then
    echo "$*: expected exit code $expected_code, but got $code: $(cat err)"
    exit 1
  fi
}

expect_text() {
  grep -qF -- "$2" "$1" || { echo "expected '$2' in $1, but got: $(cat "$1")"; exit 1; }
}

printf 'input a\nx = a a\n' > bad.tensor
expect_exit 1 "$PROGRAM" bad.tensor
expect_text err 'bad.tensor:2:7: expected an operator'

expect_exit 2 "$PROGRAM" missing
expect_text err 'no such file or folder'

expect_exit 0 "$PROGRAM" --help
expect_text out usage

printf 'input a\noutput x\nx = a\n' > formulas.tensor
expect_exit 2 "$PROGRAM" -o formulas.tensor < formulas.tensor
expect_text err '--out is the formula file'
expect_text formulas.tensor 'x = a'
