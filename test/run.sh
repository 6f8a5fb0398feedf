#!/bin/sh
# Tests the output and exit codes of the built program, $PROGRAM. It runs in an empty folder.
set -eu

# Runs a command, saves what it prints in the files out and err, and checks its exit code.
expect_exit() {
  expected_code=$1
  shift
  code=0
  "$@" > out 2> err || code=$?
  if [ "$code" != "$expected_code" ]; then
    echo "$*: expected exit code $expected_code, but got $code: $(cat err)"
    exit 1
  fi
}

expect_text() {
  grep -qF -- "$2" "$1" || { echo "expected '$2' in $1, but got: $(cat "$1")"; exit 1; }
}

examples=$(dirname "$0")/../examples

expect_exit 0 "$PROGRAM" check "$examples/trees.key"
expect_text out '8 couplets and 11 taxa.'

expect_exit 1 "$PROGRAM" check "$examples/flawed.key"
expect_text err "couplet 4 can't be reached from couplet 1"
expect_text err 'a path loops: 2 -> 3 -> 2'

expect_exit 0 "$PROGRAM" identify "$examples/trees.key" foliage=broad arrangement=opposite \
  leaf=compound 'leaflets = in a fan'
printf 'Candidates (1 of 11):\n  Horse chestnut\n' | diff - out

expect_exit 2 "$PROGRAM" check missing
expect_text err 'no such file or folder'

expect_exit 0 "$PROGRAM" --help
expect_text out usage
