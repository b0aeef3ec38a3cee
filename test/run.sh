#!/bin/sh
# Tests the output and exit codes of the built program, $PROGRAM. It runs in an empty folder.
set -eu

# Runs a command, saves what it prints in the files out and err, and checks its exit code.
expect_exit() {
  expected_code=$1
  shift
  code=0
  "$@" > out 2> err || code=$?
  if [ "$code" != "$expected_code" ]; then
    echo "$*: expected exit code $expected_code, but got $code: $(cat err)"
    exit 1
  fi
}

expect_text() {
  grep -qF -- "$2" "$1" || { echo "expected '$2' in $1, but got: $(cat "$1")"; exit 1; }
}

# The best known Toom-3 sequence, and the same output on each run, however the threads are timed.
expect_exit 0 "$PROGRAM" 3 3 --shift 1
expect_text out 'Untangle (8 additions, 3 shifts, 1 division)'
mv out first
expect_exit 0 "$PROGRAM" 3 3 --shift 1
diff first out

# Which searches share a cache depends on the number of cores, and the output mustn't.
expect_same_on_any_cores() {
  expect_exit 0 env STET_CORES=1 "$PROGRAM" "$@"
  mv out first
  expect_exit 0 env STET_CORES=7 "$PROGRAM" "$@"
  diff first out
}

expect_same_on_any_cores 5 4 --buffers 3
expect_same_on_any_cores 3 4 --shift 1000000 --divide 3 --buffers 2 --budget 75197879
expect_same_on_any_cores 6 5 --add-shifted 3 --add-multiple 4 --buffers 2

expect_exit 0 "$PROGRAM" 3 2 --time --words 1000
expect_text out 'operands of 3000 x 2000 words'
expect_text out measured

expect_exit 0 "$PROGRAM" 5 5 --add-shifted 2 --add-multiple 3 --time --words 1000
expect_text out measured

expect_exit 0 "$PROGRAM" 4 4 --word-bits 60 --add-shifted 2 --add-multiple 4 --time
expect_text out measured

expect_exit 1 "$PROGRAM" 32 32
expect_text err 'too large for the search'

expect_exit 0 "$PROGRAM" --help
expect_text out usage
