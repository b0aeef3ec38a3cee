#!/bin/sh
# Tests the output and exit codes of the built program, $PROGRAM. It runs in an empty folder.
set -eu

# Runs a command, saves what it prints in the files out and err, and checks its exit code.
expect_exit() {
  expected_code=$1
  shift
  code=0
  "$@" > out 2> err || code=$?
  if [ "$code" != "$expected_code" ]; then
    echo "$*: expected exit code $expected_code, but got $code: $(cat err)"
    exit 1
  fi
}

expect_text() {
  grep -qF -- "$2" "$1" || { echo "expected '$2' in $1, but got: $(cat "$1")"; exit 1; }
}

# The best known Toom-3 sequence, and the same output on each run, however the threads are timed.
expect_exit 0 "$PROGRAM" 3 3 --shift 1
expect_text out 'Untangle (8 additions, 3 shifts, 1 division)'
mv out first
expect_exit 0 "$PROGRAM" 3 3 --shift 1
diff first out

# Which searches share a cache depends on the number of cores, and the output mustn't.
expect_same_on_any_cores() {
  expect_exit 0 env STET_CORES=1 "$PROGRAM" "$@"
  mv out first
  expect_exit 0 env STET_CORES=7 "$PROGRAM" "$@"
  diff first out
}

expect_same_on_any_cores 5 4 --buffers 3
expect_same_on_any_cores 3 4 --shift 1000000 --divide 3 --buffers 2 --budget 75197879
expect_same_on_any_cores 6 5 --add-shifted 3 --add-multiple 4 --buffers 2

expect_exit 0 "$PROGRAM" 3 2 --time --words 1000
expect_text out 'operands of 3000 x 2000 words'
expect_text out measured

expect_exit 0 "$PROGRAM" 5 5 --add-shifted 2 --add-multiple 3 --time --words 1000
expect_text out measured

expect_exit 1 "$PROGRAM" 32 32
expect_text err 'too large for the search'

expect_exit 0 "$PROGRAM" --help
expect_text out usage

# With no moves to share out, more buffers than it can use leave the plain recipe as it is.
expect_exit 0 "$PROGRAM" 2 2 --budget 0 --points 0,1,inf --buffers 4
diff - out <<'END'
Toom-Cook recipe for 2 x 2 pieces, at inf,0,1

Split into pieces of n words, where X = 2^(64n)
  a = a0 + a1*X
  b = b0 + b1*X

Evaluate a (1 addition, 0 shifts, 0 divisions)
  u0 = a0 + a1

Evaluate b (1 addition, 0 shifts, 0 divisions)
  v0 = b0 + b1

Multiply
  w0 = a1 * b1     # at inf
  w1 = a0 * b0     # at 0
  w2 = u0 * v0     # at 1

Untangle (2 additions, 0 shifts, 0 divisions)
  w2 = w2 - w0
  w2 = w2 - w1

Assemble
  a*b = w1 + w2*X + w0*X^2

Widths
  u0  n words + 1 bit
  v0  n words + 1 bit
  w0  2n words
  w1  2n words
  w2  2n words + 2 bits

Search
  Tried 0 moves on 1 set of points.
  The winner costs 12n to evaluate and untangle, with 0 temporaries.

Checks
  Verified for all operands: the answer is right, no division leaves a remainder, and every
  value fits its width.
  Ran on 16 pairs of operands of 32 x 32 words, and matched schoolbook multiplication.

Estimate
  Schoolbook costs 16n^2, and the recipe 12n^2 + 32n + 18.
  The recipe wins from n = 9, which is operands of 18 x 18 words.

    n      words  schoolbook  recipe  speedup
    2      4 x 4          64     130    0.49x
    4      8 x 8         256     338    0.76x
    8    16 x 16        1024    1042    0.98x
   16    32 x 32        4096    3602    1.14x
   32    64 x 64       16384   13330    1.23x
   64  128 x 128       65536   51218    1.28x
  128  256 x 256      262144  200722    1.31x
  256  512 x 512     1048576  794642    1.32x
END
