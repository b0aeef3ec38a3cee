#!/bin/sh
# A library author's sweep, which is the load that the program is tuned on. The hashes are of what
# the program printed before it was tuned, so a change that's only for speed has to keep them.
set -eu

expect_output() {
  expected=$1
  shift
  "$PROGRAM" "$@" --budget 100000000 --words 1000 > out
  hash=$(python3 -c 'import hashlib; print(hashlib.sha256(open("out", "rb").read()).hexdigest()[:16])')
  [ "$hash" = "$expected" ] || { echo "$*: the output has changed, to: $(cat out)"; exit 1; }
}

expect_output 79749bbfc4e8ec69 3 3 --buffers 1
expect_output f0f0dedd531851a5 4 3 --buffers 0
expect_output 99572f21be8ee2e4 4 4 --buffers 1
expect_output bdc9bc5e49772ea7 5 5 --buffers 2
expect_output 2ed73e0254941281 6 6 --buffers 1
expect_output 0d607b802c9296b4 7 6 --buffers 0
expect_output 9a5dc284b8842261 8 8 --buffers 4
expect_output 9a524529174465f8 9 8 --buffers 1
