#!/bin/sh
# A library author's sweep, which is the load that the program is tuned on. The hashes are of what it
# prints, so a change that's only for speed has to keep them.
set -eu

expect_output() {
  expected=$1
  shift
  "$PROGRAM" "$@" --budget 100000000 --words 1000 > out
  hash=$(python3 -c 'import hashlib; print(hashlib.sha256(open("out", "rb").read()).hexdigest()[:16])')
  [ "$hash" = "$expected" ] || { echo "$*: the output has changed, to: $(cat out)"; exit 1; }
}

expect_output 00d5530dbcf88a57 3 3 --buffers 1
expect_output 67d2322a3110789a 4 3 --buffers 0
expect_output f5a2be8504fb0b32 4 4 --buffers 1
expect_output c991a421ff831e7d 5 5 --buffers 2
expect_output a478e5a7edbf53b9 6 6 --buffers 1
expect_output 4b748b81a758a182 7 6 --buffers 0
expect_output ccc4fb1ec500a885 8 8 --buffers 4
expect_output 7fd9fda7a47ddba2 9 8 --buffers 1
