#!/bin/sh
# Compares the whole output of the built program, $PROGRAM, with each transcript in outputs/. A
# transcript's first line is its command, and its name says what it shows.
set -eu

for transcript in "$(dirname "$0")"/outputs/*.txt; do
  read -r _prompt _program arguments < "$transcript"
  echo "\$ toom $arguments" > out
  "$PROGRAM" $arguments >> out
  diff -u "$transcript" out
done
