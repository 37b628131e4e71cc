#!/bin/sh
# Runs the built program, $PROGRAM, in an empty folder.
set -eu

for grade in easy medium hard; do
  "$PROGRAM" --grade $grade --seed 1 > out
  grep -q "^Key ($grade, " out
done

"$PROGRAM" --help | grep -q usage

"$PROGRAM" --seed 3 --out class/monday > out
test -s class/monday/easy-3-riddle.svg
test -s class/monday/easy-3-key.svg
