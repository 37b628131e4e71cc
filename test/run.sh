#!/bin/sh
# Runs the built program, $PROGRAM, in an empty folder.
set -eu

for grade in easy medium hard; do
  "$PROGRAM" --grade $grade --seed 1 > out
  grep -q "^Key ($grade, " out
done

"$PROGRAM" --help | grep -q usage
