#!/bin/sh
# Runs the built program, $PROGRAM, in an empty folder. audit.py checks what the pictures show.
set -eu

# The largest kind of riddle, from the seeds at each end of the range, is the same every time.
for seed in -9223372036854775808 9223372036854775807; do
  "$PROGRAM" --grade hard --fruit-only --distraction --seed $seed --out class/monday > first
  "$PROGRAM" -fd -g hard -s $seed -o class/tuesday > second
  grep -q '^Key (hard, ' first
  cmp first second
  test -s "class/monday/hard-$seed-f-d-riddle.svg"
  test -s "class/monday/hard-$seed-f-d-key.svg"

  "$PROGRAM" --grade hard --fruit-only --distraction --extra --seed $seed --out class/monday > first
  "$PROGRAM" -fdx -g hard -s $seed -o class/tuesday > second
  cmp first second
  test -s "class/monday/hard-$seed-f-d-x-riddle.svg"
done

# So is the largest worksheet.
"$PROGRAM" --worksheet 0,0,12 --fruit-only --distraction --seed 999999 --out class/monday > first
"$PROGRAM" -fdw 0,0,12 -s 999999 -o class/tuesday > second
grep -q '^No. 12 (hard-' first
cmp first second

diff -r class/monday class/tuesday
"$PROGRAM" --help | grep -q usage

# The folder may be a link to another place, as one to a shared drive is.
mkdir home drive
ln -s ../drive home/Shared
(cd home && "$PROGRAM" --seed 7 --out Shared > /dev/null)
test -s drive/easy-7-riddle.svg
test -s drive/easy-7-key.svg

# Its name may end as a picture's does.
ln -s ../drive home/pics.svg
(cd home && "$PROGRAM" -s 8 -o pics.svg && "$PROGRAM" -w 2,1,0 -s 12 -o pics.svg/monday) > /dev/null
test -s drive/easy-8-riddle.svg
test -s drive/monday/worksheet-12-e2-m1-h0-pupils.svg
