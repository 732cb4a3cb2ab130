#!/bin/sh
# Has the built program, $PROGRAM, make puzzles on large and long boards.
set -eu
. "$(dirname "$0")/helpers.sh"

# Each grade can be made on a large board, and the reported options make it again.
for grade in easy medium hard; do
  "$PROGRAM" --width 16 --height 12 --grade $grade --seed 1 > first 2> options
  [ "$(wc -l < first)" -eq 25 ]
  "$PROGRAM" $(cat options) > second 2> /dev/null
  cmp first second
done

# A board of exactly 1600 cells isn't refused. It takes too long to finish here, so it's stopped.
for size in "--width 40 --height 40" "--width 100 --height 16" "--width 16 --height 100"; do
  expect_exit 124 timeout 1 "$PROGRAM" $size --grade hard --seed 1
done

# The longest side works in both directions.
"$PROGRAM" --width 100 --height 5 --seed 1 --key wide.svg > wide 2> /dev/null
"$PROGRAM" --width 5 --height 100 --seed 1 --key tall.svg > tall 2> /dev/null
[ "$(wc -l < wide)" -eq 11 ]
[ "$(wc -l < tall)" -eq 201 ]
