#!/bin/sh
# Runs the built program, $PROGRAM, in an empty folder.
set -eu

# Each grade can be made on a large board, and the reported options make it again.
for grade in easy medium hard; do
  "$PROGRAM" --width 16 --height 12 --grade $grade --seed 1 > first 2> options
  [ "$(wc -l < first)" -eq 25 ]
  "$PROGRAM" $(cat options) > second 2> /dev/null
  cmp first second
done
