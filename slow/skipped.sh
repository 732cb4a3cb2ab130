#!/bin/sh
# Has the built program, $PROGRAM, make sets with a seed whose search gives up, which is slow.
set -eu
. "$(dirname "$0")/../test/helpers.sh"

folder=$(mktemp -d)
trap 'rm -r "$folder"' EXIT
"$PROGRAM" --height 4 --grade hard --seed 4 --count 1 \
  --sheet "$folder/sheets.html" --key "$folder/keys.html" > "$folder/dots" 2> "$folder/recipe"

# Seed 4 is skipped, but still names the set.
[ "$(head -n 1 "$folder/dots")" = "1: --width 7 --height 4 --grade hard --seed 5" ]
grep -q -e '--seed 4 ' "$folder/recipe"
grep -q '>4-1<' "$folder/sheets.html"
grep -q '>4-1<' "$folder/keys.html"

# A listed seed isn't skipped. It's named, with the grade for its place, and nothing is saved.
expect_exit 1 "$PROGRAM" --height 4 --grade mixed --seeds 1,2,4 --sheet "$folder/absent.html" \
  > "$folder/output" 2>&1
[ "$(cat "$folder/output")" = "swirls: seed 4 finds no hard puzzle of 7 by 4" ]
[ ! -e "$folder/absent.html" ]
