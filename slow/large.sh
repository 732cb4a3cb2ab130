#!/bin/sh
# Makes a poster-sized puzzle with the built program, $PROGRAM. It takes about a minute.
set -eu
. "$(dirname "$0")/../test/helpers.sh"

folder=$(mktemp -d)
trap 'rm -r "$folder"' EXIT
"$PROGRAM" --width 40 --height 40 --grade easy --seed 1 --key "$folder/key.svg" > "$folder/dots"

# The key has a storm for every dot.
[ "$(grep -o '●' "$folder/dots" | wc -l)" -eq "$(grep -o '<clipPath' "$folder/key.svg" | wc -l)" ]

# The seed makes the puzzle that it always has, as in test/stable_seeds.sh.
[ "$(checksum < "$folder/dots")" = 1783831166 ]
