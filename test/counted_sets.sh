#!/bin/sh
# Has the built program, $PROGRAM, make sets with --count.
set -eu
. "$(dirname "$0")/helpers.sh"

# The largest set has the puzzles that it always has, as in test/stable_seeds.sh.
"$PROGRAM" --seed 1 --count 100 --sheet sheets.html --key keys.html > dots 2> /dev/null
[ "$(checksum < dots)" = 1541956597 ]
[ "$(grep -c '<section>' sheets.html) $(grep -c '<section>' keys.html)" = "100 17" ]

# No seed finds a puzzle here.
expect_exit 1 "$PROGRAM" --width 1 --height 1 --count 3 --sheet absent.html > output 2>&1
[ "$(cat output)" = "swirls: found only 0 of 3 different puzzles; try a roomier board or another seed" ]
[ ! -e absent.html ]
