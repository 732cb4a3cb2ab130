#!/bin/sh
# Makes sets with the built program, $PROGRAM, in an empty folder.
set -eu

# Runs it with the options after the first argument, which is the exit code to expect.
expect_exit() {
  expected=$1
  shift
  status=0
  "$PROGRAM" "$@" || status=$?
  [ $status -eq "$expected" ]
}

# The largest set has the puzzles that it always has, as in test/seeds.sh.
"$PROGRAM" --seed 1 --count 100 --sheet sheets.html --key keys.html > dots 2> /dev/null
[ "$(cksum < dots | cut -d ' ' -f 1)" = 1541956597 ]
[ "$(grep -c '<section>' sheets.html) $(grep -c '<section>' keys.html)" = "100 17" ]

# No seed finds a puzzle here.
expect_exit 1 --width 1 --height 1 --count 3 --sheet absent.html > output 2>&1
[ "$(cat output)" = "swirls: found only 0 of 3 different puzzles; try a roomier board or another seed" ]
[ ! -e absent.html ]

# Lost keys are made again from the sheets' file alone.
"$PROGRAM" --seed 1 --count 5 --grade mixed --paper letter --per-page 4 \
  --sheet sheets.html --key keys.html > /dev/null 2>&1
options=$(sed -n 's/.*data-options="\([^"]*\)".*/\1/p' sheets.html)
"$PROGRAM" $options --key again.html > /dev/null 2>&1
cmp again.html keys.html

# A document on standard output takes the place of the dots.
"$PROGRAM" $options --sheet /dev/stdout 2> /dev/null | cmp - sheets.html
"$PROGRAM" $options --key /dev/stdout --sheet again.html 2> /dev/null | cmp - keys.html
cmp again.html sheets.html

# Nothing comes out if the set's line, the file or the stream can't be written.
expect_exit 3 $options --sheet absent.html > output 2> /dev/full
expect_exit 3 $options --sheet /dev/stdout --key missing/keys.html >> output 2> /dev/null
expect_exit 3 $options --sheet /dev/full --key absent.html >> output 2> /dev/null
[ ! -e absent.html ]
[ ! -s output ]
