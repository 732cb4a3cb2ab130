#!/bin/sh
# Runs the built program, $PROGRAM, in an empty folder.
set -eu

# Each grade can be made on a large board, and the reported options make it again.
for grade in easy medium hard; do
  "$PROGRAM" --width 16 --height 12 --grade $grade --seed 1 > first 2> options
  [ "$(wc -l < first)" -eq 25 ]
  "$PROGRAM" $(cat options) > second 2> /dev/null
  cmp first second
done

# Both pictures are well-formed XML, and hold only numbers where numbers belong.
"$PROGRAM" --seed 1 --sheet sheet.svg --key key.svg > /dev/null 2>&1
for picture in sheet.svg key.svg; do
  python3 -c 'import sys, xml.dom.minidom; xml.dom.minidom.parse(sys.argv[1])' $picture
  if grep -qi 'nan\|inf' $picture; then exit 1; fi
done

# A picture that's sent to standard output is the same as one that's saved.
"$PROGRAM" --seed 1 --sheet /dev/stdout 2> /dev/null | cmp - sheet.svg

# If the seed can't be reported, no puzzle comes out, since its key could never be made.
status=0
"$PROGRAM" --sheet unreported.svg > unreported 2> /dev/full || status=$?
[ $status -eq 3 ]
[ ! -e unreported.svg ]
[ ! -s unreported ]

# The longest side works in both directions.
"$PROGRAM" --width 100 --height 5 --seed 1 --key wide.svg > wide 2> /dev/null
"$PROGRAM" --width 5 --height 100 --seed 1 --key tall.svg > tall 2> /dev/null
[ "$(wc -l < wide)" -eq 11 ]
[ "$(wc -l < tall)" -eq 201 ]
