#!/bin/sh
# Runs the built program, $PROGRAM, in an empty folder.
set -eu

# Each grade can be made on a large board, and the reported options make it again.
for grade in easy medium hard; do
  "$PROGRAM" --width 16 --height 12 --grade $grade --seed 1 > first 2> options
  [ "$(wc -l < first)" -eq 25 ]
  "$PROGRAM" $(cat options) > second 2> /dev/null
  cmp first second
done

# Both pictures are well-formed XML, and hold only numbers where numbers belong.
"$PROGRAM" --seed 1 --sheet sheet.svg --key key.svg > /dev/null 2>&1
for picture in sheet.svg key.svg; do
  python3 -c 'import sys, xml.dom.minidom; xml.dom.minidom.parse(sys.argv[1])' $picture
  if grep -qi 'nan\|inf' $picture; then exit 1; fi
done

# A lost key is made again from the sheet's file alone.
"$PROGRAM" $(sed -n 's/.*data-options="\([^"]*\)".*/\1/p' sheet.svg) --key again.svg > /dev/null 2>&1
cmp again.svg key.svg

# Each picture is the same wherever it's sent, by whichever name, through a pipe or into a file.
ln -s /dev/stdout link
for name in /dev/stdout /dev/fd/1 link; do
  "$PROGRAM" --seed 1 --sheet $name --key other.svg 2> /dev/null | cmp - sheet.svg
  cmp other.svg key.svg
  "$PROGRAM" --seed 1 --key $name --sheet other.svg 2> /dev/null | cmp - key.svg
  cmp other.svg sheet.svg
  for picture in sheet key; do
    "$PROGRAM" --seed 1 --$picture $name > redirected 2> /dev/null
    cmp redirected $picture.svg
  done
done

# The dots are still printed if the pictures go anywhere else.
"$PROGRAM" --seed 1 > dots 2> /dev/null
"$PROGRAM" --seed 1 --sheet other.svg --key /dev/null 2> /dev/null | cmp - dots

# If the seed can't be reported, no puzzle comes out, since its key could never be made.
status=0
"$PROGRAM" --sheet unreported.svg > unreported 2> /dev/full || status=$?
[ $status -eq 3 ]
[ ! -e unreported.svg ]
[ ! -s unreported ]

# A closed pipe ends it with SIGPIPE, which a shell reports as 141, after the seed is reported.
python3 - "$PROGRAM" 2> options << 'END'
import os, subprocess, sys
reader, writer = os.pipe()
os.close(reader)
assert subprocess.call(["sh", "-c", '"$0"; exit', sys.argv[1]], stdout=writer) == 141
END
grep -q -e --seed options

# A board of exactly 1600 cells isn't refused. It takes too long to finish here, so it's stopped.
for size in "--width 40 --height 40" "--width 100 --height 16" "--width 16 --height 100"; do
  status=0
  timeout 1 "$PROGRAM" $size --grade hard --seed 1 || status=$?
  [ $status -eq 124 ]
done

# The longest side works in both directions.
"$PROGRAM" --width 100 --height 5 --seed 1 --key wide.svg > wide 2> /dev/null
"$PROGRAM" --width 5 --height 100 --seed 1 --key tall.svg > tall 2> /dev/null
[ "$(wc -l < wide)" -eq 11 ]
[ "$(wc -l < tall)" -eq 201 ]
