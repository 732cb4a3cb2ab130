#!/bin/sh
# Checks that $PROGRAM's pictures are well-formed XML, and hold only numbers where numbers belong.
set -eu

"$PROGRAM" --seed 1 --sheet sheet.svg --key key.svg > /dev/null 2>&1
for picture in sheet.svg key.svg; do
  python3 -c 'import sys, xml.dom.minidom; xml.dom.minidom.parse(sys.argv[1])' $picture
  if grep -qi 'nan\|inf' $picture; then exit 1; fi
done
