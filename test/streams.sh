#!/bin/bash
# Has the built program, $PROGRAM, write to real streams, both good and broken.
set -eu
. "$(dirname "$0")/helpers.sh"

puzzle="--seed 3"
counted="--seed 1 --count 5 --grade mixed --paper letter --per-page 4"
listed="--seeds 1,2,3,4,5 --grade mixed --paper letter --per-page 4"

"$PROGRAM" $puzzle --sheet sheet.svg --key key.svg > /dev/null 2>&1
mkdir kept
echo old > kept/old.svg
ln -s /dev/stdout link
mkfifo pipe

# Descriptor 5 is a pipe whose reader has gone.
exec 5> >(:)
wait $!

# Expects this exit code from a run with these options, and no change in kept/.
expect_kept() {
  if ! expect_exit "$1" timeout 60 "$PROGRAM" $puzzle "${@:2}" 2> errors \
    || [ "$(ls -A kept) $(cat kept/old.svg)" != "old.svg old" ]; then
    echo "With ${*:2}, it has the wrong exit code, or changes a file: $(cat errors)" >&2
    exit 1
  fi
}

for streamed in sheet key; do
  if [ $streamed = sheet ]; then saved=key; else saved=sheet; fi

  # A picture on standard output takes the place of the dots. It's the same by whichever name,
  # through a pipe or into a file.
  for name in /dev/stdout /dev/fd/1 link; do
    "$PROGRAM" $puzzle --$streamed $name --$saved other.svg 2> /dev/null | cmp - $streamed.svg
    cmp other.svg $saved.svg
    "$PROGRAM" $puzzle --$streamed $name > sent 2> /dev/null
    cmp sent $streamed.svg
  done

  # Other streams get their pictures too.
  timeout 60 cat pipe > sent &
  "$PROGRAM" $puzzle --$streamed pipe --$saved beside-pipe.svg > /dev/null 2>&1
  wait $!
  cmp sent $streamed.svg
  cmp beside-pipe.svg $saved.svg

  "$PROGRAM" $puzzle --$streamed /dev/stdout --$saved /dev/fd/3 > sent 2> /dev/null 3> third
  cmp sent $streamed.svg
  cmp third $saved.svg

  # Nothing is sent if the file can't be saved. Opening the pipe would hang, as it has no reader.
  for stream in /dev/stdout link /dev/stderr /dev/fd/3 pipe; do
    for file in missing/k.svg kept; do
      expect_kept 3 --$streamed $stream --$saved $file > sent 3> third
      if [ -s sent ] || grep -q '<svg' errors third || ! grep -q $file errors; then
        echo "The $streamed goes to $stream, though $file can't be saved." >&2
        exit 1
      fi
    done
  done

  # Nothing is saved if the stream fails.
  for file in kept/old.svg kept/new.svg; do
    expect_kept 3 --$streamed /dev/full --$saved $file
    expect_kept 3 --$streamed /dev/stdout --$saved $file > /dev/full
    expect_kept 3 --$streamed /dev/stdout --$saved $file >&5
    expect_kept 3 --$streamed /dev/fd/5 --$saved $file
  done
done

# One stream can't take both pictures.
for name in /dev/stdout link; do
  expect_kept 2 --sheet /dev/stdout --key $name > sent
  [ ! -s sent ]
  grep -q 'name one file' errors
done

# A sheet and a document arrive as they were recorded, and an old key is replaced beside the sheet.
small="--width 6 --height 5 --grade easy --seed 5"
echo old > old-key.svg
"$PROGRAM" $small --key small-key.svg > /dev/null 2>&1
"$PROGRAM" $small --sheet /dev/stdout --key old-key.svg > sent 2> errors
[ "$(checksum < sent) $(cat errors)" = "4109539087 $small" ]
cmp old-key.svg small-key.svg
"$PROGRAM" $small --count 1 --sheet /dev/stdout > sent 2> errors
[ "$(checksum < sent) $(cat errors)" = "3668242086 $small --count 1 --paper a4 --per-page 1" ]

# A set's document on standard output takes the place of the dots too.
for set in "$counted" "$listed"; do
  "$PROGRAM" $set --sheet sheets.html --key keys.html > /dev/null 2>&1
  "$PROGRAM" $set --sheet /dev/stdout 2> /dev/null | cmp - sheets.html
  "$PROGRAM" $set --key /dev/stdout 2> /dev/null | cmp - keys.html
  "$PROGRAM" $set --key /dev/stdout --sheet other.html 2> /dev/null | cmp - keys.html
  cmp other.html sheets.html
done

# Nothing of a set comes out if its file or its stream fails.
expect_exit 3 "$PROGRAM" $counted --sheet /dev/stdout --key missing/keys.html > sent 2> /dev/null
expect_exit 3 "$PROGRAM" $counted --sheet /dev/full --key absent >> sent 2> /dev/null
[ ! -e absent ]
[ ! -s sent ]

# If the recipe can't be reported, nothing comes out, since its key could never be made.
for options in "" "$counted"; do
  expect_exit 3 "$PROGRAM" $options --sheet absent > sent 2> /dev/full
  [ ! -e absent ]
  [ ! -s sent ]
done

# The dots are still printed if the pictures go anywhere else.
"$PROGRAM" $puzzle > dots 2> /dev/null
"$PROGRAM" $puzzle --sheet other.svg --key /dev/null 2> /dev/null | cmp - dots

# Dots that meet a closed pipe end it with 141, as SIGPIPE does, after the recipe is reported.
expect_exit 141 "$PROGRAM" >&5 2> errors
grep -q -e --seed errors

# If only printing the dots fails, both pictures stay saved.
expect_kept 3 --sheet full-sheet.svg --key full-key.svg > /dev/full
expect_kept 141 --sheet closed-sheet.svg --key closed-key.svg >&5
for picture in sheet.svg key.svg; do
  cmp full-$picture $picture
  cmp closed-$picture $picture
done
