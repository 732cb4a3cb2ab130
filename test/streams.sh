#!/bin/bash
# Sends pictures to real streams with the built program, $PROGRAM, in an empty folder.
set -eu

"$PROGRAM" --seed 3 --sheet sheet.svg --key key.svg > /dev/null 2>&1
mkdir kept
echo old > kept/old.svg
ln -s /dev/stdout link
mkfifo pipe

# Descriptor 5 is a pipe whose reader has gone.
exec 5> >(:)
wait $!

# Expects this exit code from a run with these options, and no change in kept/.
expect_failure() {
  expected=$1
  shift
  status=0
  timeout 60 "$PROGRAM" --seed 3 "$@" 2> errors || status=$?
  if [ $status -ne "$expected" ] || [ "$(ls -A kept) $(cat kept/old.svg)" != "old.svg old" ]; then
    echo "With $*, it exits with $status, or changes a file." >&2
    exit 1
  fi
}

for streamed in sheet key; do
  if [ $streamed = sheet ]; then saved=key; else saved=sheet; fi

  # Nothing is sent if the file can't be saved. Opening the pipe would hang, as it has no reader.
  for stream in /dev/stdout link /dev/stderr /dev/fd/3 pipe; do
    for file in missing/k.svg kept; do
      expect_failure 3 --$streamed $stream --$saved $file > sent 3> third
      if [ -s sent ] || grep -q '<svg' errors third || ! grep -q $file errors; then
        echo "The $streamed goes to $stream, though $file can't be saved." >&2
        exit 1
      fi
    done
  done

  # Nothing is saved if the stream fails.
  for file in kept/old.svg kept/new.svg; do
    expect_failure 3 --$streamed /dev/full --$saved $file
    expect_failure 3 --$streamed /dev/stdout --$saved $file > /dev/full
    expect_failure 3 --$streamed /dev/stdout --$saved $file >&5
    expect_failure 3 --$streamed /dev/fd/5 --$saved $file
  done

  # Otherwise both pictures arrive.
  timeout 60 cat pipe > sent &
  "$PROGRAM" --seed 3 --$streamed pipe --$saved other.svg > /dev/null 2>&1
  wait $!
  cmp sent $streamed.svg
  cmp other.svg $saved.svg

  "$PROGRAM" --seed 3 --$streamed /dev/stdout --$saved /dev/fd/3 > sent 2> /dev/null 3> third
  cmp sent $streamed.svg
  cmp third $saved.svg
done

# One stream can't take both pictures.
expect_failure 2 --sheet /dev/stdout --key link > sent
[ ! -s sent ]

# If only printing the dots fails, both pictures stay saved.
expect_failure 3 --sheet full-sheet.svg --key full-key.svg > /dev/full
expect_failure 141 --sheet closed-sheet.svg --key closed-key.svg >&5
for picture in sheet.svg key.svg; do
  cmp full-$picture $picture
  cmp closed-$picture $picture
done
