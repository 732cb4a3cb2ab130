#!/bin/sh
# Has the built program, $PROGRAM, make sets with --seeds.
set -eu
. "$(dirname "$0")/helpers.sh"

# The longest list has 100 seeds of 20 digits. These count down, and each makes what it does alone.
seeds=$(seq 599 -1 500 | sed 's/^/18446744073709551/')
list=$(echo $seeds | tr ' ' ,)
shape="--width 8 --height 8 --grade easy"
"$PROGRAM" $shape --seeds "$list" --sheet sheets.html --key keys.html > dots 2> recipe
[ "$(cat recipe)" = "$shape --seeds $list --paper a4 --per-page 1" ]
[ "$(grep -c '<section>' sheets.html) $(grep -c '<section>' keys.html)" = "100 17" ]
number=0
for seed in $seeds; do
  [ $number -eq 0 ] || echo
  number=$((number + 1))
  printf '%s: ' $number
  "$PROGRAM" $shape --seed "$seed" 2>&1
done | cmp - dots

# On the default board, two of them make mirror images, so that set can't be made.
expect_exit 1 "$PROGRAM" --grade easy --seeds "$list" --sheet absent.html > output 2>&1
[ "$(cat output)" = "swirls: seed 18446744073709551551 repeats the puzzle of seed 18446744073709551597" ]
[ ! -e absent.html ]

# Listing the seeds that a count takes makes the same documents, but for the set's recipe.
layout="--grade mixed --paper letter --per-page 4"
"$PROGRAM" $layout --seed 1 --count 5 --sheet counted.sheets --key counted.keys > counted.dots 2>&1
"$PROGRAM" $layout --seeds 1,2,3,4,5 --sheet listed.sheets --key listed.keys > listed.dots 2>&1
for part in sheets keys dots; do
  sed 's/--seed 1 --count 5/--seeds 1,2,3,4,5/' counted.$part | cmp - listed.$part
done

# One seed makes three puzzles at three grades.
"$PROGRAM" --grade mixed --seeds 7,7,7 > dots 2> recipe
[ "$(checksum < dots)" = 1049566126 ]
[ "$(cat recipe)" = "--width 7 --height 7 --grade mixed --seeds 7,7,7 --paper a4 --per-page 1" ]

# An entry is refused just when --seed would refuse it.
for option in --seed --seeds; do
  for entry in 0 0000000000000000000000001 18446744073709551615; do
    expect_exit 0 "$PROGRAM" $option "$entry" > /dev/null 2>&1
  done

  for entry in '' ' 1' '1 ' +1 -0 -1 1.0 1e3 1_000 0x1 ١ 18446744073709551616; do
    expect_exit 2 "$PROGRAM" $option "$entry" > /dev/null 2>&1
  done
done
