#!/bin/sh
# Checks that $PROGRAM still makes the puzzles that these seeds have always made. If it doesn't, the
# key of a sheet that's in use can't be made again, so mend the program and not the checksums.
set -eu
. "$(dirname "$0")/helpers.sh"

status=0
while read -r width height grade first_seed last_seed recorded; do
  options="--width $width --height $height --grade $grade"
  for seed in $(seq "$first_seed" "$last_seed"); do
    "$PROGRAM" $options --seed "$seed" < /dev/null 2> /dev/null || echo "no puzzle"
  done > printouts

  if [ "$(checksum < printouts)" != "$recorded" ]; then
    echo "With $options, a seed from $first_seed to $last_seed makes another puzzle." >&2
    status=1
  fi
done << END
7  7  easy   1 20 3784906184
7  7  medium 1 20 1581256966
7  7  hard   1 4  2781432715
5  6  easy   1 4  1183791404
5  6  medium 1 4  3168096034
5  6  hard   1 4  3807926810
10 8  easy   1 4  1992819636
10 8  medium 1 4  3630594947
10 8  hard   1 4  1631217765
10 10 hard   7 7  4102280423
16 12 easy   2 2  1230621233
16 12 medium 1 2  1371331807
16 12 hard   1 2  1835599647
20 20 hard   6 6  4287854383
2 100 medium 1 1  3360474198
END

exit $status
