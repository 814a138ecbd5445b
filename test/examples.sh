#!/bin/sh
# Runs the built program, $PROGRAM, on the examples, in every size and in yarns from chunky to fine.
set -eu
examples=$(dirname "$0")/../examples

for gauge in '1.2 1.6' '1.8 2.4' '2.2 3' '2,8 3,6' '3.4 4.6'; do
  set -- $gauge
  for size in 2y 4y 6y 8y; do
    "$PROGRAM" "$examples/raglan.knit" --size "$size" --stitches "$1" --rows "$2" > out
    [ "$(grep -c '^Bind off all' out)" = 4 ]
    [ "$(grep -c '^Sew' out)" = 4 ]
  done

  "$PROGRAM" "$examples/cabled-vest.knit" --stitches "$1" --rows "$2" > out
  [ "$(grep -c 'each shoulder with its own ball\.$' out)" -ge 2 ]

  "$PROGRAM" "$examples/aran.knit" --stitches "$1" --rows "$2" > out
  [ "$(grep -c '^  From row .*, the panel is the middle' out)" = 3 ]
done

# The raglan folds its lace, and sews each sleeve to itself.
"$PROGRAM" "$examples/raglan.knit" --size 4y --stitches 2.2 --rows 3 > out
grep -qxF '  Rows 19-74: repeat rows 15-18 14 times. [75]' out
grep -qxF 'Sew the two edges of sleeve rows 1-84 together, 84 rows each.' out

# A pattern that couldn't be written mustn't look as if it had been.
if [ -c /dev/full ]; then
  code=0
  "$PROGRAM" "$examples/cabled-vest.knit" --stitches 2 --rows 3 > /dev/full 2> error || code=$?
  [ "$code" = 3 ]
  grep -q '^sweater: the pattern is incomplete' error
fi
