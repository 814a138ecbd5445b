#!/bin/sh
# Runs the built program, $PROGRAM, on the widest and longest section at the finest gauge.
set -eu

cat > huge.knit <<'END'
motif lace, plus 1
  k1 yo ssk k1 k2tog yo
  k6
piece sail
  hem: 1 cm long, 600 cm wide
  body: 1000 cm long, 1000 cm wide, to 617 cm wide, in lace
  neck: 300 cm wide, 400 cm deep
END

"$PROGRAM" huge.knit --stitches 10 --rows 10 > out
grep -qxF 'Bind off all 3172 sts, each shoulder with its own ball.' out

"$PROGRAM" huge.knit --stitches 10 --rows 10 --every-row > out
[ "$(grep -c '^  Row ' out)" = 10010 ]
