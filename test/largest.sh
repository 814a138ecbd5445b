#!/bin/sh
# Runs the built program, $PROGRAM, on the widest and longest section at the finest gauge, and on
# many seams.
set -eu

cat > huge.knit <<'END'
motif lace, plus 1
  k1 yo ssk k1 k2tog yo
  k6
piece sail
  hem: 1 cm long, 600 cm wide
  body: 1000 cm long, 1000 cm wide, to 617 cm wide, in lace
  neck: 300 cm wide, 400 cm deep
END

"$PROGRAM" huge.knit --stitches 10 --rows 10 > out
grep -qxF 'Bind off all 3172 sts, each shoulder with its own ball.' out

"$PROGRAM" huge.knit --stitches 10 --rows 10 --every-row > out
[ "$(grep -c '^  Row ' out)" = 10010 ]

# A panel of 1,250 motifs fills that width, and the edges and the neck cut into it.
cat > panel.knit <<END
motif rope, plus 2
  p2 c4f
  p2 k4
piece sail
  body: 1000 cm long, 1000 cm wide, to 617 cm wide, panel $(printf 'rope %.0s' $(seq 1250))
  neck: 300 cm wide, 400 cm deep
END

"$PROGRAM" panel.knit --stitches 10 --rows 10 > out
grep -qxF '  From row 1, the panel is the middle 10000 sts, with 1 on each side.' out
grep -qxF 'Bind off all 3172 sts, each shoulder with its own ball.' out

# The thinnest stripes, the thinnest that fold, and the widest.
for case in '1 10000' '4 2500' '10000 1'; do
  set -- $case
  sed "s/in lace/in lace, stripes navy $1 white $1/" huge.knit > striped.knit
  "$PROGRAM" striped.knit --stitches 10 --rows 10 > out
  [ "$(grep -c '^  Change to' out)" = "$2" ]
  grep -qxF 'Bind off all 3172 sts, each shoulder with its own ball.' out
done

# A thousand seams lie inside one long one, and the longest sections still give way.
piece() {
  echo "piece $1"
  echo '  hem: 10 cm long, 5 cm wide, in four, whole repeats'
  printf '  band%s: 3 cm long\n' $(seq 1000)
  echo "  body: 19 cm long, in $2, whole repeats"
}

{
  printf 'motif four\n k\n k\n p\n p\nmotif three\n k\n k\n p\n'
  piece back four
  piece front three
  echo 'sew back hem..body to front hem..body'
  for band in $(seq 1000); do echo "sew back band$band to front band$band"; done
} > nested.knit

"$PROGRAM" nested.knit --stitches 2 --rows 4 > out
[ "$(grep -c '^hem: 40 rows' out)" = 2 ]
[ "$(grep -c '^body: 72 rows' out)" = 2 ]
