# A drop-shoulder sweater with cables up the middle, and moss stitch at the sides.
title Aran sweater

motif rib, plus 2
  k2 p2

motif moss, plus 1
  k1 p1
  p1 k1

motif rope, plus 2
  p2 k4
  p2 k4
  p2 c4f
  p2 k4
  p2 k4
  p2 k4

motif diamond
  p2 c4f p2
  p2 k4 p2
  p1 t3b t3f p1
  p1 k2 p2 k2 p1
  t3b p2 t3f
  k2 p4 k2
  k2 p4 k2
  k2 p4 k2
  t3f p2 t3b
  p1 k2 p2 k2 p1
  p1 t3f t3b p1
  p2 k4 p2

piece back
  hem:  4 cm long, 31 cm wide, in rib
  body: 21 cm long, 34 cm wide, in moss, panel rope diamond rope
  yoke: 14 cm long

piece front, like back
  neck: 16 cm wide, 5 cm deep

piece sleeve, make 2
  cuff: 4 cm long, 14 cm wide, in rib
  arm:  24 cm long, 17 cm wide, to 28 cm wide, in stockinette, panel rope

sew back hem..body to front hem..body
sew sleeve cuff..arm to sleeve cuff..arm
