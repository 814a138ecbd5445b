# A vest with cables and a V-neck in front, a plain back, and sloping shoulders.
title Cabled vest

motif rib, plus 1
  k1 p1

motif ropes, plus 2
  p2 k4
  p2 k4
  p2 c4f
  p2 k4
  p2 k4
  p2 k4

piece back
  hem:      3 cm long, 32 cm wide, in rib
  body:     21 cm long, 35 cm wide, in stockinette
  underarm: bind off 2 cm
  curve:    3 cm long, to 27 cm wide
  armhole:  12 cm long
  shoulder: 2 cm long, to 18 cm wide
  neck:     13 cm wide, 2 cm deep, 10 cm flat

piece front
  hem:      3 cm long, 32 cm wide, in rib
  body:     21 cm long, 35 cm wide, in ropes, whole repeats
  underarm: bind off 2 cm
  curve:    3 cm long, to 27 cm wide
  armhole:  12 cm long
  shoulder: 2 cm long, to 18 cm wide
  neck:     13 cm wide, 12 cm deep, 0 cm flat

sew back hem..body to front hem..body
