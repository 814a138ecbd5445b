# A child's raglan sweater, with lace on the body and plain sleeves.
title Raglan sweater
sizes 2y 4y 6y 8y

motif rib, plus 2
  k2 p2

motif arches, plus 1
  k1 yo ssk k1 k2tog yo
  k6
  k2 yo s2kp yo k1
  k6

piece back
  hem:      4 cm long, 29/31/33/35 cm wide, in rib
  body:     18/21/24/27 cm long, 32/34/36/39 cm wide, in arches
  underarm: bind off 1.5 cm
  raglan:   13/14/15/16 cm long, to 14/15/16/17 cm wide

piece front, like back
  neck: 11/12/13/14 cm wide, 4 cm deep

piece sleeve, make 2
  cuff:     4 cm long, 13/14/15/16 cm wide, in rib
  arm:      20/24/28/31 cm long, 16/17/18/19 cm wide, to 23/25/27/29 cm wide, in stockinette
  underarm: bind off 1.5 cm
  raglan:   13/14/15/16 cm long, to 6 cm wide

piece neckband
  band: 2.5 cm long, 42/44/46/48 cm wide, in rib

sew back hem..body to front hem..body
sew sleeve cuff..arm to sleeve cuff..arm
sew sleeve raglan to back raglan
sew sleeve raglan to front raglan
