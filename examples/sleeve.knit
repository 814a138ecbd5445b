title Baby sleeve

motif rib, plus 2
  k2 p2

piece sleeve, make 2
  cuff: 2 cm long, 13 cm wide, in rib
  arm:  12 cm long, to 17 cm wide, in stockinette

sew sleeve cuff..arm to sleeve cuff..arm
