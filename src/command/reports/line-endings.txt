Wall: 1400 x 1000 mm, in 350 x 250 pixels
Cells: 137, from 44 to 204 mm wide, of which edges cut 0
Panels: 2, from A1 at the bottom left to B1, at zoom 2

Weakened 1 of 1 warp:
  line 6: swell from 80% to 70%
    at 75% it left a cell 36 mm wide, near 518 202

Areas:
  #14213d      0.680 m2 (42,500 pixels)
  #f4ecd8      0.690 m2 (43,125 pixels)
  openings     0.030 m2 (1,875 pixels)
