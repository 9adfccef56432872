Wall: 900 x 300 mm, in 450 x 150 pixels
Cells: 27, from 30 to 194 mm wide, of which edges cut 0
Panels: 1, from A1 at the bottom left to A1, at zoom 2

Weakened 2 of 3 warps:
  line 4: swell from 120% to 98%
    at 105% it folded a cell over, near 151 151
  line 6: pinch from 130% to 91%
    at 98% it left a cell 26 mm wide, near 751 151

Areas:
  #14213d      0.157 m2 (39,128 pixels)
  #f4ecd8      0.113 m2 (28,372 pixels)
  openings     0.000 m2 (0 pixels)
