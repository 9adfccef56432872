Wall: 600 x 1200 mm, in 300 x 600 pixels
Cells: 92, from 30 to 106 mm wide, of which edges cut 38, leaving 14 too small for the brush
Panels: 2, from A1 at the bottom left to A2, at zoom 2

Weakened 1 of 2 warps:
  line 5: ring from 40% to 37%
    at 40% it left a cell 26 mm wide, near 587 249

Areas:
  #14213d      0.360 m2 (89,969 pixels)
  #f4ecd8      0.360 m2 (90,031 pixels)
  openings     0.000 m2 (0 pixels)
