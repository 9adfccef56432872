Wall: 1400 x 1000 mm, in 350 x 250 pixels
Cells: 140, from 44 to 196 mm wide, of which edges cut 0
Panels: 2, from A1 at the bottom left to B1, at zoom 2

Weakened 1 of 2 warps:
  line 6: twist from -100 degrees to -18 degrees
    at -20 degrees it left a cell 36 mm wide, near 878 202

Areas:
  #14213d      0.700 m2 (43,750 pixels)
  #f4ecd8      0.700 m2 (43,750 pixels)
  openings     0.000 m2 (0 pixels)
