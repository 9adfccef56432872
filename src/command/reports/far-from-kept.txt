Wall: 2000 x 1000 mm, in 500 x 250 pixels
Cells: 200, from 44 to 172 mm wide, of which edges cut 0
Panels: 2, from A1 at the bottom left to B1, at zoom 2

Weakened 2 of 3 warps:
  line 6: twist from 150 degrees to 140 degrees
    at 150 degrees it left a cell 36 mm wide, near 814 338
  line 7: swell from 130% to 85%
    at 91% it left a cell 36 mm wide, near 1538 302

Areas:
  #14213d      1.000 m2 (62,500 pixels)
  #f4ecd8      1.000 m2 (62,500 pixels)
  openings     0.000 m2 (0 pixels)
