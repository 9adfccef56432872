Wall: 2000 x 1200 mm, in 1000 x 600 pixels
Cells: 60, from 54 to 638 mm wide, of which edges cut 0
Panels: 4, from A1 at the bottom left to B2, at zoom 2

Weakened 2 of 2 warps:
  line 2: twist from 450 degrees to 232 degrees
    at 248 degrees it ran two cells of one color together, near 331 595
  line 3: swell from 110% to 96%
    at 103% it folded a cell over, near 1501 501

Areas:
  #14213d      1.066 m2 (266,448 pixels)
  #f4ecd8      1.334 m2 (333,552 pixels)
  openings     0.000 m2 (0 pixels)
