Wall: 600 x 500 mm, in 300 x 250 pixels
Cells: 30, from 98 to 98 mm wide, of which edges cut 0
Panels: 1, from A1 at the bottom left to A1, at zoom 2

Weakened 1 of 1 warp:
  line 4: swell from 110% to 96%
    at 103% it folded a cell over, near 251 251

Areas:
  #14213d      0.150 m2 (37,500 pixels)
  #f4ecd8      0.150 m2 (37,500 pixels)
  openings     0.000 m2 (0 pixels)
