Wall: 1800 x 1000 mm, in 900 x 500 pixels
Cells: 45, from 162 to 226 mm wide, of which edges cut 0
Panels: 2, from A1 at the bottom left to B1, at zoom 2
Patterns: 4 of 12 sheets, on 0.800 m2 of paper

No warp was weakened.

Areas:
  #14213d      0.920 m2 (230,000 pixels)
  #f4ecd8      0.880 m2 (220,000 pixels)
  openings     0.000 m2 (0 pixels)
