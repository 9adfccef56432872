Wall: 1200 x 1200 mm, in 600 x 600 pixels
Cells: 9, from 286 to 626 mm wide, of which edges cut 3
Panels: 4, from A1 at the bottom left to B2, at zoom 2
Patterns: 1 of 1 sheet, on 1.440 m2 of paper

No warp was weakened.

Areas:
  #14213d      0.791 m2 (197,628 pixels)
  #f4ecd8      0.489 m2 (122,372 pixels)
  openings     0.160 m2 (40,000 pixels)
