Wall: 600 x 400 mm, in 300 x 200 pixels
Cells: 6, from 122 to 198 mm wide, of which edges cut 2
Panels: 1, from A1 at the bottom left to A1, at zoom 2
Patterns: 0 of 6 sheets, on 0.000 m2 of paper

No warp was weakened.

Areas:
  #14213d      0.100 m2 (25,000 pixels)
  #f4ecd8      0.100 m2 (25,000 pixels)
  openings     0.040 m2 (10,000 pixels)
