Wall: 980 x 782 mm, in 490 x 391 pixels
Cells: 20, from 198 to 198 mm wide, of which edges cut 8
Panels: 1, from A1 at the bottom left to A1, at zoom 2
Patterns: 0 of 6 sheets, on 0.000 m2 of paper

No warp was weakened.

Areas:
  #14213d      0.385 m2 (96,200 pixels)
  #f4ecd8      0.382 m2 (95,390 pixels)
  openings     0.000 m2 (0 pixels)
