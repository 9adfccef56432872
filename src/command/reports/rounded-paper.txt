Wall: 1000 x 800 mm, in 200 x 160 pixels
Cells: 18, from 155 to 195 mm wide, of which edges cut 0
Panels: 1, from A1 at the bottom left to A1, at zoom 3
Patterns: 10 of 20 sheets, on 0.955 m2 of paper

No warp was weakened.

Areas:
  #14213d      0.360 m2 (14,400 pixels)
  #f4ecd8      0.360 m2 (14,400 pixels)
  openings     0.080 m2 (3,200 pixels)
