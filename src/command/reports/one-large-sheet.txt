Wall: 600 x 400 mm, in 300 x 200 pixels
Cells: 6, from 130 to 198 mm wide, of which edges cut 0
Panels: 1, from A1 at the bottom left to A1, at zoom 2
Patterns: 1 of 1 sheet, on 0.240 m2 of paper

Weakened 1 of 1 warp:
  line 3: twist from 1500 degrees to 530 degrees
    at 566 degrees it drew a cell out thinner than the brush, near 227 137

Areas:
  #14213d      0.120 m2 (30,000 pixels)
  #f4ecd8      0.120 m2 (30,000 pixels)
  openings     0.000 m2 (0 pixels)
