Wall: 1400 x 1000 mm, in 350 x 250 pixels
Cells: 128, from 44 to 132 mm wide, of which edges cut 0
Panels: 2, from A1 at the bottom left to B1, at zoom 2
Patterns: 13 of 16 sheets, on 1.364 m2 of paper

Weakened 1 of 2 warps:
  line 7: swell from 80% to 28%
    at 30% it left a cell 36 mm wide, near 1042 466

Areas:
  #14213d      0.640 m2 (40,000 pixels)
  #f4ecd8      0.640 m2 (40,000 pixels)
  openings     0.120 m2 (7,500 pixels)
