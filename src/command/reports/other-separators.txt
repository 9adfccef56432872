Wall: 600 x 400 mm, in 120 x 80 pixels
Cells: 6, from 195 to 195 mm wide, of which edges cut 0
Panels: 1, from A1 at the bottom left to A1, at zoom 2

No warp was weakened.

Areas:
  #14213d      0.120 m2 (4,800 pixels)
  #f4ecd8      0.120 m2 (4,800 pixels)
  openings     0.000 m2 (0 pixels)
