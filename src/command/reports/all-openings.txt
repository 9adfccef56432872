Wall: 600 x 400 mm, in 300 x 200 pixels
Cells: none
Panels: 1, from A1 at the bottom left to A1, at zoom 2

No warp was weakened.

Areas:
  #14213d      0.000 m2 (0 pixels)
  #f4ecd8      0.000 m2 (0 pixels)
  openings     0.240 m2 (60,000 pixels)
