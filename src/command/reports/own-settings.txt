Wall: 1000 x 700 mm, in 333 x 233 pixels
Cells: 20, from 111 to 201 mm wide, of which edges cut 5
Panels: 6, from A1 at the bottom left to C2, at zoom 1

No warp was weakened.

Areas:
  #ff8800      0.364 m2 (40,441 pixels)
  #003366      0.334 m2 (37,148 pixels)
  openings     0.000 m2 (0 pixels)
