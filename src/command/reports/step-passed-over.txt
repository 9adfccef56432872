Wall: 1400 x 1000 mm, in 350 x 250 pixels
Cells: 140, from 44 to 164 mm wide, of which edges cut 6, leaving 4 too small for the brush
Panels: 2, from A1 at the bottom left to B1, at zoom 2

Weakened 2 of 2 warps:
  line 5: pinch from 102% to 83%
    at 89% it left a cell 36 mm wide, near 610 570
  line 6: swell from 57% to 45%
    at 49% it left a cell 36 mm wide, near 1282 454

Areas:
  #14213d      0.704 m2 (44,029 pixels)
  #f4ecd8      0.696 m2 (43,471 pixels)
  openings     0.000 m2 (0 pixels)
