# Notes

## Open questions
SPEC.md leaves these open. Each has the answer that the program gives today.

- **Is a cell that a door, a window or the wall's edge cuts short a sliver?** No. Any curved
  pattern leaves scraps along a straight edge, so easing for them would flatten every warp that
  comes near one. A cell is measured as though the pattern went on behind the edge.
- **What is too small to paint?** A cell that has no room anywhere for the plan's round brush. A
  cell that has room may still taper to a point.
- **When do two cells share a side, in a picture made of pixels?** Diagonal neighbors have the same
  color and meet at a corner, and pixels blur a slanted corner into a short seam. A seam up to the
  brush's width counts as a corner. A longer one counts as a side, and is eased away.

## Rules that must always hold
1. Cells that share a side have different colors.
2. No cell on my wall is folded over, or too small for my brush.
3. A warp is weakened only if it touches an offending cell. It's never moved, strengthened or
   reversed.
4. I'm told of every warp that was changed, and by how much.
5. The panels fit back together into the design, with no pixel missing or repeated.
6. Doors and windows get no paint, and the areas of the colors add up to the rest of the wall.
