# Notes

## Open questions
- Should U+0085, a form feed or a vertical tab end a line of the plan? A few editors show them that
  way. The ticket on line endings doesn't name them, so a comment still runs on past them.

## Rules that must always hold
1. Cells that share a side have different colors.
2. No cell on my wall is folded over, or too small for my brush, except for scraps that a door, a
   window or the wall's edge cuts short. A scrap is counted, and never weakens a warp.
3. A warp is weakened only if it touches an offending cell. It's never moved, strengthened or
   reversed.
4. I'm told of every warp that was changed, and by how much.
5. The panels fit back together into the design, with no pixel missing or repeated. Every panel that
   the report counts is saved, however many there are.
6. Doors and windows get no paint, and the areas of the colors add up to the rest of the wall.
7. No cell on my wall has more arm that's too thin for my brush than ten times the square of the
   brush's width.
8. If I trace the saved patterns, and snap the plain board everywhere else, I get every line of the
   eased design to within a pixel, and no other line.
9. A dot is never on the second color, a door or a window.
10. A folder with a report has exactly the patterns that it counts, all from that design.
11. Paper never changes the design, the easing or the panels.
12. Where a kept warp and an ordinary one touch an offending cell, an ordinary one takes the blame,
    also past the wall's edge.
13. A plan with no offending cell gives the same mural with `keep` as without it.
14. On a saved pattern, every piece of the first color that has room for the brush has exactly one
    dot.
15. No weakened warp has room for a stronger one of its steps, with the others as they end.

## Other rules
- Diagonal neighbors have the same color and meet at a corner, which pixels may blur into a short
  seam. A seam up to the brush's width counts as a corner. A longer one is a side, and is eased away.
- A fold that misses every pixel's center doesn't count, since no picture shows it.
- The brush is a disc of the smallest odd number of pixels that's at least its width. The limit on
  thin arms goes by the width in the plan.
- A cell is reported by the first of its flaws: folded, narrow, crushed, run together, or thin.
- An offending cell is blamed on one of the ordinary warps that touch it. If only kept ones do, it's
  blamed on one of those, since rules 2 and 7 outrank `keep`. A warp touches a cell if it reaches a
  pixel in or next to the part that's looked at, and one whose strength is 0 reaches none.
- If a cell is too narrow, even one that's reported as folded, the blame looks at all that was
  measured for its width, however far past the wall's edge.
- Among those, the blame goes to one that folds the cell if there is one, or else to the one that
  squeezes it most. For a narrow or a thin cell that's over the whole cell, and otherwise at one spot.
- A warp has only to touch the cell, and needn't be the cause. So twists of 400 and -400 degrees that
  undo each other may both be weakened for a pinch that overlaps them.
- The offending cell needn't be in the design as it was asked for. Easing one warp moves the cells of
  the others, and may spoil one that was sound. A warp that touches it then may be weakened.
- A warp is weakened as a whole, a sixteenth at a time, and those are its steps. A strength between
  two steps is never tried.
- Once no cell offends, the first warp in the plan that can have its full strength back gets it,
  whether or not it's kept, until none can.
- Then each warp that's still weakened gets the strongest of its earlier steps at which no cell
  offends, with the others as they stand, even if a step in between offends. Kept ones go first, and
  otherwise it's in the plan's order. That goes round again until none gains.
- The report gives each warp's whole change, and leaves out one that got everything back. Its reason
  is what goes wrong when that warp alone is one step stronger in the final design. If several cells
  then offend, it's the one whose first traced pixel comes first, going up by rows from the left.
- A cell is measured as though the pattern went on behind each edge, so a fold in the hidden part
  of a cell that shows is eased too.
- A cell that doesn't show at all never offends. One that does is looked at up to one plain cell's
  side beyond the wall's edge. For its width it's followed further, until it ends or turns out as
  wide as a plain cell. So the report may understate a swollen cell that's mostly off the wall.
- A cell's width is an odd number of pixels, rounded down. A plan whose plain cells are too small
  for the brush is refused, since no easing could mend that.
- A cell may be larger than the wall, though a huge one takes minutes to measure.
- A pixel belongs to the wall, the opening and the cell that its center is in. Areas count pixels.
- A panel's size is rounded down to whole pixels, and the top and right panels take what's left. A
  panel that's all door or window is still saved.
- The overlap is held to half of the paper's shorter side, even where the wall cuts a sheet smaller.
- A stroke passes between two pixels where the warped board's own line does, so a plain line is
  drawn where I'd snap it. Where pixels blur a corner into a seam, the strokes turn back on each
  side of it, and a pixel that's broken off a sharp tip gets a small loop.
- A line that runs right along a sheet's edge may fall just off it. It's then on the next sheet, or
  else it's a plain one. The wall's edge gets no line.
- A dot is 4 mm across, or 2 mm with `pixel 1`. Each sheet has its own pieces, so two sheets may
  dot one cell in different places.
- Crosses are at a sheet's corners, so two strips that meet there share one. A cross is up to 20 mm
  across, and smaller where the overlap is narrow, or a last sheet adds little to the one before.
- The counts on the Patterns line have no commas, like those of cells and panels.
- Openings have to be inside the wall, and may overlap. A warp's center may be off the wall.
- A length is at most 1,000,000 mm, a strength or an angle 10,000, and the zoom 1,000. A ring's
  width is at most twice its radius. Only memory limits the number of pixels.
- A run that would replace its own plan is refused, and exits with 2.
- Any file that some mural could have is removed from the folder, even one such as panel-OLD1.svg.
- A run that's killed may leave a hidden file that ends in `.saving~`, until that picture is next saved.
