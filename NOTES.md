# Notes

README.md says what it means for a cell to offend, for a warp to touch one, and what a step is.

## Rules that must always hold
1. Cells that share a side have different colors.
2. No cell on my wall is folded over, is too small for my brush, or has more thin arm than ten times
   the square of the brush's width. A scrap that a door, a window or the wall's edge cuts short may
   be too small. It's counted, and never weakens a warp.
3. A warp is weakened only if it touches an offending cell, and it's never moved, strengthened or
   reversed. Where a kept warp and an ordinary one touch that cell, also past the wall's edge, an
   ordinary one takes the blame. If only kept ones do, one of those does, since rule 2 outranks `keep`.
4. No weakened warp has room for a stronger one of its steps, with the others as they end.
5. I'm told of every warp that was changed, and by how much.
6. A plan with no offending cell gives the same mural with `keep` as without it.
7. The panels fit back together into the design, with no pixel missing or repeated. Every panel that
   the report counts is saved, however many there are.
8. Doors and windows get no paint, and the areas of the colors add up to the rest of the wall.
9. If I trace the saved patterns, and snap the plain board everywhere else, I get every line of the
   eased design to within a pixel, and no other line.
10. On a saved pattern, every piece of the first color that has room for the brush has exactly one
    dot. A dot is never on the second color, a door or a window.
11. A folder with a report has exactly the patterns that it counts, all from that design.
12. Paper never changes the design, the easing or the panels.

## Other rules

### The plan
- U+0085, a form feed and a vertical tab don't end a line, so a comment runs on past them.
- A length is at most 1,000,000 mm, a strength or an angle 10,000, and the zoom 1,000. A ring's
  width is at most twice its radius. Only memory limits the number of pixels.
- Openings have to be inside the wall, and may overlap. A warp's center may be off the wall.
- A plan whose plain cells are too small for the brush is refused, since no easing could mend that.
  A cell may be larger than the wall, though a huge one takes minutes to measure.

### Measuring
- A pixel belongs to the wall, the opening and the cell that its center is in, and areas count
  pixels. A fold that misses every pixel's center doesn't count, since no picture shows it.
- The brush is a disc of the smallest odd number of pixels that's at least its width. A cell's width
  is an odd number of pixels too, rounded down.
- A cell that doesn't show at all never offends. One that does is measured as though the pattern went
  on behind each edge, so a fold in its hidden part is eased too.
- For its width, a cell is followed past the wall's edge until it ends or turns out as wide as a plain
  cell. So the report may understate a swollen cell that's mostly off the wall.

### Easing
- Of the warps that rule 3 allows, a cell is blamed on one that folds it, or else on the one that
  squeezes it most. For a narrow or a thin cell that's over the whole cell, and otherwise at one spot.
- The blamed warp needn't be the cause. Twists of 400 and -400 degrees that undo each other may both
  be weakened for a pinch that overlaps them. Easing one warp may also spoil a cell that was sound,
  and another warp that touches that cell may then be weakened.
- Strength is given back in two stages. First, the earliest warp in the plan that can have all of its
  strength back gets it, whether or not it's kept, until none can. Then the rest take turns, kept ones
  first and otherwise in the plan's order, until none gains. A warp may pass over a step that offends.

### The report
- It gives each warp's whole change, and leaves out one that got everything back.
- If a reason has several cells to choose from, it names the one whose first traced pixel comes first,
  going up by rows from the left. It gives the first of that cell's flaws, in the order folded, narrow,
  crushed, run together and thin. One that's folded and too narrow is still blamed as far as it was
  measured for its width.
- The counts of cells, panels and patterns have no commas.

### Panels and patterns
- A panel's size is rounded down to whole pixels, and the top and right panels take what's left. A
  panel that's all door or window is still saved.
- The overlap is held to half of the paper's shorter side, even where the wall cuts a sheet smaller.
- A stroke passes between two pixels where the warped board's own line does, so a plain line is
  drawn where I'd snap it. Where pixels blur a corner into a seam, the strokes turn back on each
  side of it, and a pixel that's broken off a sharp tip gets a small loop.
- A line that runs right along a sheet's edge may fall just off it. It's then on the next sheet, or
  else it's a plain one. The wall's edge gets no line.
- A dot is 4 mm across, or 2 mm with `pixel 1`. Two sheets may dot one cell in different places.
- Crosses are at a sheet's corners, so two strips that meet there share one. A cross is up to 20 mm
  across, and smaller where the overlap is narrow, or a last sheet adds little to the one before.

### The folder
- A run that would replace its own plan is refused, and exits with 2.
- Any file that some mural could have is removed from the folder, even one such as panel-OLD1.svg.
- A run that's killed may leave a hidden file that ends in `.saving~`, until that picture is next saved.
