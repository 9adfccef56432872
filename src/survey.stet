// Measures every cell that shows on the wall. A cell is measured whole, as though the pattern went
// on behind the doors and windows and past the wall's edges.
import parallel
import ./board { Cell }
import ./plan { Plan }
import ./shape { Shape, Span }
import ./tracing { Run, Tracing }

// `width` is the diameter of the widest brush that fits, in millimeters.
pub data Measured { cell: Cell, shape: Shape, width: Int, is_cut: Bool, is_folded: Bool }

type Gathered { cell: Cell, shape: Shape, shown: Int = 0, hidden: Int = 0, is_folded: Bool = false }

pub fn measure(plan: Plan, traced: Tracing) -> List<Measured> {
  var by_cell = Map<Cell, Gathered>()
  for index, runs in traced.rows {
    y = index - traced.margin
    paintable = paintable_spans(plan, y)
    for run in runs {
      edit gathered =
        by_cell.get_or_insert(run.cell, Gathered { cell: run.cell, shape: Shape { bottom: y } })
      gathered.shape.add(y, Span { start: run.start, end: run.end })
      shown = paintable.sum(span => max(min(span.end, run.end) - max(span.start, run.start), 0))
      gathered.shown += shown
      gathered.hidden += run.end - run.start - shown
      if run.is_folded { gathered.is_folded = true }
    }
  }

  parallel.map(by_cell.values().filter(each => each.shown > 0), each => Measured {
    cell: each.cell,
    shape: each.shape,
    width: each.shape.width() * plan.pixel,
    is_cut: each.hidden > 0,
    is_folded: each.is_folded,
  })
}

// Returns the parts of a row that are on the wall and in no opening.
fn paintable_spans(plan: Plan, y: Int) -> List<Span> {
  if y < 0 or y >= plan.rows() { return [] }
  holes = plan.openings
    .map(opening => plan.pixels_in(opening))
    .filter(hole => hole.bottom <= y < hole.top)
  var spans = List<Span>(), start = 0
  for hole in holes.sorted_by(each => each.left) {
    if start < hole.left { spans.push(Span { start, end: hole.left }) }
    start = max(start, hole.right)
  }

  if start < plan.columns() { spans.push(Span { start, end: plan.columns() }) }
  spans
}
