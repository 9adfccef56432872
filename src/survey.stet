// Measures every cell that shows on the wall. A cell is measured whole, as though the pattern went
// on behind the doors and windows and past the wall's edges.
import ./board { Cell, Point }
import ./overhang
import ./plan { Plan }
import ./rect { Rect }
import ./shape { Shape, Span }
import ./tracing { Run, Tracing }
import ./warps

pub data Measured {
  cell: Cell,
  shape: Shape,    // what was traced, or if it's too narrow, all that was measured for its width
  width: Int,      // the diameter of the widest brush that fits, in millimeters
  thin_area: Int,  // the square millimeters that show, and that the plan's brush can't reach
  is_cut: Bool,
  is_scrap: Bool,  // It's cut, and what shows has no room for the brush.
  is_folded: Bool,
}

type Gathered {
  shape: Shape = Shape {},
  is_shown: Bool = false,
  is_cut: Bool = false,
  is_folded: Bool = false,
}

pub fn measure(plan: Plan, traced: Tracing) -> List<Measured> {
  paintable =
    List.filled_by(traced.rows.size, index => paintable_spans(plan, index - traced.margin))
  var by_cell = Map<Cell, Gathered>()
  for index, runs in traced.rows {
    y = index - traced.margin
    for run in runs {
      edit gathered = by_cell.get_or_insert(run.cell, Gathered {})
      span = Span { start: run.start, end: run.end }
      gathered.shape.add(y, span)
      if run.is_folded { gathered.is_folded = true }
      shown = shape.overlap([span], paintable[index])
      if shown != [span] { gathered.is_cut = true }
      if not shown.is_empty() { gathered.is_shown = true }
    }
  }

  var cells = List<Measured>()
  for cell, edit gathered in by_cell {
    if not gathered.is_shown { continue }
    cells.push(Measured {
      cell,
      shape: replace(edit gathered.shape, Shape {}),
      width: 0,
      thin_area: 0,
      is_cut: gathered.is_cut,
      is_scrap: false,
      is_folded: gathered.is_folded,
    })
  }

  radius = plan.brush_radius()
  cells.parallel_each((_, edit each) => {
    // A brush fits in a plain cell, so one that covers a pixel of the wall is within the margin.
    thin = shown_part(each.shape.thin_part(radius), paintable, traced.margin)
    each.thin_area = thin.area() * plan.pixel * plan.pixel
    each.is_scrap =
      each.is_cut and not shown_part(each.shape, paintable, traced.margin).fits_disc(radius)

    // This comes last, since it may extend the shape beyond the rows of `paintable`.
    each.measure_width(plan, traced.margin)
  })

  cells
}

// `paintable` has the spans of each traced row.
fn shown_part(whole: Shape, paintable: [List<Span>], margin: Int) -> Shape {
  var shown = Shape {}
  for row in whole.rows {
    for span in shape.overlap(row.spans, paintable[margin + row.y]) { shown.add(row.y, span) }
  }

  shown
}

// Returns what shows of each cell in this area of the wall.
pub fn shown_in(plan: Plan, traced: Tracing, area: Rect) -> Map<Cell, Shape> {
  var parts = Map<Cell, Shape>()
  for y in area.bottom..area.top {
    paintable =
      shape.overlap(paintable_spans(plan, y), [Span { start: area.left, end: area.right }])
    runs = traced.rows[traced.margin + y]
    for run in runs[runs.partition_point(each => each.end <= area.left)..] {
      if run.start >= area.right { break }
      for span in shape.overlap([Span { start: run.start, end: run.end }], paintable) {
        parts.get_or_insert(run.cell, Shape {}).add(y, span)
      }
    }
  }

  parts
}

// What was traced of the cell may be only a tip, so if it's narrower than a plain cell, any more of
// it that's past the margin counts too.
fn Measured.measure_width(edit self, plan: Plan, margin: Int) {
  traced_width = @shape.width()
  @width = traced_width * plan.pixel
  plain_width = (plan.cell / plan.pixel - 1) / 2 * 2 + 1
  if traced_width >= plain_width or not reaches_border(plan, margin, @shape) { return }
  whole = overhang.follow(@shape, plain_width, (x, y) => {
    source = warps.source_of(plan.warps, plan.center_of(x, y))
    board.cell_at(source, plan.cell) == @cell
  })

  @width = whole.width * plan.pixel

  // A warp can narrow the cell from anywhere in it, so the blame has to see all of it.
  if @width < plan.brush { @shape = whole.shape }
}

fn reaches_border(plan: Plan, margin: Int, part: Shape) -> Bool {
  part.rows.any(row => {
    row.y == -margin
      or row.y + 1 == plan.rows() + margin
      or row.spans.any(span => span.start == -margin or span.end == plan.columns() + margin)
  })
}

// Returns a point about halfway up the part of the cell that shows.
pub fn Measured.place(self, plan: Plan) -> Point {
  points = @shape.rows.filter_map(row => {
    span = try shape.overlap(row.spans, paintable_spans(plan, row.y)).first()
    plan.center_of((span.start + span.end) / 2, row.y)
  })

  points[points.size / 2]
}

// Returns the parts of a row that are on the wall and in no opening.
fn paintable_spans(plan: Plan, y: Int) -> List<Span> {
  if y < 0 or y >= plan.rows() { return [] }
  holes = plan.openings
    .map(opening => plan.pixels_in(opening))
    .filter(hole => hole.bottom <= y < hole.top and hole.width() > 0)
  var spans = List<Span>(), start = 0
  for hole in holes.sorted_by(each => each.left) {
    if start < hole.left { spans.push(Span { start, end: hole.left }) }
    start = max(start, hole.right)
  }

  if start < plan.columns() { spans.push(Span { start, end: plan.columns() }) }
  spans
}
