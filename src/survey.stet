// Measures every cell that shows on the wall. A cell is measured whole, as though the pattern went
// on behind the doors and windows and past the wall's edges.
import parallel
import ./board { Cell, Point }
import ./overhang
import ./plan { Plan }
import ./rect { Rect }
import ./shape { Shape, Span }
import ./tracing { Run, Tracing }
import ./warps

// `shape` is what the blame looks at. That's the cell's traced pixels, which are on the wall,
// behind the openings and in the margin. But a warp can narrow a cell from anywhere in it, so if
// it's too narrow, that's all that was measured for its width, however far past the margin.
pub data Measured {
  cell: Cell,
  shape: Shape,
  width: Int,      // the diameter of the widest brush that fits, in millimeters
  thin_area: Int,  // the square millimeters that show, and that the plan's brush can't reach
  is_cut: Bool,
  is_scrap: Bool,  // It's cut, and what shows has no room for the brush.
  is_folded: Bool,
}

pub fn measure(plan: Plan, traced: Tracing) -> List<Measured> {
  paintable = Paintable.of(plan, traced)
  var shown = gather(traced, paintable)
  shown.retain(each => each.is_shown)

  // Each part is one cell. Unlike parallel.map, this can hand over its shape without a slow copy.
  bounds = List.filled_by(shown.size + 1, index => index)
  parallel.map_parts(edit shown, bounds, (_, edit part) => {
    measure_cell(plan, paintable, replace(edit part[0], Gathered { cell: part[0].cell }))
  })
}

// All that the traced runs say of one cell.
type Gathered {
  cell: Cell,
  shape: Shape = Shape {},
  is_shown: Bool = false,
  is_cut: Bool = false,
  is_folded: Bool = false,
}

// The cells are in the order of their first pixels, going up by rows from the left.
fn gather(traced: Tracing, paintable: Paintable) -> List<Gathered> {
  var by_cell = Map<Cell, Gathered>()
  for index, runs in traced.rows {
    y = index - traced.margin
    for run in runs {
      edit gathered = by_cell.get_or_insert_by(run.cell, () => Gathered { cell: run.cell })
      span = Span { start: run.start, end: run.end }
      gathered.shape.add(y, span)
      if run.is_folded { gathered.is_folded = true }
      shown = shape.overlap([span], paintable.rows[index])
      if shown != [span] { gathered.is_cut = true }
      if not shown.is_empty() { gathered.is_shown = true }
    }
  }

  var cells = List<Gathered>()
  for (_, gathered) in by_cell.into_list() { cells.push(gathered) }
  cells
}

fn measure_cell(plan: Plan, paintable: Paintable, take gathered: Gathered) -> Measured {
  Gathered { cell, shape: traced, is_cut, is_folded, .. } = take gathered
  radius = plan.brush_radius()

  // A brush fits in a plain cell, so one that covers a pixel of the wall is within the margin.
  thin_area = paintable.part_of(traced.thin_part(radius)).area() * plan.pixel * plan.pixel
  is_scrap = is_cut and not paintable.part_of(traced).fits_disc(radius)
  (width, followed) = width_of(plan, paintable.margin, cell, traced)
  shape = if width < plan.brush and take followed is some(whole) { whole } else { traced }
  Measured { cell, shape, width, thin_area, is_cut, is_scrap, is_folded }
}

// Returns the width in millimeters. What was traced may be only a tip, so if that's narrower than a
// plain cell, the cell is followed past the margin. All that was found is then returned too.
fn width_of(plan: Plan, margin: Int, cell: Cell, traced: Shape) -> (Int, Shape?) {
  traced_width = traced.width()
  plain_width = (plan.cell / plan.pixel - 1) / 2 * 2 + 1
  if traced_width >= plain_width or not reaches_border(plan, margin, traced) {
    return (traced_width * plan.pixel, none)
  }

  whole = overhang.follow(traced, plain_width, (x, y) => {
    board.cell_at(warps.source_of(plan.warps, plan.center_of(x, y)), plan.cell) == cell
  })

  (whole.width * plan.pixel, whole.shape)
}

fn reaches_border(plan: Plan, margin: Int, part: Shape) -> Bool {
  part.rows.any(row => {
    row.y == -margin
      or row.y + 1 == plan.rows() + margin
      or row.spans.any(span => span.start == -margin or span.end == plan.columns() + margin)
  })
}

// Returns a point about halfway up the part of the cell that shows.
pub fn Measured.place(self, plan: Plan) -> Point {
  points = @shape.rows.filter_map(row => {
    span = try shape.overlap(row.spans, paintable_spans(plan, row.y)).first()
    plan.center_of((span.start + span.end) / 2, row.y)
  })

  points[points.size / 2]
}

// Returns what shows of each cell in this area of the wall.
pub fn shown_in(plan: Plan, traced: Tracing, area: Rect) -> Map<Cell, Shape> {
  var parts = Map<Cell, Shape>()
  for y in area.bottom..area.top {
    paintable =
      shape.overlap(paintable_spans(plan, y), [Span { start: area.left, end: area.right }])
    runs = traced.rows[traced.margin + y]
    for run in runs[runs.partition_point(each => each.end <= area.left)..] {
      if run.start >= area.right { break }
      for span in shape.overlap([Span { start: run.start, end: run.end }], paintable) {
        parts.get_or_insert(run.cell, Shape {}).add(y, span)
      }
    }
  }

  parts
}

// The paintable spans of each traced row, starting `margin` rows below the floor.
type Paintable { margin: Int, rows: List<List<Span>> }

fn Paintable.of(plan: Plan, traced: Tracing) -> Paintable {
  rows = List.filled_by(traced.rows.size, index => paintable_spans(plan, index - traced.margin))
  Paintable { margin: traced.margin, rows }
}

// The shape has to be within the traced rows.
fn Paintable.part_of(self, whole: Shape) -> Shape {
  var shown = Shape {}
  for row in whole.rows {
    for span in shape.overlap(row.spans, @rows[@margin + row.y]) { shown.add(row.y, span) }
  }

  shown
}

// Returns the parts of a row that are on the wall and in no opening.
fn paintable_spans(plan: Plan, y: Int) -> List<Span> {
  if y < 0 or y >= plan.rows() { return [] }
  holes = plan.openings
    .map(opening => plan.pixels_in(opening))
    .filter(hole => hole.bottom <= y < hole.top and hole.width() > 0)
  var spans = List<Span>(), start = 0
  for hole in holes.sorted_by(each => each.left) {
    if start < hole.left { spans.push(Span { start, end: hole.left }) }
    start = max(start, hole.right)
  }

  if start < plan.columns() { spans.push(Span { start, end: plan.columns() }) }
  spans
}
