// A rectangle of painted pixels. Like the wall, it's measured from the bottom left.
import ./board { Paint }
import ./plan { Plan }
import ./rect { Rect }
import ./tracing { Tracing }

pub data Picture { width: Size, rows: List<List<Paint>> }
  where every row in rows { row.size == width }

pub fn Picture.height(self) -> Size { @rows.size }

spec fn Picture.area_of(self, paint: Paint) -> Int {
  @rows.sum(row => row.count(pixel => pixel == paint))
}

// Returns how many pixels have this paint.
pub fn Picture.count(self, paint: Paint) -> Int {
  claim result == @area_of(paint)

  @rows.sum(row => row.count(pixel => pixel == paint))
}

pub fn Picture.crop(self, area: Rect) -> Picture {
  require area.right <= @width and area.top <= @height()

  claim result.width == area.width() and result.height() == area.height()
  claim every y, row in result.rows {
    every x, paint in row { paint == @rows[area.bottom + y][area.left + x] }
  }

  rows = @rows[area.bottom..area.top].map(row => copy row[area.left..area.right])
  Picture { width: area.width(), rows }
}

spec fn paint_at(plan: Plan, x: Int, y: Int) -> Paint {
  if plan.is_open(x, y) { :bare } else { tracing.cell_of(plan, x, y).paint() }
}

// It's the plan's whole wall. Doors and windows are bare, and the rest has its cell's paint.
pub spec fn Picture.shows(self, plan: Plan) -> Bool {
  @width == plan.columns() and @rows.size == plan.rows() and every y, row in @rows {
    every x, paint in row { paint == paint_at(plan, x, y) }
  }
}

// Paints the wall with the traced cells, and leaves its doors and windows bare.
pub fn paint_wall(plan: Plan, traced: Tracing) -> Picture {
  proved require traced.is_of(plan)

  claim result.shows(plan)

  rows = List.filled_by(plan.rows(), y => paint_row(plan, traced, y))
  Picture { width: plan.columns(), rows }
}

fn paint_row(plan: Plan, traced: Tracing, y: Int) -> List<Paint> {
  proved require traced.is_of(plan) and 0 <= y < plan.rows()

  claim result.size == plan.columns()
  claim every x, paint in result { paint == paint_at(plan, x, y) }

  var row = List.filled(plan.columns(), Paint.bare)
  runs = traced.rows[traced.margin + y]
  for done, run in runs {
    invariant every x, paint in row {
      if any each in runs[..done] { each.start <= x < each.end } {
        paint == tracing.cell_of(plan, x, y).paint()
      }
    }

    fill(edit row, max(run.start, 0), min(run.end, row.size), run.cell.paint())
  }

  for done, opening in plan.openings {
    invariant every x, paint in row {
      paint
        == if any each in plan.openings[..done] { plan.is_inside(each, x, y) } {
          :bare
        } else {
          tracing.cell_of(plan, x, y).paint()
        }
    }

    hole = plan.pixels_in(opening)
    if hole.bottom <= y < hole.top { fill(edit row, hole.left, hole.right, :bare) }
  }

  row
}

fn fill(edit row: [Paint], start: Int, end: Int, paint: Paint) {
  claim every x, now in row {
    now == if start <= x < end { paint } else { (old row)[x] }
  }

  for x in start..end { row[x] = paint }
}

// Wherever two pixels show cells that share a side, both are painted, and in different colors.
pub proof fn neighbors_differ(design: Picture, plan: Plan, a: (Size, Size), b: (Size, Size)) {
  require design.shows(plan)
  require a.0 < design.width and a.1 < design.height() and not plan.is_open(a.0, a.1)
  require b.0 < design.width and b.1 < design.height() and not plan.is_open(b.0, b.1)
  require tracing.cell_of(plan, a.0, a.1).shares_a_side_with(tracing.cell_of(plan, b.0, b.1))

  claim (design.rows[a.1][a.0], design.rows[b.1][b.0]) is (:first, :second) | (:second, :first)
}

spec fn open_pixels(plan: Plan) -> Int {
  range_list(0, plan.rows()).sum(y => range_list(0, plan.columns()).count(x => plan.is_open(x, y)))
}

// Openings are counted once, however they overlap, and the two colors make up the rest of the wall.
pub proof fn areas_add_up(design: Picture, plan: Plan) {
  require design.shows(plan)

  claim design.area_of(:bare) == open_pixels(plan)
  claim design.area_of(:first) + design.area_of(:second)
    == plan.columns() * plan.rows() - open_pixels(plan)

  prove every row in design.rows {
    row.count(pixel => pixel == :first)
        + row.count(pixel => pixel == :second)
        + row.count(pixel => pixel == :bare)
      == design.width
  }

  prove design.area_of(:first) + design.area_of(:second) + design.area_of(:bare)
    == design.rows.sum(_ => design.width)
  prove design.rows.sum(_ => design.width) == design.width * design.rows.size
}
