// A rectangle of painted pixels. Like the wall, it's measured from the bottom left.
import ./board { Paint }
import ./plan { Plan }
import ./rect { Rect }
import ./tracing { Tracing }

pub data Picture { width: Size, rows: List<List<Paint>> }
  where every row in rows { row.size == width }

pub fn Picture.height(self) -> Size { @rows.size }

// Returns how many pixels have this paint.
pub fn Picture.count(self, paint: Paint) -> Int {
  @rows.sum(row => row.count(pixel => pixel == paint))
}

pub fn Picture.crop(self, area: Rect) -> Picture {
  require area.right <= @width and area.top <= @height()

  claim result.width == area.width() and result.height() == area.height()
  claim every y, row in result.rows {
    every x, paint in row { paint == @rows[area.bottom + y][area.left + x] }
  }

  rows = @rows[area.bottom..area.top].map(row => copy row[area.left..area.right])
  Picture { width: area.width(), rows }
}

// Paints the wall with the traced cells, and leaves its doors and windows bare.
pub fn paint_wall(plan: Plan, traced: Tracing) -> Picture {
  rows = List.filled_by(plan.rows(), y => paint_row(plan, traced, y))
  Picture { width: plan.columns(), rows }
}

fn paint_row(plan: Plan, traced: Tracing, y: Int) -> List<Paint> {
  var row = List.filled(plan.columns(), Paint.bare)
  for run in traced.rows[traced.margin + y] {
    paint = run.cell.paint()
    for x in max(run.start, 0)..min(run.end, row.size) { row[x] = paint }
  }

  for opening in plan.openings {
    hole = plan.pixels_in(opening)
    if hole.bottom <= y < hole.top {
      for x in hole.left..hole.right { row[x] = :bare }
    }
  }

  row
}
