// Places the dots that tell the muralist which shapes to fill.
import ./picture { Picture }
import ./plan { Plan }
import ./rect { Rect }
import ./survey
import ./tracing { Tracing }

// It's centered on this pixel, and drawn within the eight around it.
pub data Dot { x: Int, y: Int }

pub spec fn Dot.is_safe(self, design: Picture, area: Rect) -> Bool {
  every y in @y - 1..@y + 2 {
    every x in @x - 1..@x + 2 {
      area.has(x, y) and design.rows.get(y) is some(row) and row.get(x) == :first
    }
  }
}

// Returns a dot for each piece of the first color that has room for the brush. An opening or the
// area's edge may cut a cell into several pieces.
pub fn in_area(plan: Plan, traced: Tracing, design: Picture, area: Rect) -> List<Dot> {
  claim every dot in result { dot.is_safe(design, area) }

  var dots = List<Dot>()
  for cell, part in survey.shown_in(plan, traced, area) {
    if cell.paint() != :first { continue }
    for piece in part.pieces() {
      if not piece.fits_disc(plan.brush_radius()) { continue }
      (x, y) = piece.widest_spot()
      dot = Dot { x, y }
      if not dot.is_on_first_color(design, area) { panic("a brush covers three pixels each way") }
      dots.push(dot)
    }
  }

  dots
}

fn Dot.is_on_first_color(self, design: Picture, area: Rect) -> Bool {
  area.left < @x < area.right - 1
    and area.bottom < @y < area.top - 1
    and design.rows[@y - 1..@y + 2].all(row => row[@x - 1..@x + 2].all(paint => paint == :first))
}
