// Divides the design into panels to paint from. They start at the bottom left, where the muralist
// measures from, so the top row and the right column may be smaller.
import ./rect { Rect }
import ./tiles { Tile }

// All four are in pixels.
pub data Tiling { width: Size, height: Size, panel_width: Size, panel_height: Size }
  where panel_width > 0 and panel_height > 0

fn Tiling.columns(self) -> Size { @width.ceil_div(@panel_width) }
fn Tiling.rows(self) -> Size { @height.ceil_div(@panel_height) }

spec fn times_covered(panels: [Tile], x: Int, y: Int) -> Int {
  panels.count(panel => panel.area.has(x, y))
}

// The panels cover each pixel before this column and row once, and no others.
spec fn Tiling.covers_up_to(self, panels: [Tile], column: Int, row: Int) -> Bool {
  bottom = row * @panel_height
  left = column * @panel_width
  every x in 0..@width {
    every y in 0..@height {
      times_covered(panels, x, y)
        == if y < bottom or (y < bottom + @panel_height and x < left) { 1 } else { 0 }
    }
  }
}

pub fn Tiling.panels(self) -> List<Tile> {
  // No pixel is missing or repeated, and no panel is empty or reaches outside the design.
  claim every x in 0..@width {
    every y in 0..@height { times_covered(result, x, y) == 1 }
  }

  claim every panel in result {
    panel.area.left < panel.area.right <= @width and panel.area.bottom < panel.area.top <= @height
  }

  var panels = List<Tile>()
  for row in 0..@rows() {
    for column in 0..@columns() {
      invariant @covers_up_to(panels, column, row)

      panels.push(@panel_at(column, row))
    }
  }

  panels
}

fn Tiling.panel_at(self, column: Size, row: Size) -> Tile {
  left = column * @panel_width
  bottom = row * @panel_height
  right = min(left + @panel_width, @width)
  top = min(bottom + @panel_height, @height)
  Tile { column, row, area: Rect { left, right, bottom, top } }
}
