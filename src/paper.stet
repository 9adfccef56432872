// Lays overlapping sheets of paper over the design. They start at the bottom left and are named as
// panels are, and the wall's edge cuts off the top row and the right column.
import ./rect { Rect }
import ./tiles { Tile }

pub const least_overlap = 2

// A whole sheet's size, and how much of it a neighbor shares, in pixels.
pub data Paper { width: Size, height: Size, overlap: Size }
  where least_overlap <= overlap and 2 * overlap <= min(width, height)

// The area has this pixel, and the next ones across and up, if a design of this size has them.
pub spec fn holds_block(area: Rect, x: Int, y: Int, width: Int, height: Int) -> Bool {
  area.has(x, y) and area.has(min(x + 1, width - 1), min(y + 1, height - 1))
}

// Returns the sheets that cover a design of this size, a row at a time.
pub fn Paper.sheets(self, width: Size, height: Size) -> List<Tile> {
  // Each pixel shares a sheet with the next ones across and up, so no line falls between sheets.
  claim every x in 0..width {
    every y in 0..height {
      any sheet in result { holds_block(sheet.area, x, y, width, height) }
    }
  }

  across = stretches(width, @width, @overlap)
  up = stretches(height, @height, @overlap)
  var sheets = List<Tile>()
  for row, (bottom, top) in up {
    for column, (left, right) in across {
      invariant every done in up[..row] { has_row(sheets, across, done) }
      invariant has_row(sheets, across[..column], up[row])

      sheets.push(Tile { column, row, area: Rect { left, right, bottom, top } })
    }
  }

  sheets
}

spec fn has_row(sheets: [Tile], across: [(Size, Size)], up: (Size, Size)) -> Bool {
  every each in across {
    any sheet in sheets {
      (sheet.area.left, sheet.area.right) == each and (sheet.area.bottom, sheet.area.top) == up
    }
  }
}

// Returns where each sheet starts and ends along one side of the wall.
fn stretches(wall: Size, sheet: Size, overlap: Size) -> List<(Size, Size)> {
  require least_overlap <= overlap < sheet

  claim every at in 0..wall {
    any each in result { each.0 <= at and min(at + 2, wall) <= each.1 }
  }

  var end = min(sheet, wall)
  var found: List<(Size, Size)> = [(0, end)]
  while end < wall {
    start = end - overlap
    end = min(start + sheet, wall)
    found.push((start, end))
  }

  found
}
