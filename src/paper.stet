// Lays overlapping sheets of paper over the design. They start at the bottom left and are named as
// panels are, and the wall's edge cuts off the top row and the right column.
import ./panels { Panel }
import ./rect { Rect }

pub const least_overlap = 2

// A whole sheet's size, and how much of it a neighbor shares, in pixels.
pub data Paper { width: Size, height: Size, overlap: Size }
  where least_overlap <= overlap and 2 * overlap <= min(width, height)

// Returns the sheets that cover a design of this size, a row at a time.
pub fn Paper.sheets(self, width: Size, height: Size) -> List<Panel> {
  across = stretches(width, @width, @overlap)
  var sheets = List<Panel>()
  for row, (bottom, top) in stretches(height, @height, @overlap) {
    for column, (left, right) in across {
      sheets.push(Panel { column, row, area: Rect { left, right, bottom, top } })
    }
  }

  sheets
}

// Returns where each sheet starts and ends along one side of the wall.
fn stretches(wall: Size, sheet: Size, overlap: Size) -> List<(Size, Size)> {
  var end = min(sheet, wall)
  var found: List<(Size, Size)> = [(0, end)]
  while end < wall {
    start = end - overlap
    end = min(start + sheet, wall)
    found.push((start, end))
  }

  found
}
