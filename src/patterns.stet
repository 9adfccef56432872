// Works out the full-size patterns that the muralist traces onto the wall.
import parallel
import ./board { Paint }
import ./crosses { Cross }
import ./panels { Panel }
import ./picture { Picture }
import ./plan { Plan }
import ./rect { Rect }

// What's drawn on one sheet of paper.
pub data Pattern { sheet: Panel, crosses: List<Cross> }

// Returns a pattern for each sheet that needs one. The rest can be snapped with a chalk line.
pub fn draw(plan: Plan, design: Picture) -> List<Pattern> {
  paper = plan.paper else return []
  sheets = parallel.filter(plan.sheets(), sheet => is_warped(plan, design, sheet.area))
  sheets.map(sheet => Pattern { sheet, crosses: crosses.on_sheet(plan, paper.overlap, sheet.area) })
}

// Returns true if some painted pixel in the area has another color than on the plain board.
fn is_warped(plan: Plan, design: Picture, area: Rect) -> Bool {
  for y in area.bottom..area.top {
    for x in area.left..area.right {
      paint = design.rows[y][x]
      if paint != :bare and paint != plain_paint(plan, x, y) { return true }
    }
  }

  false
}

fn plain_paint(plan: Plan, x: Int, y: Int) -> Paint {
  board.cell_at(plan.center_of(x, y), plan.cell).paint()
}
