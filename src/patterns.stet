// Works out the full-size patterns that the muralist traces onto the wall.
import parallel
import ./board { Paint }
import ./crosses { Cross }
import ./dots { Dot }
import ./outlines
import ./paper { holds_block }
import ./picture { Picture }
import ./plan { Plan }
import ./rect { Rect }
import ./strokes { Stroke }
import ./tracing { Tracing }
import ./tiles { Tile }

// What's drawn on one sheet of paper.
pub data Pattern {
  sheet: Tile,
  outlines: List<Stroke>,
  openings: List<Stroke>,
  dots: List<Dot>,
  crosses: List<Cross>,
}

// The design has the paint here that the plan would give with no warps, or else none.
spec fn is_plain(plan: Plan, design: Picture, x: Int, y: Int) -> Bool {
  if design.rows.get(y) is some(row) and row.get(x) is some(paint) {
    paint == :bare or paint == tracing.cell_of(Plan { ..plan, warps: [] }, x, y).paint()
  }
}

spec fn is_all_plain(plan: Plan, design: Picture, area: Rect) -> Bool {
  every y in area.bottom..area.top {
    every x in area.left..area.right { is_plain(plan, design, x, y) }
  }
}

// A sheet has a pattern exactly if it isn't all plain.
pub spec fn are_for(patterns: [Pattern], plan: Plan, design: Picture) -> Bool {
  every pattern in patterns {
    plan.sheets().has(pattern.sheet) and not is_all_plain(plan, design, pattern.sheet.area)
  }
    and every sheet in plan.sheets() {
      is_all_plain(plan, design, sheet.area) or any pattern in patterns { pattern.sheet == sheet }
    }
}

// Returns a pattern for each sheet that needs one. The rest can be snapped with a chalk line.
pub fn draw(plan: Plan, traced: Tracing, design: Picture) -> List<Pattern> {
  claim are_for(result, plan, design)
  claim every pattern in result {
    every dot in pattern.dots { dot.is_safe(design, pattern.sheet.area) }
  }

  // Any two neighboring pixels are on one pattern, or else snapping the plain board gets both
  // right.
  claim if plan.paper is not none {
    every x in 0..plan.columns() {
      every y in 0..plan.rows() {
        any sheet in plan.sheets() {
          holds_block(sheet.area, x, y, plan.columns(), plan.rows())
            and (is_all_plain(plan, design, sheet.area)
              or any each in result { each.sheet == sheet })
        }
      }
    }
  }

  paper = plan.paper else return []
  sheets = parallel.filter(plan.sheets(), sheet => is_warped(plan, design, sheet.area))
  lines = parts_on(sheets, outlines.of_cells(plan, design), plan.pixel)
  dashes = parts_on(sheets, outlines.of_openings(plan, design), plan.pixel)
  parallel.filled_by(sheets.size, index => Pattern {
    sheet: sheets[index],
    outlines: lines[index],
    openings: dashes[index],
    dots: dots.in_area(plan, traced, design, sheets[index].area),
    crosses: crosses.on_sheet(plan, paper.overlap, sheets[index].area),
  })
}

// Returns each sheet's part of the wall's strokes. A whole row is cut out first, to save time.
fn parts_on(sheets: [Tile], whole: [Stroke], pixel: Int) -> List<List<Stroke>> {
  sheets.chunks_by(sheet => sheet.row).flat_map(row => {
    (bottom, top) = (row[0].area.bottom * pixel, row[0].area.top * pixel)
    band = strokes.clipped(whole, F64(bottom), F64(top), point => point.y)
    parallel.map(row, sheet => {
      (left, right) = (sheet.area.left * pixel, sheet.area.right * pixel)
      strokes.clipped(band, F64(left), F64(right), point => point.x)
    })
  })
}

// Returns true if some painted pixel in the area has another color than on the plain board.
fn is_warped(plan: Plan, design: Picture, area: Rect) -> Bool {
  claim result == not is_all_plain(plan, design, area)

  for y in area.bottom..area.top {
    for x in area.left..area.right {
      paint = design.rows[y][x]
      if paint != :bare and paint != plain_paint(plan, x, y) { return true }
    }
  }

  false
}

fn plain_paint(plan: Plan, x: Int, y: Int) -> Paint {
  board.cell_at(plan.center_of(x, y), plan.cell).paint()
}
