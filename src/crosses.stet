// Places the crosses that line a sheet up with its neighbors. They're at its corners, where the
// shared strips meet, so a cross is drawn on every sheet that lies over it, however wide they are.
import ./board { Point }
import ./plan { Plan }
import ./rect { Rect }

// Each of its four arms is this many millimeters long.
pub data Cross { center: Point, arm: F64 }

const longest_arm = 10.0

pub fn on_sheet(plan: Plan, overlap: Size, area: Rect) -> List<Cross> {
  pixel = F64(plan.pixel)
  var crosses = List<Cross>()
  for up in bands(area.bottom, area.top, plan.rows(), overlap) {
    for across in bands(area.left, area.right, plan.columns(), overlap) {
      if not (across.is_shared or up.is_shared) { continue }
      crosses.push(Cross {
        center: Point { x: across.middle * pixel, y: up.middle * pixel },
        arm: min(longest_arm, 0.4 * min(across.width, up.width) * pixel),
      })
    }
  }

  crosses
}

// A band along one edge of a sheet, in pixels.
data Band { middle: F64, width: F64, is_shared: Bool }

// Returns the bands at a sheet's two ends. One that isn't shared gives way, so they never overlap.
fn bands(start: Size, end: Size, wall: Size, overlap: Size) -> [Band; 2] {
  length = F64(end - start)
  first = if start > 0 { F64(overlap) } else { min(F64(overlap), length / 2.0) }
  last = min(F64(overlap), length - first)
  [
    Band { middle: F64(start) + first / 2.0, width: first, is_shared: start > 0 },
    Band { middle: F64(end) - last / 2.0, width: last, is_shared: end < wall },
  ]
}
