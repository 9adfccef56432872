// Turns the design's borders into strokes, for the whole wall at once.
import parallel
import ./board { Point }
import ./borders { Border, Corner }
import ./picture { Picture }
import ./plan { Plan }
import ./strokes { Stroke }
import ./warps

// Simplifying a stroke may move it by this much of a pixel.
const tolerance = 0.05

// Returns the lines where paint meets a door or a window.
pub fn of_openings(plan: Plan, design: Picture) -> List<Stroke> {
  borders.follow(design, (a, b) => (a == :bare) != (b == :bare)).map(border => {
    strokes.simplified(border.map(corner => place_of(plan, corner)), tolerance * F64(plan.pixel))
  })
}

// Returns the lines where the two paints meet.
pub fn of_cells(plan: Plan, design: Picture) -> List<Stroke> {
  found = borders.follow(design, (a, b) => a != b and a != :bare and b != :bare)
  parallel.map(found, border => {
    strokes.simplified(smoothed(plan, border), tolerance * F64(plan.pixel))
  })
}

fn place_of(plan: Plan, corner: Corner) -> Point {
  Point { x: F64(corner.x * plan.pixel), y: F64(corner.y * plan.pixel) }
}

// Each side of the border gives a point between the centers of its two pixels. So a segment stays
// among the four centers around a corner, and within 0.71 of a pixel of it, whatever the warps do.
fn smoothed(plan: Plan, border: Border) -> Stroke {
  last = border.size - 1
  points = List.filled_by(last, at => crossing(plan, border[at], border[at + 1]))
  if border[0] == border[last] { return points + [points[0]] }

  // Its ends are half a side further on, at an opening or the wall's edge.
  start = points[0] + halfway(plan, border[1], border[0])
  end = points[last - 1] + halfway(plan, border[last - 1], border[last])
  [start] + points + [end]
}

fn halfway(plan: Plan, from: Corner, to: Corner) -> Point {
  (place_of(plan, to) - place_of(plan, from)).scale(0.5)
}

// A power of two, so that rounding errors can't make a plain line waver across a sheet's edge.
const steps_per_pixel = 1024.0

// Returns where the warped board's own line passes between the two pixels that share this side.
fn crossing(plan: Plan, from: Corner, to: Corner) -> Point {
  (x, y) = (min(from.x, to.x), min(from.y, to.y))
  near = if from.x == to.x { plan.center_of(x - 1, y) } else { plan.center_of(x, y - 1) }
  far = plan.center_of(x, y)
  (near_source, far_source) = (warps.source_of(plan.warps, near), warps.source_of(plan.warps, far))
  share = share_before_line(near_source, far_source, plan.cell)
  near + (far - near).scale((share * steps_per_pixel).round() / steps_per_pixel)
}

// Returns how much of the way from one point of the plain board to another comes before the line
// between their cells. They have different colors, so there is one.
fn share_before_line(from: Point, to: Point, side: Int) -> F64 {
  (a, b) = (board.cell_at(from, side), board.cell_at(to, side))
  if a.column != b.column {
    (F64(max(a.column, b.column) * side) - from.x) / (to.x - from.x)
  } else {
    (F64(max(a.row, b.row) * side) - from.y) / (to.y - from.y)
  }
}
