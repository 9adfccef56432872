// Lines that a pen draws without lifting.
import ./board { Point }

pub type Stroke = List<Point>

// Leaves out points, so long as each is within the tolerance of the segment that replaces it.
pub fn simplified(points: [Point], tolerance: F64) -> Stroke {
  var kept: Stroke = [points[0]], at = 0
  while at < points.size - 1 {
    at += straight_steps(points[at..], tolerance)
    kept.push(points[at])
  }

  kept
}

// Returns how many steps from the first point one segment can replace. Doubling and then halving
// keeps this quick on a line that runs the length of the wall.
fn straight_steps(points: [Point], tolerance: F64) -> Int {
  var fits = 1
  while 2 * fits < points.size and is_straight(points[..2 * fits + 1], tolerance) { fits *= 2 }
  var too_many = min(2 * fits, points.size)
  while too_many - fits > 1 {
    steps = (fits + too_many) / 2
    if is_straight(points[..steps + 1], tolerance) { fits = steps } else { too_many = steps }
  }

  fits
}

fn is_straight(points: [Point], tolerance: F64) -> Bool {
  chord = points[points.size - 1] - points[0]
  square = chord.length_squared()
  square > 0.0 and points.all(point => {
    offset = point - points[0]
    nearest = chord.scale((offset.dot(chord) / square).clamp(0.0, 1.0))
    (offset - nearest).length_squared() <= tolerance * tolerance
  })
}

// Returns the parts of the strokes where a coordinate is from `low` to `high`, inclusive.
pub fn clipped(
  strokes: [Stroke],
  low: F64,
  high: F64,
  coordinate: fn(Point) -> F64,
) -> List<Stroke> {
  strokes.flat_map(stroke => {
    var parts = List<Stroke>()
    for at in 1..stroke.size {
      (a, b) = (stroke[at - 1], stroke[at])
      (from, to) = (coordinate(a), coordinate(b))
      (enters, leaves) = (from.clamp(low, high), to.clamp(low, high))
      if enters == leaves and (enters != from or leaves != to) { continue }
      start = if enters == from { a } else { a + (b - a).scale((enters - from) / (to - from)) }
      end = if leaves == to { b } else { a + (b - a).scale((leaves - from) / (to - from)) }
      if edit parts.last() is some(part) and part.last() == start {
        part.push(end)
      } else {
        parts.push([start, end])
      }
    }

    rejoined(parts)
  })
}

// A closed stroke that's been cut needn't also break where it happened to begin.
fn rejoined(take parts: List<Stroke>) -> List<Stroke> {
  if parts.size > 1 and parts[parts.size - 1].last() == parts[0][0] {
    first = parts.remove(0)
    parts[parts.size - 1].extend(first[1..])
  }

  parts
}
