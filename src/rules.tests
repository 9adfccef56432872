// Checks the rules in NOTES.md on generated plans, against a plain model that looks at every pixel.
import ./blame
import ./board { Paint, Point }
import ./easing
import ./flaws
import ./helpers { AnyKind }
import ./picture
import ./plan { Opening, Plan }
import ./survey
import ./tracing
import ./warp_model { Origin, rounding }
import ./warps { Warp }

// Pixels are 1 mm, so that lengths and pixels are the same numbers.
const wall_width = 40
const wall_height = 30
const brush = 3

type Across = Int where 0 <= it < wall_width
type Up = Int where 0 <= it < wall_height
type Side = Int where brush <= it <= 12
type Radius = Int where 1 <= it <= 25
type Strength = Int where 0 <= it <= 400

data Sample { kind: AnyKind, x: Across, y: Up, radius: Radius, strength: Strength }
data Window { x: Across, y: Up }

fn plan_of(side: Side, samples: [Sample], window: Window) -> Plan {
  warp_list = List.filled_by(samples.size, line => {
    Sample { kind, x, y, radius, strength } = copy samples[line]
    Warp { line, kind: kind.of_width(radius), x, y, radius, strength }
  })

  opening = Opening {
    line: 0,
    left: window.x,
    sill: window.y,
    width: min(9, wall_width - window.x),
    height: min(14, wall_height - window.y),
  }

  Plan {
    width: wall_width,
    height: wall_height,
    cell: side,
    brush,
    pixel: 1,
    openings: [opening],
    warps: warp_list,
  }
}

type Pair = (Int, Int)

data Pixel { cell: Pair, is_shown: Bool, is_folded: Bool, reached_by: List<Int> }

// A warp may carry a pixel's center right onto a cell's side, a rim or the edge of a fold. Either
// answer is right then, so the program's is taken, provided that it comes from the same place.
fn settled_origin(asked: Plan, center: Point) -> Origin {
  origin = warp_model.origin_of(asked.warps, center)
  side = F64(asked.cell)
  is_on_side =
    [origin.point.x, origin.point.y].any(at => (at - (at / side).round() * side).abs() < rounding)
  if origin.steps.is_empty() or not (is_on_side or origin.is_close_call) { return origin }
  traced = warp_model.traced_by_program(asked.warps, center)
  expect (traced.point - origin.point).length() < rounding
  if origin.is_close_call { traced } else { Origin { ..origin, point: traced.point } }
}

fn model_of(asked: Plan) -> Map<Pair, Pixel> {
  var pixels = Map<Pair, Pixel>()
  for y in -asked.cell..wall_height + asked.cell {
    for x in -asked.cell..wall_width + asked.cell {
      origin = settled_origin(asked, Point { x: F64(x) + 0.5, y: F64(y) + 0.5 })
      source = origin.point
      is_folded = origin.steps.any(step => step.is_folded)
      reached_by = origin.steps.map(step => step.warp)
      side = F64(asked.cell)
      cell =
        ((source.x / side).floor().to_int_clamped(), (source.y / side).floor().to_int_clamped())
      is_open = asked.openings.any(hole => {
        hole.left <= x < hole.left + hole.width and hole.sill <= y < hole.sill + hole.height
      })

      is_shown = 0 <= x < wall_width and 0 <= y < wall_height and not is_open
      pixels[(x, y)] = Pixel { cell, is_shown, is_folded, reached_by }
    }
  }

  pixels
}

const around: [Pair; 8] = [(1, 0), (0, 1), (-1, 0), (0, -1), (1, 1), (1, -1), (-1, 1), (-1, -1)]

fn offending_cells(pixels: Map<Pair, Pixel>) -> Set<Pair> {
  var shown = Set<Pair>(), roomy = Set<Pair>(), spoiled = Set<Pair>()
  var seams = Map<(Pair, Pair), Int>()
  for (x, y), pixel in pixels {
    if pixel.is_shown { shown.add(pixel.cell) }
    if pixel.is_folded { spoiled.add(pixel.cell) }

    // A brush of 3 pixels covers one and all eight around it.
    if around.all(((dx, dy)) => pixels.get((x + dx, y + dy))?.cell == pixel.cell) {
      roomy.add(pixel.cell)
    }

    for (dx, dy) in around {
      other = pixels.get((x + dx, y + dy)) else continue
      apart = ((other.cell.0 - pixel.cell.0).abs(), (other.cell.1 - pixel.cell.1).abs())
      if apart.0 > 1 or apart.1 > 1 { spoiled.add(pixel.cell) }
      if apart == (1, 1) and (dx == 0 or dy == 0) { seams.increment((pixel.cell, other.cell)) }
    }
  }

  for (cell, _), sides in seams {
    if sides > brush { spoiled.add(cell) }
  }

  shown.intersection(spoiled).union(shown.difference(roomy))
}

// Returns each warp's index with each cell that it touches.
fn warps_touching_cells(pixels: Map<Pair, Pixel>) -> Set<(Int, Pair)> {
  var touching = Set<(Int, Pair)>()
  for (x, y), pixel in pixels {
    for warp in pixel.reached_by {
      touching.add((warp, pixel.cell))
      for (dx, dy) in around {
        if pixels.get((x + dx, y + dy)) is some(other) { touching.add((warp, other.cell)) }
      }
    }
  }

  touching
}

test "the wall is painted as the model says, and no cell offends" (
  side: Side,
  samples: [Sample; 3],
  window: Window,
) {
  outcome = easing.ease(plan_of(side, samples, window))
  design = picture.paint_wall(outcome.plan, outcome.traced)
  pixels = model_of(outcome.plan)
  expect offending_cells(pixels).is_empty()
  expect design.width == wall_width and design.height() == wall_height
  var shown_cells = Set<Pair>()
  for y, row in design.rows {
    for x, paint in row {
      pixel = pixels.get((x, y)) else panic("the model covers the wall")
      color: Paint = if (pixel.cell.0 + pixel.cell.1) % 2 == 0 { :first } else { :second }
      expect paint == if pixel.is_shown { color } else { :bare }
      if pixel.is_shown { shown_cells.add(pixel.cell) }
    }
  }

  expect outcome.cells.size == shown_cells.size
  shown = pixels.values().filter(pixel => pixel.is_shown)
  expect design.count(:first) == shown.count(pixel => (pixel.cell.0 + pixel.cell.1) % 2 == 0)
  expect design.count(:first) + design.count(:second) == shown.size
}

// Easing one warp moves the cells of the others, so a warp may come to touch an offender only in a
// later round. This checks one round, from any strengths.
test "the model's offenders are found, and only warps that touch them are blamed" (
  side: Side,
  samples: [Sample; 3],
  window: Window,
) {
  asked = plan_of(side, samples, window)
  traced = tracing.trace(asked)
  offenders = flaws.find(asked, traced, survey.measure(asked, traced))
  pixels = model_of(asked)
  cells = offenders.map(each => (each.measured.cell.column, each.measured.cell.row))
  expect Set.of(cells) == offending_cells(pixels)
  touching = warps_touching_cells(pixels)
  for index, offender in offenders {
    expect touching.has((blame.culprit(asked, offender), cells[index]))
  }
}

test "a warp stays weakened only if its full strength would spoil a cell" (
  side: Side,
  samples: [Sample; 3],
  window: Window,
) {
  asked = plan_of(side, samples, window)
  eased = easing.ease(asked).plan
  for index, warp in asked.warps {
    if eased.warps[index] == warp { continue }
    var restored = copy eased
    restored.warps[index] = warp
    expect not offending_cells(model_of(restored)).is_empty()
  }
}
