// A plain model of the wall, which looks at every pixel and measures in millimeters.
import ./board { Cell, Paint, Point }
import ./flaws { Flaw }
import ./plan { Plan }
import ./warp_model { Origin, Step, rounding }

pub data Pixel { cell: Cell, is_on_wall: Bool, is_shown: Bool, steps: List<Step> }

// The pixels go `margin` beyond each edge. Their rows go upward.
pub data Wall { plan: Plan, margin: Int, pixels: List<List<Pixel>> }

// A pixel's column and row in `pixels`.
type Spot = (Int, Int)

pub fn Wall.of(plan: Plan) -> Wall {
  margin = first_count(count => count * plan.pixel >= plan.cell)
  columns = first_count(count => center(plan, count) >= F64(plan.width))
  rows = first_count(count => center(plan, count) >= F64(plan.height))
  pixels = List.filled_by(rows + 2 * margin, y => {
    List.filled_by(columns + 2 * margin, x => pixel_at(plan, x - margin, y - margin))
  })

  Wall { plan, margin, pixels }
}

fn first_count(is_enough: fn(Int) -> Bool) -> Int {
  var count = 0
  while not is_enough(count) { count += 1 }
  count
}

fn center(plan: Plan, index: Int) -> F64 { F64((2 * index + 1) * plan.pixel) / 2.0 }

fn whole_steps(distance: F64, step: Int) -> Int {
  distance.floor().to_int_clamped().floor_div(step)
}

fn pixel_at(plan: Plan, column: Int, row: Int) -> Pixel {
  (x, y) = (center(plan, column), center(plan, row))
  origin = settled_origin(plan, Point { x, y })
  cell = Cell {
    column: whole_steps(origin.point.x, plan.cell),
    row: whole_steps(origin.point.y, plan.cell),
  }

  is_on_wall = 0.0 <= x < F64(plan.width) and 0.0 <= y < F64(plan.height)
  is_open = plan.openings.any(hole => {
    0.0 <= x - F64(hole.left) < F64(hole.width) and 0.0 <= y - F64(hole.sill) < F64(hole.height)
  })

  Pixel { cell, is_on_wall, is_shown: is_on_wall and not is_open, steps: origin.steps }
}

// A warp may carry a pixel's center right onto a cell's side, a rim or the edge of a fold. Either
// answer is right then, so the program's is taken, provided that it comes from the same place.
fn settled_origin(plan: Plan, point: Point) -> Origin {
  origin = warp_model.origin_of(plan.warps, point)
  side = F64(plan.cell)
  is_on_side =
    [origin.point.x, origin.point.y].any(at => (at - (at / side).round() * side).abs() < rounding)
  if origin.steps.is_empty() or not (is_on_side or origin.is_close_call) { return origin }
  traced = warp_model.traced_by_program(plan.warps, point)
  expect (traced.point - origin.point).length() < rounding
  if origin.is_close_call { traced } else { Origin { ..origin, point: traced.point } }
}

// The design's rows, from the floor up.
pub fn Wall.paints(self) -> List<List<Paint>> {
  @pixels
    .map(row => row.filter(pixel => pixel.is_on_wall).map(pixel => pixel.paint()))
    .filter(row => not row.is_empty())
}

fn Pixel.paint(self) -> Paint {
  if not @is_shown { :bare } else if (@cell.column + @cell.row) % 2 == 0 { :first } else { :second }
}

// Returns all the pixels of each cell that shows.
pub fn Wall.cells(self) -> Map<Cell, List<Spot>> {
  var cells = Map<Cell, List<Spot>>()
  for y, row in @pixels {
    for x, pixel in row { cells.get_or_insert(pixel.cell, []).push((x, y)) }
  }

  cells.retain((_, spots) => spots.any(((x, y)) => @pixels[y][x].is_shown))
  cells
}

pub fn Wall.is_cut(self, spots: [Spot]) -> Bool {
  spots.any(((x, y)) => not @pixels[y][x].is_shown)
}

fn Wall.cell_at(self, x: Int, y: Int) -> Cell? { (try @pixels.get(y)).get(x)?.cell }

// Returns the cell that's painted at this place on the wall.
pub fn Wall.shown_at(self, place: Point) -> Cell? {
  pixel = pixel_at(@plan, whole_steps(place.x, @plan.pixel), whole_steps(place.y, @plan.pixel))
  if pixel.is_shown { pixel.cell } else { none }
}

// A cell is as wide as all of it is, in millimeters, however far it goes beyond the wall. But
// what's past the margin can't make it wider than a plain cell.
pub fn Wall.width_of(self, cell: Cell, spots: [Spot]) -> Int {
  plain = 2 * first_count(half => (2 * half + 1) * @plan.pixel > @plan.cell) - 1
  whole = widest_brush(@whole_cell(cell, spots))
  min(whole, max(plain, widest_brush(Set.of(spots)))) * @plan.pixel
}

fn Wall.whole_cell(self, cell: Cell, spots: [Spot]) -> Set<Spot> {
  var whole = Set.of(spots), waiting = copy spots
  while waiting.pop() is some((x, y)) {
    for (dx, dy) in around {
      next = (x + dx, y + dy)
      if @cell_at(next.0, next.1) is not none or whole.has(next) { continue }
      if pixel_at(@plan, next.0 - @margin, next.1 - @margin).cell != cell { continue }
      whole.add(next)
      waiting.push(next)
    }
  }

  whole
}

pub fn is_in_pieces(spots: [Spot]) -> Bool {
  var apart = Set.of(spots[1..]), waiting: List<Spot> = [spots[0]]
  while waiting.pop() is some((x, y)) {
    for (dx, dy) in around {
      if apart.swap_remove((x + dx, y + dy)) { waiting.push((x + dx, y + dy)) }
    }
  }

  not apart.is_empty()
}

// Tries ever wider brushes at each of the pixels.
pub fn widest_brush(spots: Set<Spot>) -> Int {
  2 * first_count(half => not spots.any(((x, y)) => has_room(spots, x, y, 2 * half + 1))) - 1
}

pub fn has_room(spots: Set<Spot>, x: Int, y: Int, diameter: Int) -> Bool {
  half = diameter / 2
  for dy in -half..=half {
    for dx in -half..=half {
      if is_under_brush(dx, dy, diameter) and not spots.has((x + dx, y + dy)) { return false }
    }
  }

  true
}

fn is_under_brush(dx: Int, dy: Int, diameter: Int) -> Bool {
  4 * (dx * dx + dy * dy) <= diameter * diameter
}

// The smallest odd number of pixels that's at least the brush's width.
fn Wall.brush_pixels(self) -> Int {
  2 * first_count(half => (2 * half + 1) * @plan.pixel >= @plan.brush) + 1
}

pub fn Wall.is_scrap(self, spots: [Spot]) -> Bool {
  shown = Set.of(spots.filter(((x, y)) => @pixels[y][x].is_shown))
  not shown.any(((x, y)) => has_room(shown, x, y, @brush_pixels()))
}

// Dabs the brush wherever it's wholly inside the cell, even behind an opening or off the wall.
// Returns the square millimeters that show and are still unpainted.
pub fn Wall.thin_area(self, cell: Cell, spots: [Spot]) -> Int {
  whole = @whole_cell(cell, spots)
  diameter = @brush_pixels()
  var painted = Set<Spot>()
  for (x, y) in whole {
    if not has_room(whole, x, y, diameter) { continue }
    for dy in -diameter / 2..=diameter / 2 {
      for dx in -diameter / 2..=diameter / 2 {
        if is_under_brush(dx, dy, diameter) { painted.add((x + dx, y + dy)) }
      }
    }
  }

  missed = spots.count(((x, y)) => @pixels[y][x].is_shown and not painted.has((x, y)))
  missed * @plan.pixel * @plan.pixel
}

pub fn Wall.offenders(self) -> Map<Cell, Flaw> {
  Map.of_pairs(@cells().filter_map((cell, spots) => (cell, try @flaw_of(cell, spots))))
}

pub fn Wall.is_sound(self) -> Bool { @cells().all((cell, spots) => @flaw_of(cell, spots) is none) }

const around: [Spot; 8] = [(1, 0), (0, 1), (-1, 0), (0, -1), (1, 1), (1, -1), (-1, 1), (-1, -1)]

fn Wall.flaw_of(self, cell: Cell, spots: [Spot]) -> Flaw? {
  if spots.any(((x, y)) => @pixels[y][x].steps.any(step => step.is_folded)) { return :folded }
  width = @width_of(cell, spots)
  if width < @plan.brush { return :narrow(width) }

  var seam_lengths = Map<Cell, Int>()
  for (x, y) in spots {
    for (dx, dy) in around {
      other = @cell_at(x + dx, y + dy) else continue
      apart = ((other.column - cell.column).abs(), (other.row - cell.row).abs())
      if apart.0 > 1 or apart.1 > 1 { return :crushed }
      if apart == (1, 1) and (dx == 0 or dy == 0) {
        seam_lengths.get_or_insert(other, 0) += @plan.pixel
      }
    }
  }

  if seam_lengths.any((_, length) => length > @plan.brush) { return :merged }
  if @thin_area(cell, spots) > 10 * @plan.brush * @plan.brush { :thin } else { none }
}

// Returns what the warps do at the pixels in a cell and next to it, even past the margin. If it's
// too narrow, that's all of the pixels that were measured for its width.
pub fn Wall.steps_near(self, cell: Cell, spots: [Spot]) -> List<Step> {
  is_narrow = @width_of(cell, spots) < @plan.brush
  inside = if is_narrow { @whole_cell(cell, spots) } else { Set.of(spots) }
  var near = copy inside
  for (x, y) in inside {
    for (dx, dy) in around { near.add((x + dx, y + dy)) }
  }

  near.keys().flat_map(((x, y)) => pixel_at(@plan, x - @margin, y - @margin).steps)
}
