// A plain model of the patterns, which looks at every pixel.
import ./board { Cell, Paint, Point }
import ./helpers { attribute, next_column, number_in }
import ./plan { Plan }
import ./wall_model { Wall }

// The lengths on a plan's paper line, in millimeters.
pub data PaperLine { width: Int, height: Int, overlap: Int }

pub fn PaperLine.text(self) -> Text { "paper {@width} {@height} overlap {@overlap}" }

// Its edges are in pixels.
pub data Sheet { name: Text, column: Int, row: Int, left: Int, right: Int, bottom: Int, top: Int }

// `paints` is the design, and `plain` is the same with no warps. The sheets needn't be saved.
pub data Papered {
  wall: Wall,
  paints: List<List<Paint>>,
  plain: List<List<Paint>>,
  sheets: List<Sheet>,
}

pub fn Papered.of(eased: Plan, paper: PaperLine) -> Papered {
  wall = Wall.of(eased)
  paints = wall.paints()
  (width, height) = (paper.width / eased.pixel, paper.height / eased.pixel)
  overlap = paper.overlap / eased.pixel
  var sheets = List<Sheet>()
  for row in 0..paints.size {
    bottom = row * (height - overlap)
    top = min(bottom + height, paints.size)
    var letters = "A"
    for column in 0..paints[0].size {
      left = column * (width - overlap)
      right = min(left + width, paints[0].size)
      sheets.push(Sheet { name: "{letters}{row + 1}", column, row, left, right, bottom, top })
      if right == paints[0].size { break }
      letters = next_column(letters)
    }

    if top == paints.size { break }
  }

  Papered { wall, paints, plain: Wall.of(Plan { ..eased, warps: [] }).paints(), sheets }
}

pub fn Papered.saved(self) -> List<Sheet> {
  @sheets.filter(sheet => sheet.pixels().any(((x, y)) => @paints[y][x] != @plain[y][x]))
}

pub fn Sheet.pixels(self) -> List<(Int, Int)> {
  var pixels = List<(Int, Int)>()
  for y in @bottom..@top {
    for x in @left..@right { pixels.push((x, y)) }
  }

  pixels
}

pub fn Papered.check_key(self, key: Str) {
  saved = @saved()
  frames = key.split_text("<svg x=").list()
  expect frames.size - 1 == saved.size
  for sheet in saved {
    place = "\"{sheet.left}\" y=\"{@paints.size - sheet.top}\""
    size = "width=\"{sheet.right - sheet.left}\" height=\"{sheet.top - sheet.bottom}\""
    expect frames.any(frame => {
      frame.starts_with("{place} {size}>\n<rect ") and frame.contains(">{sheet.name}</text>")
    })
  }
}

pub fn Papered.report_line(self) -> Text {
  saved = @saved()
  side = @wall.plan.pixel
  digits = ((saved.sum(sheet => sheet.pixels().size) * side * side + 500) / 1000).zero_pad(4)
  area = "{digits.first_bytes(digits.size - 3)}.{digits.last_bytes(3)}"
  ending = if @sheets.size == 1 { "" } else { "s" }
  "Patterns: {saved.size} of {@sheets.size} sheet{ending}, on {area} m2 of paper"
}

// `files` has the text of each saved pattern, by its sheet's name.
pub fn Papered.check_patterns(self, files: Map<Text, Text>) {
  saved = @saved()
  expect Set.of(files.keys()) == Set.of(saved.map(sheet => sheet.name))
  meetings = sides_between(@paints, :first, :second)
  frames = sides_between(@paints, :first, :bare) + sides_between(@paints, :second, :bare)
  for sheet in saved {
    file = files[sheet.name]
    @check_frame(sheet, file)
    check_pens(file)
    @check_crosses(sheet, files)
    @check_dots(sheet, file)
    strokes = @lines_in(sheet, file, "outlines")
    check_lines(sheet, strokes, meetings, 1.0)
    check_ends(sheet, strokes, frames)
    check_lines(sheet, @lines_in(sheet, file, "openings"), frames, rounding)
  }

  outlines = saved.map(sheet => @lines_in(sheet, files[sheet.name], "outlines"))
  check_overlaps(saved, outlines)

  // Tracing the patterns and snapping the rest gives every line of the design, and no other.
  snapped = sides_between(@plain, :first, :second).filter(side => {
    not saved.any(sheet => sheet.depth_of(middle_of(side)) > 0.0)
  })

  marked = outlines.flat_map(lines => lines) + snapped
  expect_near(points_along(marked), meetings, 1.0)
  expect_near(points_along(meetings), marked, 1.0)
}

fn Papered.check_frame(self, sheet: Sheet, file: Str) {
  side = @wall.plan.pixel
  (width, height) = ((sheet.right - sheet.left) * side, (sheet.top - sheet.bottom) * side)
  expect attribute(file, "width") == "{width}mm" and attribute(file, "height") == "{height}mm"
  expect attribute(file, "viewBox") == "0 0 {width} {height}"
  across = "{sheet.left * side} to {sheet.right * side} mm from the left"
  guides = group(file, "guides")
  expect guides.contains(">{sheet.name}<")
  expect guides.contains(">{across}, {sheet.bottom * side} to {sheet.top * side} mm up<")
}

fn check_pens(file: Str) {
  expect file.count("<g ") == 4
  (outlines, openings) = (group(file, "outlines"), group(file, "openings"))
  for lines in [outlines, openings] {
    expect attribute(lines, "fill") == "none" and attribute(lines, "stroke") == "black"
    expect 0.0 < number_in(lines, "stroke-width") < 1.0
  }

  expect openings.contains("stroke-dasharray") and not outlines.contains("stroke-dasharray")
  expect attribute(group(file, "dots"), "fill") == "black"
  expect attribute(group(file, "guides"), "fill") == "#e6007e"
}

// Returns a group's other attributes, and its contents.
fn group(file: Str, id: Str) -> Text {
  (_, some(rest)) = file.cut_text("<g id=\"{id}\"") else panic("there are no {id}")
  rest.cut_text("</g>").0
}

// Its points are measured in pixels, from the wall's bottom left.
type Line = List<Point>

fn Papered.lines_in(self, sheet: Sheet, file: Str, id: Str) -> List<Line> {
  var lines = List<Line>()
  content = group(file, id)
  for element in content.split('<').filter(each => each.starts_with("path ")) {
    for line in attribute(element, "d").trim_prefix("M").split('M') {
      lines.push(line.split('L').map(pair => {
        [some(x), some(y)] = pair.words().map(word => word.to_float()) else panic("bad {pair}")
        @on_wall(sheet, x, y)
      }))
    }
  }

  lines
}

fn Papered.on_wall(self, sheet: Sheet, x: F64, y: F64) -> Point {
  side = F64(@wall.plan.pixel)
  point = Point { x: F64(sheet.left) + x / side, y: F64(sheet.top) - y / side }
  expect sheet.depth_of(point) >= 0.0
  point
}

// Returns how far the point is inside the sheet's edge.
fn Sheet.depth_of(self, point: Point) -> F64 {
  across = min(point.x - F64(@left), F64(@right) - point.x)
  min(across, min(point.y - F64(@bottom), F64(@top) - point.y))
}

// Places are saved to a hundredth of a millimeter, so one may differ this much between two files.
const rounding = 0.02

fn Papered.crosses_on(self, sheet: Sheet, file: Str) -> List<Point> {
  @lines_in(sheet, file, "guides").chunks(2).map(bars => {
    [[left, right], [bottom, top]] = bars else panic("a cross has two bars")
    expect left.x < bottom.x < right.x and bottom.y < left.y < top.y
    Point { x: bottom.x, y: left.y }
  })
}

fn Papered.check_crosses(self, sheet: Sheet, files: Map<Text, Text>) {
  crosses = @crosses_on(sheet, files[sheet.name])
  neighbors = @sheets.filter(
    other => (other.column - sheet.column).abs() + (other.row - sheet.row).abs() == 1
  )
  expect crosses.all(cross => neighbors.any(other => other.depth_of(cross) > 0.0))
  for other in neighbors {
    shared = crosses.filter(cross => other.depth_of(cross) > 0.0)
    strip = if other.row == sheet.row { sheet.top - sheet.bottom } else { sheet.right - sheet.left }
    expect shared.size == 2 and (shared[0] - shared[1]).length() > F64(strip) / 2.0 - rounding
    file = files.get(other.name) else continue
    theirs = @crosses_on(other, file)
    expect shared.all(cross => theirs.any(each => (each - cross).length() < rounding))
  }
}

// Returns each side that has a pixel of each of these paints next to it.
fn sides_between(paints: [List<Paint>], a: Paint, b: Paint) -> List<Line> {
  var sides = List<Line>()
  for y, row in paints {
    for x, paint in row {
      if paint != a and paint != b { continue }
      other = if paint == a { b } else { a }
      corner = Point { x: F64(x), y: F64(y) }
      if x > 0 and row[x - 1] == other { sides.push([corner, Point { ..corner, y: F64(y + 1) }]) }
      if y > 0 and paints[y - 1][x] == other {
        sides.push([corner, Point { ..corner, x: F64(x + 1) }])
      }
    }
  }

  sides
}

fn middle_of(side: Line) -> Point { side[0].mix(side[1], 0.5) }

// A side that's right on the sheet's edge may have its line just off the sheet.
fn check_lines(sheet: Sheet, lines: [Line], sides: [Line], limit: F64) {
  nearby = sides.filter(side => sheet.depth_of(middle_of(side)) > -2.0)
  expect_near(points_along(lines), nearby, limit)
  inside = nearby.filter(side => sheet.depth_of(middle_of(side)) > 0.0)
  expect_near(points_along(inside), lines, limit)
}

// A stroke that isn't closed only ends at the sheet's edge or at an opening.
fn check_ends(sheet: Sheet, strokes: [Line], frames: [Line]) {
  for stroke in strokes.filter(each => each.first() != each.last()) {
    ends = [stroke[0], stroke[stroke.size - 1]].filter(end => sheet.depth_of(end) > rounding)
    expect_near(ends, frames, 0.5 + rounding)
  }
}

fn check_overlaps(sheets: [Sheet], outlines: [List<Line>]) {
  for index, lines in outlines {
    points = points_along(lines)
    for other, sheet in sheets {
      if other == index { continue }
      shared = points.filter(point => sheet.depth_of(point) > rounding)
      expect_near(shared, outlines[other], rounding)
    }
  }
}

// Returns points that are at most a quarter of a pixel apart.
fn points_along(lines: [Line]) -> List<Point> {
  var points = List<Point>()
  for line in lines {
    for at in 1..line.size {
      steps = 1 + (4.0 * (line[at] - line[at - 1]).length()).to_int_clamped()
      for step in 0..=steps {
        points.push(line[at - 1].mix(line[at], F64(step) / F64(steps)))
      }
    }
  }

  points
}

fn expect_near(points: [Point], lines: [Line], limit: F64) {
  expect points.first_where(point => not lines.any(line => is_near(point, line, limit))) is none
}

fn is_near(point: Point, line: Line, limit: F64) -> Bool {
  for at in 1..line.size {
    (a, b) = (line[at - 1], line[at])
    if point.y < min(a.y, b.y) - limit or point.y > max(a.y, b.y) + limit { continue }
    if (point - a).length() <= limit or (point - b).length() <= limit { return true }
    is_beside = (point - a).dot(b - a) > 0.0 and (point - b).dot(a - b) > 0.0
    if is_beside and (point - a).cross(b - a).abs() <= limit * (b - a).length() { return true }
  }

  false
}

fn Papered.check_dots(self, sheet: Sheet, file: Str) {
  var dotted = List<(Int, Int)>()
  dots = group(file, "dots")
  for dot in dots.split('<').filter(each => each.starts_with("circle ")) {
    center = @on_wall(sheet, number_in(dot, "cx"), number_in(dot, "cy"))
    radius = number_in(dot, "r") / F64(@wall.plan.pixel)
    expect 0.0 < radius < sheet.depth_of(center)
    spot = (center.x.to_int_clamped(), center.y.to_int_clamped())
    cell = @cell_at(spot.0, spot.1)
    for (x, y) in sheet.pixels() {
      nearest = Point {
        x: center.x.clamp(F64(x), F64(x + 1)),
        y: center.y.clamp(F64(y), F64(y + 1)),
      }

      if (nearest - center).length() > radius { continue }
      expect @paints[y][x] == :first and @cell_at(x, y) == cell
    }

    dotted.push(spot)
  }

  for piece in @first_color_pieces(sheet) {
    widest = wall_model.widest_brush(piece)
    inside = dotted.filter(spot => piece.has(spot))
    expect inside.size == if widest * @wall.plan.pixel >= @wall.plan.brush { 1 } else { 0 }
    expect inside.all(((x, y)) => wall_model.has_room(piece, x, y, widest))
  }
}

// Floods each piece from side to side, as far as its cell shows on the sheet.
fn Papered.first_color_pieces(self, sheet: Sheet) -> List<Set<(Int, Int)>> {
  var dry = Set.of(sheet.pixels().filter(((x, y)) => @paints[y][x] == :first))
  var pieces = List<Set<(Int, Int)>>()
  for start in sheet.pixels() {
    var piece = Set<(Int, Int)>(), waiting: List<(Int, Int)> = [start]
    while waiting.pop() is some((x, y)) {
      if not dry.has((x, y)) or @cell_at(x, y) != @cell_at(start.0, start.1) { continue }
      _ = dry.swap_remove((x, y))
      piece.add((x, y))
      waiting.extend([(x - 1, y), (x + 1, y), (x, y - 1), (x, y + 1)])
    }

    if not piece.is_empty() { pieces.push(piece) }
  }

  pieces
}

fn Papered.cell_at(self, x: Int, y: Int) -> Cell {
  @wall.pixels[y + @wall.margin][x + @wall.margin].cell
}
