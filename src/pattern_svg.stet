// Draws a pattern as SVG, at full size. One unit is one millimeter.
import markup
import ./board { Point }
import ./crosses { Cross }
import ./dots { Dot }
import ./patterns { Pattern }
import ./strokes { Stroke }
import ./svg { capital_width, guide_color }
import ./tiles { Tile }

const line_width = 0.4

// Each pen of a plotter has a group of its own.
pub fn draw(pattern: Pattern, pixel: Int) -> Text {
  page = Page { sheet: pattern.sheet, pixel }
  (width, height) = (page.width(), page.height())
  image: Html = """
    <svg xmlns="http://www.w3.org/2000/svg" width="{width}mm" height="{height}mm" viewBox="0 0 {width} {height}" font-family="sans-serif">
    <g id="outlines" fill="none" stroke="black" stroke-width="{line_width}" stroke-linejoin="round">
    {svg.with_gaps(page.paths(pattern.outlines))}</g>
    <g id="openings" fill="none" stroke="black" stroke-width="{line_width}" stroke-dasharray="6 3">
    {svg.with_gaps(page.paths(pattern.openings))}</g>
    <g id="dots" fill="black">
    {svg.with_gaps(pattern.dots.map(each => page.dot(each)))}</g>
    <g id="guides" fill="{guide_color}">
    {page.title()}
    {pattern.crosses.map(each => page.cross(each))}</g>
    </svg>

    """
  image.xml()
}

type Page { sheet: Tile, pixel: Int }

fn Page.width(self) -> Int { @sheet.area.width() * @pixel }
fn Page.height(self) -> Int { @sheet.area.height() * @pixel }

// The page is measured down from its top left corner, and the wall up from the floor.
fn Page.x(self, point: Point) -> Text { mm(point.x - F64(@sheet.area.left * @pixel)) }
fn Page.y(self, point: Point) -> Text { mm(F64(@sheet.area.top * @pixel) - point.y) }

fn Page.path_through(self, points: [Point]) -> Text {
  "M{points.map(point => "{@x(point)} {@y(point)}").join("L")}"
}

// Viewers limit an attribute's size, so a stroke with more segments goes on in another path.
const most_segments = 100_000

fn Page.paths(self, strokes: [Stroke]) -> List<Html> {
  var paths = List<Html>()
  for stroke in strokes {
    for start in 0..stroke.size - 1 by most_segments {
      paths.push("""
        <path d="{@path_through(stroke[start..].first_items(most_segments + 1))}"/>

        """)
    }
  }

  paths
}

const dot_radius = 2

// Only the pixels next to a dot's own are sure to be in its cell.
fn Page.dot(self, dot: Dot) -> Html {
  center = Point { x: F64(dot.x) + 0.5, y: F64(dot.y) + 0.5 }.scale(F64(@pixel))
  """
    <circle cx="{@x(center)}" cy="{@y(center)}" r="{min(dot_radius, @pixel)}"/>

    """
}

fn Page.cross(self, cross: Cross) -> Html {
  arms = [Point { x: cross.arm, y: 0.0 }, Point { x: 0.0, y: cross.arm }]
  path = arms.map(arm => @path_through([cross.center - arm, cross.center + arm])).join("")
  """
    <path fill="none" stroke="{guide_color}" stroke-width="{line_width}" d="{path}"/>

    """
}

const largest_font = 8.0

// On average, a character of a sheet's place is under this many times as wide as its font's size.
const place_character_width = 0.7

// The name and the place are fitted separately, so that a narrow sheet's name can still be read.
fn Page.title(self) -> Html {
  name = @sheet.name()
  place = svg.place_on_wall(@sheet, @pixel)
  (width, height) = (F64(@width()), F64(@height()))
  margin = min(width, height) / 10.0
  room = width - 2.0 * margin
  font = min(largest_font, height / 10.0)
  name_font = min(2.0 * font, room / (capital_width * F64(name.size)))
  place_font = min(font, room / (place_character_width * F64(place.size)))
  baseline = margin + name_font
  """
    <text x="{mm(margin)}" y="{mm(baseline)}" font-size="{name_font}" font-weight="bold">{name}</text>
    <text x="{mm(margin)}" y="{mm(baseline + 1.5 * place_font)}" font-size="{place_font}">{place}</text>
    """
}

// A hundredth of a millimeter is finer than a pen can draw.
fn mm(length: F64) -> Text { length.to_fixed(2).without_trailing_zeros() }

expect [0.0, 100.0, 12.5, 0.126].map(length => mm(length)) == ["0", "100", "12.5", "0.13"]
