// Draws the design and its panels as SVG. One unit is one pixel of the design, and the shapes
// follow the pixels exactly.
import codec
import markup
import ./board { Paint }
import ./paper { Paper }
import ./picture { Picture }
import ./plan { Palette, Plan }
import ./tiles { Tile }

pub const guide_color = "#e6007e"

// A viewer chooses the font, so names are fitted by the widest bold capital, which is at most this
// many times as wide as its font's size.
pub const capital_width = 1.1

pub fn design(plan: Plan, picture: Picture) -> Text {
  document(picture.width, picture.height(), 1, paintwork(picture, plan.palette))
}

// The design, with each panel outlined and named.
pub fn key(plan: Plan, picture: Picture) -> Text {
  tiling = plan.tiling()
  key_to(plan, picture, tiling.panels(), min(tiling.panel_width, tiling.panel_height))
}

// The design, with these sheets outlined and named. Upper ones come first, so that their edges
// don't strike out the names below them.
pub fn pattern_key(plan: Plan, picture: Picture, paper: Paper, sheets: [Tile]) -> Text {
  key_to(plan, picture, sheets.sorted_by(each => -each.row), min(paper.width, paper.height))
}

// `whole_side` is the shorter side of a tile that the wall's edge doesn't cut.
fn key_to(plan: Plan, picture: Picture, tiles: [Tile], whole_side: Int) -> Text {
  shortest_side = min(whole_side, min(plan.columns(), plan.rows()))
  font = F64(shortest_side) / 8.0
  var outlines = List<Html>()
  for tile in tiles {
    area = tile.area

    // A tile clips its name, and those at the top and the right may be narrow. The name has a
    // quarter of its font's size to spare on each side.
    widest = F64(area.width()) / (capital_width * F64(tile.name().size) + 0.5)
    size = min(font, min(widest, F64(area.height()) / 1.5))
    baseline = size * 1.1  // This leaves room above the capitals for the frame and their outline.
    outlines.push("""
      <svg x="{area.left}" y="{picture.height() - area.top}" width="{area.width()}" height="{area.height()}">
      <rect width="100%" height="100%" fill="none" stroke="{guide_color}" stroke-width="{size / 8.0}"/>
      <text x="{size / 4.0}" y="{baseline}" font-size="{size}" stroke="white" stroke-width="{size / 3.0}">{tile.name()}</text>
      </svg>

      """)
  }

  document(picture.width, picture.height(), 1, """
    {paintwork(picture, plan.palette)}
    <g font-weight="bold" fill="{guide_color}" paint-order="stroke" stroke-linejoin="round">
    {outlines}</g>
    """)
}

// One panel, enlarged, under a grid that's labeled in millimeters on the wall.
pub fn enlarged_panel(plan: Plan, panel: Tile, picture: Picture) -> Text {
  tiling = plan.tiling()
  longest_side = max(min(tiling.panel_width, tiling.width), min(tiling.panel_height, tiling.height))
  font = longest_side.ceil_div(50)
  margin = 5 * font

  // A narrow panel still needs room for its title.
  width = max(picture.width, 45 * font) + 2 * margin
  document(width, picture.height() + 2 * margin, plan.zoom, """
    <rect width="100%" height="100%" fill="white"/>
    <g transform="translate({margin} {margin})" font-size="{font}">
    <text y="{-3 * font / 2}"><tspan font-size="{2 * font}" font-weight="bold">{panel.name()} </tspan>{place_on_wall(panel, plan.pixel)}</text>
    {paintwork(picture, plan.palette)}
    {guides(panel, plan.pixel, longest_side)}</g>
    """)
}

pub fn place_on_wall(tile: Tile, pixel: Int) -> Text {
  area = tile.area
  across = "{area.left * pixel} to {area.right * pixel} mm from the left"
  "{across}, {area.bottom * pixel} to {area.top * pixel} mm up"
}

// Returns a round number of millimeters that divides this length into ten parts or fewer.
fn guide_spacing(length: Int) -> Int {
  var power = 1
  loop {
    for digit in [1, 2, 5] {
      if length <= 10 * digit * power { return digit * power }
    }

    power *= 10
  }
}

fn guides(panel: Tile, pixel: Int, longest_side: Int) -> Html {
  spacing = guide_spacing(longest_side * pixel)
  font = F64(longest_side) / 50.0  // The longest label still fits between two guides.
  area = panel.area
  var lines = "", labels = List<Html>()
  for distance in (area.left * pixel).round_up(spacing)..=area.right * pixel by spacing {
    x = F64(distance - area.left * pixel) / F64(pixel)
    lines.add("M{x} 0v{F64(area.height()) + font / 2.0}")
    y = F64(area.height()) + 1.6 * font
    labels.push("<text x='{x}' y='{y}' text-anchor='middle'>{distance}</text>\n")
  }

  for distance in (area.bottom * pixel).round_up(spacing)..=area.top * pixel by spacing {
    y = F64(area.top * pixel - distance) / F64(pixel)
    lines.add("M{area.width()} {y}H{-font / 2.0}")
    labels.push(
      "<text x='{-0.75 * font}' y='{y}' dy='0.35em' text-anchor='end'>{distance}</text>\n"
    )
  }

  """
    <rect width="{area.width()}" height="{area.height()}" fill="none" stroke="black" stroke-width="{font / 20.0}"/>
    <path stroke="{guide_color}" stroke-width="{font / 20.0}" d="{lines}"/>
    <g font-size="{font}">{labels}</g>
    """
}

// The second color is the ground, so that no hairline shows between the two when it's scaled.
fn paintwork(picture: Picture, palette: Palette) -> Html {
  """
    <rect id="second" width="{picture.width}" height="{picture.height()}" fill="{fill(palette, :second)}"/>
    {layer(picture, palette, :first)}{layer(picture, palette, :bare)}
    """
}

// Viewers that are built on libxml2 give up once they hold ten million bytes of a file, and are
// only sure to let go of them in a gap that's longer than one read. Paths are kept large otherwise,
// since a faint line can show where two meet.
const full_path_bytes = 3_000_000
const gap_bytes = 8192

// The bytes that have been written since the last gap.
type Held { bytes: Int = 0 }

// Counts these bytes, and returns the spaces to write after them, which are mostly none.
fn Held.gap_after(edit self, bytes: Int) -> Text {
  @bytes += bytes
  if @bytes < full_path_bytes { return "" }
  @bytes = 0
  " ".repeat(gap_bytes)
}

pub fn with_gaps(elements: [Html]) -> Html {
  var joined: Html = "", held = Held {}
  for element in elements {
    joined.add(element)
    joined.add("{held.gap_after(element.text().size)}")
  }

  joined
}

// A layer has only a few paths, so their tags needn't be counted.
fn layer(picture: Picture, palette: Palette, paint: Paint) -> List<Html> {
  var paths = List<Html>(), held = Held {}
  for path in strips(picture, paint, full_path_bytes) {
    paths.push("""
      <path class="{paint.name}" fill="{fill(palette, paint)}" d="{path}"/>{held.gap_after(path.size)}

      """)
  }

  paths
}

fn fill(palette: Palette, paint: Paint) -> Text { "#{codec.hex(palette.color_of(paint))}" }

// Returns paths with a rectangle for each run of this paint in each row. Once a path is full, the
// next one begins by repeating its last row, which helps to hide the joint.
fn strips(picture: Picture, paint: Paint, full_bytes: Int) -> List<Text> {
  var paths = List<Text>(), path = "", previous = ""
  for y, row in reverse picture.rows {
    if path.size >= full_bytes { paths.push(replace(edit path, previous)) }
    previous = row_strips(row, picture.height() - 1 - y, paint)
    path.add(previous)
  }

  paths.push(path)
  paths
}

fn row_strips(row: [Paint], from_top: Int, paint: Paint) -> Text {
  var path = "", x = 0
  for run in row.chunks_by(pixel => pixel) {
    if run[0] == paint { path.add("M{x} {from_top}h{run.size}v1H{x}z") }
    x += run.size
  }

  path
}

fn document(width: Int, height: Int, zoom: Int, content: Html) -> Text {
  image: Html = """
    <svg xmlns="http://www.w3.org/2000/svg" width="{width * zoom}" height="{height * zoom}" viewBox="0 0 {width} {height}" font-family="sans-serif">
    {content}
    </svg>

    """
  image.xml()
}
