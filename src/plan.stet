// The muralist's plan, and the text that he writes it in. Lengths are in millimeters, and places
// are measured from the wall's bottom left corner.
import codec
import ./board { Paint, Point }
import ./panels { Tiling }
import ./paper { Paper, least_overlap }
import ./rect { Rect }
import ./warps { Kind, Warp, max_strength }
import ./tiles { Tile }

// A kilometer is beyond any wall, and keeps every product of two lengths within an Int.
pub const max_length = 1_000_000
const max_zoom = 1000

pub type Length = Int where 1 <= it <= max_length
pub type Offset = Int where 0 <= it <= max_length
pub type Zoom = Int where 1 <= it <= max_zoom
pub type Rgb = [u8; 3]

pub data Palette { first: Rgb, second: Rgb } where first != second

// Doors and windows are drawn in a gray that can't be mistaken for either paint.
pub fn Palette.color_of(self, paint: Paint) -> Rgb {
  match paint {
    :first => @first
    :second => @second
    :bare => {
      grays: List<Rgb> = [[0x90; 3], [0xd0; 3], [0x40; 3]]
      grays.first_where(gray => looks_different(gray, @first) and looks_different(gray, @second))
        else panic("no color is close to two of the grays")
    }
  }
}

fn looks_different(a: Rgb, b: Rgb) -> Bool {
  [0, 1, 2].any(channel => (Int(a[channel]) - Int(b[channel])).abs() >= 0x20)
}

// A door or a window.
pub data Opening { line: Int, left: Offset, sill: Offset, width: Length, height: Length }

pub data Plan {
  width: Length,
  height: Length,
  cell: Length = 200,
  brush: Length = 20,
  pixel: Length = 2,
  palette: Palette = Palette { first: [0x14, 0x21, 0x3d], second: [0xf4, 0xec, 0xd8] },
  panel_width: Length = 1000,
  panel_height: Length = 1000,
  zoom: Zoom = 2,
  paper: Paper? = none,
  openings: List<Opening> = [],
  warps: List<Warp> = [],
}

// Returns how many pixels have their centers less than this far from the wall's edge. A pixel
// belongs to whatever its center is in.
pub fn Plan.pixels_before(self, distance: Size) -> Size {
  claim (2 * result - 1) * @pixel < 2 * distance <= (2 * result + 1) * @pixel

  (2 * distance + @pixel - 1) / (2 * @pixel)
}

pub fn Plan.columns(self) -> Size {
  claim every x: Int { (x < result) == ((2 * x + 1) * @pixel < 2 * @width) }

  @pixels_before(@width)
}

pub fn Plan.rows(self) -> Size {
  claim every y: Int { (y < result) == ((2 * y + 1) * @pixel < 2 * @height) }

  @pixels_before(@height)
}

pub fn Plan.center_of(self, x: Int, y: Int) -> Point {
  Point { x: (F64(x) + 0.5) * F64(@pixel), y: (F64(y) + 0.5) * F64(@pixel) }
}

// The pixel's center is in the opening. Lengths are doubled, to keep them whole.
pub spec fn Plan.is_inside(self, opening: Opening, x: Int, y: Int) -> Bool {
  2 * opening.left <= (2 * x + 1) * @pixel < 2 * (opening.left + opening.width)
    and 2 * opening.sill <= (2 * y + 1) * @pixel < 2 * (opening.sill + opening.height)
}

pub spec fn Plan.is_open(self, x: Int, y: Int) -> Bool {
  any opening in @openings { @is_inside(opening, x, y) }
}

pub fn Plan.pixels_in(self, opening: Opening) -> Rect {
  claim every x: Int {
    every y: Int { result.has(x, y) == @is_inside(opening, x, y) }
  }

  Rect {
    left: @pixels_before(opening.left),
    right: @pixels_before(opening.left + opening.width),
    bottom: @pixels_before(opening.sill),
    top: @pixels_before(opening.sill + opening.height),
  }
}

// The brush is a disc with this many pixels on each side of its center pixel. That makes it the
// smallest odd number of pixels that's at least as wide as the plan says.
pub fn Plan.brush_radius(self) -> Size {
  claim (2 * result - 1) * @pixel < @brush <= (2 * result + 1) * @pixel

  @brush.ceil_div(@pixel) / 2
}

// A panel is rounded down to whole pixels.
pub fn Plan.tiling(self) -> Tiling {
  claim result.width == @columns() and result.height == @rows()

  Tiling {
    width: @columns(),
    height: @rows(),
    panel_width: @panel_width / @pixel,
    panel_height: @panel_height / @pixel,
  }
}

// Returns all the sheets of paper that cover the wall, whether or not they need a pattern.
pub fn Plan.sheets(self) -> List<Tile> {
  if @paper is some(size) { size.sheets(@columns(), @rows()) } else { [] }
}

// The line is none if the mistake isn't on any one line.
pub data Mistake { line: Int?, message: Text }

table Keyword | form: Str                                       | may_repeat: Bool | may_keep: Bool {
  wall        | "wall WIDTH HEIGHT"                             | false            | false
  cell        | "cell SIDE"                                     | false            | false
  brush       | "brush WIDTH"                                   | false            | false
  pixel       | "pixel SIDE"                                    | false            | false
  colors      | "colors #RRGGBB #RRGGBB"                        | false            | false
  panel       | "panel WIDTH HEIGHT"                            | false            | false
  zoom        | "zoom TIMES"                                    | false            | false
  paper       | "paper WIDTH HEIGHT overlap LENGTH"             | false            | false
  door        | "door left X width W height H"                  | true             | false
  window      | "window left X sill Y width W height H"         | true             | false
  swell       | "swell at X Y radius R strength PERCENT"        | true             | true
  pinch       | "pinch at X Y radius R strength PERCENT"        | true             | true
  ring        | "ring at X Y radius R width W strength PERCENT" | true             | true
  twist       | "twist at X Y radius R degrees ANGLE"           | true             | true
}

// A line of the plan that has the right words for its keyword. The values are those that stand
// where the keyword's form has capitals.
type Line { number: Int, keyword: Keyword, values: List<Text>, is_kept: Bool }

pub fn parse(text: Str) -> Plan {
  var lines = List<Line>(), seen = Set<Keyword>()
  for index, whole in with_plain_endings(text).trim_prefix("\u{feff}").lines() {
    (content, _) = whole.cut_text("//")
    if content.is_blank() { continue }
    line = Line.read(index + 1, content.words().list())
    if seen.has(line.keyword) and not line.keyword.may_repeat {
      fail line.mistake("there's already a line for {line.keyword.name}")
    }

    seen.add(line.keyword)
    lines.push(line)
  }

  wall = lines.first_where(line => line.keyword == :wall)
    else fail Mistake { line: none, message: "the plan needs a line: {Keyword.wall.form}" }
  var plan = Plan { width: wall.length(0), height: wall.length(1) }
  for line in lines { plan.apply(line) }
  plan.check_sizes()
  if lines.first_where(each => each.keyword == :paper) is some(line) {
    plan.paper = line.paper(plan.pixel)
  }

  plan
}

// An editor may show any of these as the end of a line. CRLF goes first, so that it counts once.
fn with_plain_endings(text: Str) -> Text {
  text.replace("\r\n", "\n").replace("\r", "\n").replace("\u{2028}", "\n").replace("\u{2029}", "\n")
}

fn Plan.apply(edit self, line: Line) {
  match line.keyword {
    :wall => {}
    :cell => @cell = line.length(0)
    :brush => @brush = line.length(0)
    :pixel => @pixel = line.length(0)
    :colors => @palette = line.palette()
    :panel => {
      @panel_width = line.length(0)
      @panel_height = line.length(1)
    }
    :zoom => @zoom = line.whole_number(0, 1, max_zoom)
    :paper => {}  // It's read last, once the size of a pixel is known.
    :door => @add_opening(Opening {
      line: line.number,
      left: line.offset(0),
      sill: 0,
      width: line.length(1),
      height: line.length(2),
    })
    :window => @add_opening(Opening {
      line: line.number,
      left: line.offset(0),
      sill: line.offset(1),
      width: line.length(2),
      height: line.length(3),
    })
    :swell => @warps.push(line.warp(:swell))
    :pinch => @warps.push(line.warp(:pinch))
    :twist => @warps.push(line.warp(:twist))
    :ring => {
      width = line.length(3)
      if width > 2 * line.length(2) { fail line.mistake("its width is over twice its radius") }
      @warps.push(line.warp(:ring(width)))
    }
  }
}

fn Plan.add_opening(edit self, opening: Opening) {
  if opening.left + opening.width > @width or opening.sill + opening.height > @height {
    fail Mistake { line: opening.line, message: "it doesn't fit in the wall" }
  }

  @openings.push(opening)
}

fn Plan.check_sizes(self) {
  if @pixel > min(@width, @height) {
    fail Mistake { line: none, message: "the wall is smaller than a pixel" }
  }

  if @pixel > min(@panel_width, @panel_height) {
    fail Mistake { line: none, message: "a panel is smaller than a pixel" }
  }

  if @brush < 3 * @pixel {
    fail Mistake { line: none, message: "a {@brush} mm brush needs to be at least 3 pixels wide" }
  }

  // Easing can do no better than the plain board. A cell's width is an odd number of pixels.
  smallest_cell = (2 * @brush_radius() + 1) * @pixel
  if @cell < smallest_cell {
    fail Mistake {
      line: none,
      message: "a {@brush} mm brush needs cells of at least {smallest_cell} mm",
    }
  }
}

fn Line.read(number: Int, words: [Str]) -> Line {
  keyword = Keyword.from_name(words[0]) else {
    known = Keyword.all.map(each => each.name).join(", ")
    fail Mistake { line: number, message: "'{words[0]}' isn't one of: {known}" }
  }

  form = keyword.form.words().list()
  ending = if keyword.may_keep { " [keep]" } else { "" }
  wrong_form = Mistake { line: number, message: "expected: {keyword.form}{ending}" }
  is_kept = keyword.may_keep and words.last() == "keep"
  word_count = if is_kept { form.size + 1 } else { form.size }
  if words.size != word_count { fail wrong_form }
  var values = List<Text>()
  for at, expected in form {
    if expected != expected.lower_ascii() {
      values.push(words[at])
    } else if words[at] != expected {
      fail wrong_form
    }
  }

  Line { number, keyword, values, is_kept }
}

fn Line.mistake(self, message: Str) -> Mistake { Mistake { line: @number, message } }

fn Line.whole_number(self, at: Size, low: Int, high: Int) -> Int {
  claim if succeeds { low <= result <= high }

  if @values[at].to_int() is some(number) and low <= number <= high { return number }
  fail @mistake("'{@values[at]}' isn't a whole number from {low} to {high}")
}

fn Line.length(self, at: Size) -> Length { @whole_number(at, 1, max_length) }
fn Line.offset(self, at: Size) -> Offset { @whole_number(at, 0, max_length) }

// A warp's center may be off the wall.
fn Line.warp(self, kind: Kind) -> Warp {
  weakest = if kind == :twist { -max_strength } else { 0 }
  Warp {
    line: @number,
    kind,
    x: @whole_number(0, -max_length, max_length),
    y: @whole_number(1, -max_length, max_length),
    radius: @length(2),
    strength: @whole_number(@values.size - 1, weakest, max_strength),
    is_kept: @is_kept,
  }
}

fn Line.color(self, at: Size) -> Rgb {
  if @values[at].strip_prefix("#") is some(digits)
      and codec.from_hex(digits) is some([red, green, blue]) {
    return [red, green, blue]
  }

  fail @mistake("'{@values[at]}' isn't a color such as #14213d")
}

fn Line.palette(self) -> Palette {
  first = @color(0)
  second = @color(1)
  if first == second { fail @mistake("the two colors have to differ") }
  Palette { first, second }
}

// Each length is rounded down to whole pixels.
fn Line.paper(self, pixel: Length) -> Paper {
  width = @length(0) / pixel
  height = @length(1) / pixel
  most = min(width, height) / 2
  if @values[2].to_int() is some(overlap) and least_overlap <= overlap / pixel <= most {
    return Paper { width, height, overlap: overlap / pixel }
  }

  low = "at least {least_overlap} pixels ({least_overlap * pixel} mm)"
  high = "at most half the sheet's shorter side ({most * pixel} mm)"
  fail @mistake("the overlap has to be a whole number that's {low}, and {high}")
}
