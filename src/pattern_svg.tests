import ./helpers { number_in }
import ./rect { Rect }
import ./tiles { Tile }

type Side = Int where 1 <= it <= 700
type Index = Int where 0 <= it <= 800
type PixelSide = Int where 1 <= it <= 50

test "the title fits on any sheet" (size: [Side; 2], column: Index, row: Index, pixel: PixelSide) {
  (left, bottom) = (column * size[0], row * size[1])
  area = Rect { left, right: left + size[0], bottom, top: bottom + size[1] }
  title = Page { sheet: Tile { column, row, area }, pixel }.title().xml()
  var taken = 0.0
  for index, line in title.lines() {
    words = line.split_in(ascii_set("<>")).list()[2]
    (x, y, font) = (number_in(line, "x"), number_in(line, "y"), number_in(line, "font-size"))
    expect 0.0 < x < x + [1.1, 0.7][index] * font * F64(words.size) < F64(size[0] * pixel)
    expect taken < y - font and y + 0.3 * font < F64(size[1] * pixel)
    taken = y
  }

  expect taken > 0.0
}

test "a pattern has no attribute or stretch of tags that's too long for libxml2" {
  set_time_limit(120s)
  area = Rect { left: 0, right: 1_000_000, bottom: 0, top: 1_000_000 }
  pattern = Pattern {
    sheet: Tile { column: 0, row: 0, area },
    outlines: [List.filled_by(550_001, at => Point { x: 999_999.25 - F64(at), y: 0.25 })],
    openings: [],
    dots: List.filled(250_000, Dot { x: 999_990, y: 5 }),
    crosses: [],
  }

  text = draw(pattern, 1)
  expect text.count("L") == 550_000 and text.count("<circle") == 250_000
  expect text.split_text(" ".repeat(8000)).all(part => part.size < 10_000_000)
}
