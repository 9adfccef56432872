import ./helpers { number_in, sketch }
import ./plan

expect strips(sketch(["##.#", ".o#."]), :first, 99) == ["M0 0h2v1H0zM3 0h1v1H3zM2 1h1v1H2z"]

expect strips(sketch(["#", "#", "#"]), :first, 20)
  == ["M0 0h1v1H0zM0 1h1v1H0z", "M0 1h1v1H0zM0 2h1v1H0z"]

test "a gap is left each time that the bytes since the last one fill a path" {
  var held = Held {}
  sizes = [2_999_999, 1, 2_999_999, 5_000_000, 3_000_000, 1]
  expect sizes[..].map(size => held.gap_after(size).size) == [0, 8192, 0, 8192, 8192, 0]
}

expect [1, 10, 11, 1000, 1200, 2400].map(length => guide_spacing(length))
  == [1, 1, 2, 100, 200, 500]

test "a panel's guides are where the wall's round numbers are" {
  asked = plan.parse("wall 2000 2000\npixel 5\npanel 750 750\nzoom 3")
  panel = asked.tiling().panels()[4]
  blank = Picture { width: 150, rows: List.filled(150, List.filled(150, Paint.second)) }
  text = enlarged_panel(asked, panel, blank)
  expect text.contains(`width="540" height="540" viewBox="0 0 180 180"`)
  expect text.contains(">B2 </tspan>750 to 1500 mm from the left, 750 to 1500 mm up<")

  // 800 mm is 10 pixels into the panel, from its left and from its bottom.
  expect text.contains(`d="M10 0v151.5M30 0v`) and text.contains("M150 140H-1.5M150 120H")
  expect text.count(">800</text>") == 2 and not text.contains(">700</text>")
}

test "the key names every panel" {
  asked = plan.parse("wall 8 4\npanel 4 2")
  text = key(asked, sketch(["####", "####"]))
  expect ["A1", "B1", "A2", "B2"].all(name => text.count(">{name}</text>") == 1)
  expect text.contains(`<svg x="2" y="1" width="2" height="1">`)
}

// Returns the names in the key that lie inside their panels, which clip whatever sticks out. The
// widest bold capital is 1.1 times its font's size.
fn readable_names(asked: Plan) -> List<Text> {
  elements = key(asked, sketch(["#"])).split('<').map(each => copy each)
  var names = List<Text>(), font = 0.0, room = (0.0, 0.0)
  for element in elements {
    if element.contains(" font-size=") { font = number_in(element, "font-size") }
    if element.starts_with("svg ") {
      room = (number_in(element, "width"), number_in(element, "height"))
    }

    if element.starts_with("text ") and element.cut('>').1 is some(name) {
      right = number_in(element, "x") + 1.1 * font * F64(name.size)
      if right <= room.0 and 0.0 < font <= number_in(element, "y") <= room.1 { names.push(name) }
    }
  }

  names
}

test "the key shows the names of the narrow panels at the top and the right" {
  expect readable_names(plan.parse("wall 1100 1050")) == ["A1", "B1", "A2", "B2"]
}

type WallSide = Int where 2 <= it <= 6000
type PanelSide = Int where 200 <= it <= 3000

test "the key shows every panel's name on any wall" (wall: [WallSide; 2], size: [PanelSide; 2]) {
  asked = plan.parse("wall {wall[0]} {wall[1]}\npanel {size[0]} {size[1]}")
  expect readable_names(asked) == asked.tiling().panels().map(panel => panel.name())
}

// Returns the labels under the last panel that run into the one before. A digit is at most 0.7
// times as wide as its font's size.
fn crowded_labels(asked: Plan) -> List<Text> {
  panels = asked.tiling().panels()
  var crowded = List<Text>(), font = 0.0, taken = -F64.infinity()
  text = enlarged_panel(asked, panels[panels.size - 1], sketch(["#"]))
  for element in text.split('<') {
    if element.starts_with("g ") { font = number_in(element, "font-size") }
    if element.contains("middle") and element.cut('>').1 is some(label) {
      (middle, half) = (number_in(element.replace("'", `"`), "x"), 0.35 * font * F64(label.size))
      if middle - half < taken { crowded.push(label) }
      taken = middle + half
    }
  }

  expect taken > 0.0
  crowded
}

test "a small panel's labels can be told apart" {
  expect crowded_labels(plan.parse("wall 2200 200\npixel 10\nbrush 30\npanel 200 200")) == []
}

type PixelSide = Int where 1 <= it <= 50
type Count = Int where 1 <= it <= 140

test "a panel's labels can be told apart at any scale" (
  pixel: PixelSide,
  pixels: Count,
  panels: Count,
) {
  side = pixels * pixel
  settings = "pixel {pixel}\nbrush {3 * pixel}\npanel {side} {side}"
  expect crowded_labels(plan.parse("wall {panels * side} {side}\n{settings}")) == []
}

test "no picture has an attribute or a stretch of tags that's too long for libxml2" {
  // Stripes of the smallest cell, on the widest wall, a square one and a tall one.
  (width, height) = each((1_000_000, 4), (2000, 2000), (6, 600_000))
  paint = each(Paint.first, Paint.bare)
  row = List.filled_by(width, x => if x % 6 < 3 { paint } else { Paint.second })
  stripes = Picture { width, rows: List.filled(height, row) }
  asked = plan.parse("wall {width} {height}\npanel {width} {height}\npixel 1")
  panel = asked.tiling().panels()[0]
  for text in [design(asked, stripes), key(asked, stripes), enlarged_panel(asked, panel, stripes)] {
    for part in text.split('"') { expect part.size < 10_000_000 }
    for part in text.split_text(" ".repeat(8000)) { expect part.size < 10_000_000 }
  }
}
