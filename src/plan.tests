fn refusal(text: Str) -> Text {
  _ = parse(text) catch Mistake(mistake) {
    return if mistake.line is some(line) { "{line}: {mistake.message}" } else { mistake.message }
  }

  "accepted"
}

test "a wall is all that a plan needs" {
  expect parse("wall 600 300") == Plan { width: 600, height: 300 }
}

test "reads settings and openings in any order, past comments and blank lines" {
  plan = parse("""
    // The stairwell
    door left 0 width 90 height 200
    cell 50  // a hand's width

    wall 600 300
    pixel 1
    colors #FF0000 #0000ff
    window left 500 sill 100 width 100 height 200
    """)
  expect plan == Plan {
    width: 600,
    height: 300,
    cell: 50,
    pixel: 1,
    palette: Palette { first: [255, 0, 0], second: [0, 0, 255] },
    openings: [
      Opening { line: 2, left: 0, sill: 0, width: 90, height: 200 },
      Opening { line: 8, left: 500, sill: 100, width: 100, height: 200 },
    ],
  }
}

test "reads the warps in order" {
  plan = parse("""
    wall 600 300
    twist at -10 20 radius 30 degrees -720
    swell at 1 2 radius 3 strength 4
    ring at 1 2 radius 3 width 6 strength 150
    pinch at 5 6 radius 7 strength 0
    """)
  expect plan.warps == [
    Warp { line: 2, kind: :twist, x: -10, y: 20, radius: 30, strength: -720 },
    Warp { line: 3, kind: :swell, x: 1, y: 2, radius: 3, strength: 4 },
    Warp { line: 4, kind: :ring(6), x: 1, y: 2, radius: 3, strength: 150 },
    Warp { line: 5, kind: :pinch, x: 5, y: 6, radius: 7, strength: 0 },
  ]
}

const warp_lines: List<Text> = [
  "swell at 1 2 radius 3 strength 4",
  "pinch at 5 6 radius 7 strength 0",
  "ring at 1 2 radius 3 width 6 strength 150",
  "twist at -10 20 radius 30 degrees -720",
]

test "a warp is kept if its line ends in keep, before any comment" {
  text = "wall 600 300\n{each(warp_lines)}"
  (ending, is_kept) = each(
    (" keep", true),
    ("\tkeep  // the ball", true),
    (" keep// keep", true),
    (" // keep", false),
  )
  expect parse(text + ending).warps == [Warp { ..parse(text).warps[0], is_kept }]
}

test "anywhere else on a warp's line, keep is a mistake" {
  words = each(warp_lines).words().list()
  ending = each("", " keep")
  for at in 0..words.size {
    // It comes before a word, or in its place.
    for rest in [at, at + 1] {
      line = "{words[..at].join(" ")} keep {words[rest..].join(" ")}{ending}"
      expect refusal("wall 600 300\n{line}").starts_with("2: ")
    }
  }
}

test "a warp's line can end in nothing but one keep" {
  ending = each("keep keep", "keep 4", "4", "Keep", "kept", "[keep]")
  expect refusal("wall 600 300\nswell at 1 2 radius 3 strength 4 {ending}")
    == "2: expected: swell at X Y radius R strength PERCENT [keep]"
}

test "only a warp can be kept" {
  keyword = each(Keyword.all.filter(word => word is not :swell | :pinch | :ring | :twist))
  expect refusal("{keyword.form} keep") == "1: expected: {keyword.form}"
}

test "refuses a warp that makes no sense" {
  expect refusal("wall 600 300\nswell at 1 2 radius 3 strength -4")
    == "2: '-4' isn't a whole number from 0 to 10000"
  expect refusal("wall 600 300\nring at 1 2 radius 3 width 7 strength 50")
    == "2: its width is over twice its radius"
}

test "reads a file that was saved on Windows" {
  expect parse("\u{feff}wall 600 300\r\ncell 50\r\n").cell == 50
}

table Ending          | text: Str {
  lf                  | "\n"
  crlf                | "\r\n"
  cr                  | "\r"
  line_separator      | "\u{2028}"
  paragraph_separator | "\u{2029}"
}

data Written { has_door: Bool, has_comment: Bool, ending: Ending }

test "every line is read and counted, whichever way the one before it ends" (lines: List<Written>) {
  var text = "", door_lines = List<Int>()
  for index, line in lines {
    if line.has_door {
      text.add("door left 0 width 100 height 300")
      door_lines.push(index + 1)
    }

    if line.has_comment { text.add("// hall") }

    // An empty line between a CR and an LF would make them one ending.
    if text.ends_with("\r") and line.ending == :lf { text.add(" ") }
    text.add(line.ending.text)
  }

  expect parse("{text}wall 600 400").openings.map(door => door.line) == door_lines
  expect refusal("{text}wall 600") == "{lines.size + 1}: expected: wall WIDTH HEIGHT"
}

test "says what's wrong, and on which line" {
  expect refusal("") == "the plan needs a line: wall WIDTH HEIGHT"
  expect refusal("wall 600") == "1: expected: wall WIDTH HEIGHT"
  expect refusal("wall 600 0") == "1: '0' isn't a whole number from 1 to 1000000"
  expect refusal("wall 6.5 3") == "1: '6.5' isn't a whole number from 1 to 1000000"
  expect refusal("wall 1 1") == "the wall is smaller than a pixel"
  expect refusal("wall 600 300\npanel 100 1") == "a panel is smaller than a pixel"
  expect refusal("wall 600 300\n\nwall 1 1") == "3: there's already a line for wall"
  expect refusal("wall 600 300\nroof 1").starts_with("2: 'roof' isn't one of: wall, cell, ")
  expect refusal("wall 600 300\ndoor left 1 height 2 width 3")
    == "2: expected: door left X width W height H"
  expect refusal("wall 600 300\ncolors red #000000") == "2: 'red' isn't a color such as #14213d"
}

test "the plain board has to suit the brush" {
  expect refusal("wall 600 300\npixel 7") == "a 20 mm brush needs to be at least 3 pixels wide"
  expect refusal("wall 600 300\ncell 21") == "a 20 mm brush needs cells of at least 22 mm"
  expect refusal("wall 600 300\ncell 22") == "accepted"
}

test "an opening has to be inside the wall" {
  opening = each("door left 501 width 100 height 9", "window left 0 sill 1 width 9 height 300")
  expect refusal("wall 600 300\n{opening}") == "2: it doesn't fit in the wall"
}

test "paper is rounded down to whole pixels, even if their size comes later" {
  expect parse("wall 1000 800\npaper 404 304 overlap 154\npixel 5").paper
    == Paper { width: 80, height: 60, overlap: 30 }
  expect parse("wall 1000 800\npaper 8 9 overlap 4").paper
    == Paper { width: 4, height: 4, overlap: 2 }
}

test "an overlap is from two pixels to half the sheet's shorter side" {
  (rest, least, most) = each(
    ("500 400 overlap 202", 4, 200),
    ("400 500 overlap 202", 4, 200),
    ("500 403 overlap 202", 4, 200),
    ("500 400 overlap 9\npixel 5", 10, 200),
    ("500 400 overlap 0", 4, 200),
    ("500 400 overlap -20", 4, 200),
    ("500 400 overlap 20.5", 4, 200),
    ("500 400 overlap 1000001", 4, 200),
    ("1 1 overlap 4", 4, 0),
  )
  low = "at least 2 pixels ({least} mm)"
  high = "at most half the sheet's shorter side ({most} mm)"
  expect refusal("wall 1000 800\npaper {rest}")
    == "2: the overlap has to be a whole number that's {low}, and {high}"
}

expect refusal("wall 90 90\npaper 8 8 overlap 4\npaper 8 8 overlap 4")
  == "3: there's already a line for paper"

test "one color spelled two ways is refused" {
  expect refusal("wall 600 300\ncolors #abcdef #ABCDEF") == "2: the two colors have to differ"
}

test "any text is accepted or refused, without a panic" (text: Text) {
  _ = refusal("wall 600 300\n{text}")
}

test "an opening never has a paint's color" (palette: Palette) {
  expect palette.color_of(:bare) != palette.first and palette.color_of(:bare) != palette.second
}

expect Palette { first: [0x90; 3], second: [0xc0; 3] }.color_of(:bare) == [0x40; 3]
