// The design, the key and the panels that a run saves.
import server/scenarios { read_file, run_command }
import ../board { Paint }
import ../main { small_mural, with_plan }
import ../output { Format }
import ../plan { Plan }
import ../samples { Sample }
import ../wall_model { Wall }
import ./saved {
  Pixels, color_of, enlarged, read_picture, read_ppm, read_svg, reassembled, whole_number,
}

test "the saved panels fit back together into the saved design" with scenarios {
  zoom = each(1, 3)
  with_plan(small_mural(each("20 22", "17 9", "60 2", "500 500"), zoom), () => {
    expect run_command("plan out --format ppm").exit_code == 0
    design = read_ppm("out/design.ppm") else panic("there's no design")
    expect reassembled(name => read_ppm("out/panel-{name}.ppm")) == enlarged(design, zoom)

    expect run_command("plan drawn").exit_code == 0
    expect read_svg("drawn/design.svg") == design
    expect reassembled(name => read_svg("drawn/panel-{name}.svg")) == design
  })
}

test "every panel that the report counts is saved, however many there are" with scenarios {
  set_time_limit(120s)
  format = each(Format.all)
  (text, count, last) = each(
    ("wall 270 330\npanel 10 10", 891, "AA33"),

    // Small, twisted cells make a panel differ from its neighbors.
    (
      "wall 270 330\npanel 10 10\ncell 14\nbrush 6\ntwist at 135 165 radius 300 degrees 30",
      891,
      "AA33",
    ),
    ("wall 2816 4\npanel 4 4\ncell 6\nbrush 6", 704, "AAB1"),
    ("wall 4 4004\npanel 4 4\ncell 6\nbrush 6", 1001, "A1001"),
  )
  with_plan(text, () => {
    printed = run_command("plan out --format {format.name}").stdout
    expect printed.lines().has("Panels: {count}, from A1 at the bottom left to {last}, at zoom 2")
    expect_panels(format, read_picture("design", format) else panic("there's no design"))
    expect read_picture("panel-{last}", format) is not none
  })
}

test "each saved SVG frames its whole picture, and a panel is enlarged" with scenarios {
  with_plan("wall 200 100\npanel 100 60\nzoom 3", () => {
    expect run_command("plan out").exit_code == 0
    for (name, part) in [
      ("design", `width="100" height="50" viewBox="0 0 100 50"`),
      ("key", `width="100" height="50" viewBox="0 0 100 50"`),
      ("key", ">B2</text>"),
      ("panel-B2", `width="180" height="90" viewBox="0 0 60 30"`),
      ("panel-B2", `transform="translate(5 5)"`),
      ("panel-B2", "100 to 200 mm from the left, 60 to 100 mm up"),
    ] {
      expect read_file("out/{name}.svg") is some(text) and text.contains(part)
    }
  })
}

test "a design that takes several paths for a color has all its pixels" with scenarios {
  with_plan("wall 1100 1000\npixel 1\nbrush 3\ncell 3\nzoom 1", () => {
    expect run_command("plan out --format ppm").exit_code == 0
    expect run_command("plan drawn").exit_code == 0
    expect read_file("drawn/design.svg")?.count(`class="first"`) == 2
    expect read_svg("drawn/design.svg") == read_ppm("out/design.ppm")
  })
}

// An SVG is read in its own units, and a PPM has the default zoom.
fn expect_panels(format: Format, design: Pixels) {
  expect reassembled(name => read_picture("panel-{name}", format))
    == enlarged(design, if format == :ppm { 2 } else { 1 })
}

type PanelShare = Int where 1 <= it <= 3

test "the saved mural is the plan with the printed changes, and has the printed areas" (
  sample: Sample,
  format: Format,
  across: PanelShare,
  up: PanelShare,
) with scenarios {
  asked = sample.plan()
  panel = "{asked.width / across + asked.pixel} {asked.height / up + asked.pixel}"
  with_plan("{sample.text()}\npanel {panel}", () => {
    result = run_command("plan out --format {format.name}")
    printed = result.stdout
    expect result.exit_code == 0 and read_file("out/report.txt") == printed

    wall = Wall.of(as_reported(asked, printed))
    expect wall.offenders().is_empty()
    expect printed.lines().has(cells_line(wall))
    paints = wall.paints()
    design = paints.map(row => row.map(paint => color_of(paint)))
    expect read_picture("design", format) == design
    expect_panels(format, design)
    expect read_svg("out/key.svg") == design
    for (paint, name) in [(Paint.first, "#14213d"), (:second, "#f4ecd8"), (:bare, "openings")] {
      expect_area(printed, name, paints.sum(row => row.count(each => each == paint)), asked.pixel)
    }
  })
}

// Edits the plan by the report's entries, as the muralist would.
fn as_reported(asked: Plan, printed: Str) -> Plan {
  var reported = copy asked
  entries = printed.lines().filter(line => line.starts_with("  line "))
  for entry in entries {
    numbers = entry.split_in(ascii_set(" :%")).filter_map(word => word.to_int())
    [line, from, to] = numbers else panic("{entry} isn't an entry")
    edit warp = reported.warps.first_where(each => each.line == line) else panic("no such warp")
    expect from == warp.strength and to != from
    expect entry == match warp.kind {
      :swell => "  line {line}: swell from {from}% to {to}%"
      :pinch => "  line {line}: pinch from {from}% to {to}%"
      :ring(_) => "  line {line}: ring from {from}% to {to}%"
      :twist => "  line {line}: twist from {from} degrees to {to} degrees"
    }

    warp.strength = to
  }

  heading = if entries.is_empty() {
    "No warp was weakened."
  } else {
    "Weakened {entries.size} of 3 warps:"
  }

  expect printed.lines().has(heading)
  reported
}

fn cells_line(wall: Wall) -> Text {
  cells = wall.cells()
  if cells.is_empty() { return "Cells: none" }
  widths = cells.map((cell, spots) => wall.width_of(cell, spots)).sorted()
  range = "from {widths[0]} to {widths[widths.size - 1]} mm wide"
  cut = cells.count((_, spots) => wall.is_cut(spots))
  scraps = cells.count((_, spots) => wall.is_scrap(spots))
  ending = if scraps == 0 { "" } else { ", leaving {scraps} too small for the brush" }
  "Cells: {cells.size}, {range}, of which edges cut {cut}{ending}"
}

fn expect_area(printed: Str, name: Str, pixels: Int, pixel_side: Int) {
  line = printed.lines().first_where(each => each.starts_with("  {name} ")) else panic("no {name}")
  [_, area, "m2", count, _] = line.words().list() else panic("{line} isn't an area")
  expect count == "({pixels.with_commas()}"
  expect (whole_number(area.replace(".", "")) * 1000 - pixels * pixel_side * pixel_side).abs()
    <= 500
}
