// These tests run the real main on a simulated machine.
import server/scenarios { CommandResult, read_file, read_file_bytes, run_command, write_file }
import ./command/saved { color_of, read_picture, read_svg, saved_patterns }
import ./pattern_model { PaperLine, Papered }
import ./plan
import ./samples { Sample, SamplePaper, Spiral, Split }

// Runs a test's commands on a machine that has this text in the file "plan".
pub fn with_plan(text: Str, scene: fn()) {
  scenarios.run(main, autostart: false, files: [("plan", text)], scene)
}

// It has a window and a twist, and is quick to draw.
pub fn small_mural(panel_size: Str, zoom: Int) -> Text {
  """
    wall 61 45
    cell 12
    brush 6
    panel {panel_size}
    zoom {zoom}
    window left 40 sill 20 width 12 height 14
    twist at 25 20 radius 22 degrees 50
    """
}

test "saves the design, and prints the area of each color" with scenarios {
  with_plan("wall 600 400\npixel 5\ndoor left 0 width 100 height 200", () => {
    expect run_command("plan out --format ppm") == CommandResult {
      stdout: """
        Wall: 600 x 400 mm, in 120 x 80 pixels
        Cells: 6, from 195 to 195 mm wide, of which edges cut 1
        Panels: 1, from A1 at the bottom left to A1, at zoom 2

        No warp was weakened.

        Areas:
          #14213d      0.100 m2 (4,000 pixels)
          #f4ecd8      0.120 m2 (4,800 pixels)
          openings     0.020 m2 (800 pixels)

        """,
    }

    expect read_file_bytes("out/design.ppm")?.size == "P6\n120 80\n255\n".size + 120 * 80 * 3
  })
}

test "reports each warp that it weakens, and the reported plan needs no easing" with scenarios {
  with_plan(three_warps(120, 100), () => {
    expect run_command("plan out").stdout.contains("""
      Weakened 2 of 3 warps:
        line 4: swell from 120% to 98%
          at 105% it folded a cell over, near 151 151
        line 6: pinch from 100% to 87%
          at 93% it left a cell 26 mm wide, near 751 151

      """)
    write_file("eased", three_warps(98, 87))
    expect run_command("eased again").stdout.contains("No warp was weakened.")
    expect read_file("out/design.svg") is some(design) and read_file("again/design.svg") == design
  })
}

fn three_warps(swell: Int, pinch: Int) -> Text {
  """
    wall 900 300
    cell 100
    brush 30
    swell at 150 150 radius 120 strength {swell}
    twist at 400 150 radius 100 degrees 30
    pinch at 750 150 radius 240 strength {pinch}
    """
}

const spiral = "wall 600 400\ntwist at 300 200 radius 95 degrees 1500"

test "a spiral that's thinner than the brush is eased" with scenarios {
  with_plan(spiral, () => {
    expect run_command("plan out") == CommandResult {
      stdout: """
        Wall: 600 x 400 mm, in 300 x 200 pixels
        Cells: 6, from 130 to 198 mm wide, of which edges cut 0
        Panels: 1, from A1 at the bottom left to A1, at zoom 2

        Weakened 1 of 1 warp:
          line 2: twist from 1500 degrees to 530 degrees
            at 566 degrees it drew a cell out thinner than the brush, near 227 137

        Areas:
          #14213d      0.120 m2 (30,000 pixels)
          #f4ecd8      0.120 m2 (30,000 pixels)
          openings     0.000 m2 (0 pixels)

        """,
    }
  })
}

test "so is a clockwise spiral around a corner" with scenarios {
  with_plan("wall 800 800\ntwist at 400 400 radius 200 degrees -720", () => {
    expect run_command("plan out").stdout.contains("""
      Cells: 16, from 94 to 198 mm wide, of which edges cut 0
      Panels: 1, from A1 at the bottom left to A1, at zoom 2

      Weakened 1 of 1 warp:
        line 2: twist from -720 degrees to -555 degrees
          at -592 degrees it drew a cell out thinner than the brush, near 223 379

      """)
  })
}

test "a spiral is left alone if it's behind a window, or the brush is fine enough" with scenarios {
  (text, cells) = each(
    (
      "{spiral}\nwindow left 200 sill 100 width 200 height 200",
      "Cells: 6, from 122 to 198 mm wide, of which edges cut 2",
    ),
    (
      "wall 600 400\nbrush 6\ntwist at 300 200 radius 95 degrees 720",
      "Cells: 6, from 130 to 198 mm wide, of which edges cut 0",
    ),
  )
  with_plan(text, () => {
    printed = run_command("plan out").stdout
    expect printed.lines().has(cells) and printed.lines().has("No warp was weakened.")
  })
}

test "the report counts the scraps that edges leave" with scenarios {
  (text, cells) = each(
    ("wall 1010 600", "18, from 198 to 198 mm wide, of which edges cut 3, leaving 3"),
    (
      "wall 1030 610\ndoor left 210 width 380 height 400",
      "24, from 198 to 198 mm wide, of which edges cut 13, leaving 10",
    ),

    // The brush is 11 pixels wide, so it fits in the strips at the right but not those at the top.
    ("wall 422 220", "6, from 198 to 198 mm wide, of which edges cut 4, leaving 3"),
  )
  with_plan(text, () => {
    printed = run_command("plan out").stdout
    expect printed.lines().has("Cells: {cells} too small for the brush")
    expect printed.lines().has("No warp was weakened.")
  })
}

fn expect_report(text: Str, format: Format, pattern_count: Int, stdout: Str) {
  with_plan(text, () => {
    expect run_command("plan out --format {format.name}") == CommandResult { stdout }
    expect saved_patterns("out").size == pattern_count
    expect read_file("out/pattern-key.svg")?.count("</text>") == pattern_count
  })
}

test "only the sheets that a warp changes get a pattern" with scenarios {
  text = """
    wall 1800 1000
    paper 500 400 overlap 20
    swell at 600 400 radius 280 strength 60
    """
  expect_report(text, :svg, 4, """
    Wall: 1800 x 1000 mm, in 900 x 500 pixels
    Cells: 45, from 162 to 226 mm wide, of which edges cut 0
    Panels: 2, from A1 at the bottom left to B1, at zoom 2
    Patterns: 4 of 12 sheets, on 0.800 m2 of paper

    No warp was weakened.

    Areas:
      #14213d      0.920 m2 (230,000 pixels)
      #f4ecd8      0.880 m2 (220,000 pixels)
      openings     0.000 m2 (0 pixels)

    """)
}

test "a plain board needs no paper" with scenarios {
  text = """
    wall 980 782
    paper 500 400 overlap 20
    """
  expect_report(text, :svg, 0, """
    Wall: 980 x 782 mm, in 490 x 391 pixels
    Cells: 20, from 198 to 198 mm wide, of which edges cut 8
    Panels: 1, from A1 at the bottom left to A1, at zoom 2
    Patterns: 0 of 6 sheets, on 0.000 m2 of paper

    No warp was weakened.

    Areas:
      #14213d      0.385 m2 (96,200 pixels)
      #f4ecd8      0.382 m2 (95,390 pixels)
      openings     0.000 m2 (0 pixels)

    """)
}

test "paper is rounded down to pixels, and patterns are SVG in any format" with scenarios {
  text = """
    wall 1000 800
    paper 404 304 overlap 154
    pixel 5
    zoom 3
    door left 0 width 200 height 400
    twist at 800 600 radius 180 degrees 60
    """
  expect_report(text, :ppm, 10, """
    Wall: 1000 x 800 mm, in 200 x 160 pixels
    Cells: 18, from 155 to 195 mm wide, of which edges cut 0
    Panels: 1, from A1 at the bottom left to A1, at zoom 3
    Patterns: 10 of 20 sheets, on 0.955 m2 of paper

    No warp was weakened.

    Areas:
      #14213d      0.360 m2 (14,400 pixels)
      #f4ecd8      0.360 m2 (14,400 pixels)
      openings     0.080 m2 (3,200 pixels)

    """)
}

test "one sheet may be larger than the wall" with scenarios {
  text = """
    wall 600 400
    paper 900 1200 overlap 4
    twist at 300 200 radius 95 degrees 1500
    """
  expect_report(text, :svg, 1, """
    Wall: 600 x 400 mm, in 300 x 200 pixels
    Cells: 6, from 130 to 198 mm wide, of which edges cut 0
    Panels: 1, from A1 at the bottom left to A1, at zoom 2
    Patterns: 1 of 1 sheet, on 0.240 m2 of paper

    Weakened 1 of 1 warp:
      line 3: twist from 1500 degrees to 530 degrees
        at 566 degrees it drew a cell out thinner than the brush, near 227 137

    Areas:
      #14213d      0.120 m2 (30,000 pixels)
      #f4ecd8      0.120 m2 (30,000 pixels)
      openings     0.000 m2 (0 pixels)

    """)
}

test "a warp behind a window needs no paper" with scenarios {
  text = """
    wall 600 400
    paper 300 300 overlap 30
    window left 200 sill 100 width 200 height 200
    twist at 300 200 radius 95 degrees 1500
    """
  expect_report(text, :svg, 0, """
    Wall: 600 x 400 mm, in 300 x 200 pixels
    Cells: 6, from 122 to 198 mm wide, of which edges cut 2
    Panels: 1, from A1 at the bottom left to A1, at zoom 2
    Patterns: 0 of 6 sheets, on 0.000 m2 of paper

    No warp was weakened.

    Areas:
      #14213d      0.100 m2 (25,000 pixels)
      #f4ecd8      0.100 m2 (25,000 pixels)
      openings     0.040 m2 (10,000 pixels)

    """)
}

test "both pieces of a cell that a window splits get a dot" with scenarios {
  text = """
    wall 1200 1200
    cell 400
    window left 500 sill 200 width 200 height 800
    swell at 600 600 radius 500 strength 50
    paper 1200 1200 overlap 20
    """
  stdout = """
    Wall: 1200 x 1200 mm, in 600 x 600 pixels
    Cells: 9, from 286 to 626 mm wide, of which edges cut 3
    Panels: 4, from A1 at the bottom left to B2, at zoom 2
    Patterns: 1 of 1 sheet, on 1.440 m2 of paper

    No warp was weakened.

    Areas:
      #14213d      0.791 m2 (197,628 pixels)
      #f4ecd8      0.489 m2 (122,372 pixels)
      openings     0.160 m2 (40,000 pixels)

    """
  with_plan(text, () => {
    expect run_command("plan out") == CommandResult { stdout }
    expect read_file("out/pattern-A1.svg")?.count("<circle ") == 6
  })
}

// Runs a plan with this paper, and compares what's saved with the model.
fn check_patterns(text: Str, paper: PaperLine, format: Format) {
  model = Papered.of(easing.ease(plan.parse(text)).plan, paper)
  design = model.paints.map(row => row.map(paint => color_of(paint)))
  with_plan("{text}\n{paper.text()}", () => {
    result = run_command("plan out --format {format.name}")
    expect result.exit_code == 0
    expect read_picture("design", format) == design
    expect read_svg("out/pattern-key.svg") == design
    model.check_key(read_file("out/pattern-key.svg") else panic("there's no key"))
    expect result.stdout.lines()[3] == model.report_line()
    model.check_patterns(saved_patterns("out"))
  })
}

test "the saved patterns are the model's" (sample: Sample, paper: SamplePaper, format: Format)
    with scenarios {
  check_patterns(sample.text(), paper.line(sample.pixel), format)
}

test "so are a spiral's patterns" (twisted: Spiral, paper: SamplePaper) with scenarios {
  check_patterns(twisted.text(), paper.line(twisted.pixel), :svg)
}

test "so are those of a cell that's in pieces" (split: Split, paper: SamplePaper) with scenarios {
  check_patterns(split.text(), paper.line(1), :svg)
}

test "so are those of a wall that's partly plain, at the least and the most overlap"
    with scenarios {
  text = """
    wall 161 95
    cell 25
    brush 6
    door left 30 width 20 height 40
    window left 50 sill 40 width 20 height 14
    twist at 50 45 radius 40 degrees 90
    """
  check_patterns(text, PaperLine { width: 50, height: 41, overlap: each(4, 21) }, :svg)
}

test "paper changes nothing but the patterns and their line in the report" with scenarios {
  format = each("svg", "ppm")
  text = small_mural("40 50", 1) + "\nswell at 20 20 radius 20 strength 150"
  with_plan(text, () => {
    write_file("papered", "{text}\npaper 30 20 overlap 4")
    before = run_command("plan plain --format {format}").stdout
    after = run_command("papered out --format {format}").stdout
    expect before.contains("Weakened")
    expect after.lines().filter(line => not line.starts_with("Patterns: ")) == before.lines()
    for name in ["design.{format}", "panel-A1.{format}", "panel-B1.{format}", "key.svg"] {
      expect read_file_bytes("plain/{name}") is some(file) and read_file_bytes("out/{name}") == file
    }

    expect saved_patterns("plain").is_empty() and read_file("plain/pattern-key.svg") is none
  })
}

fn expect_printed(text: Str, stdout: Str) {
  with_plan(text, () => { expect run_command("plan out") == CommandResult { stdout } })
}

test "an ordinary warp gives way to a kept one" with scenarios {
  text = """
    wall 1400 1000
    cell 100
    brush 40
    pixel 4
    swell at 700 500 radius 380 strength 70 keep
    twist at 700 500 radius 390 degrees -100
    """
  expect_printed(text, """
    Wall: 1400 x 1000 mm, in 350 x 250 pixels
    Cells: 140, from 44 to 196 mm wide, of which edges cut 0
    Panels: 2, from A1 at the bottom left to B1, at zoom 2

    Weakened 1 of 2 warps:
      line 6: twist from -100 degrees to -18 degrees
        at -20 degrees it left a cell 36 mm wide, near 878 202

    Areas:
      #14213d      0.700 m2 (43,750 pixels)
      #f4ecd8      0.700 m2 (43,750 pixels)
      openings     0.000 m2 (0 pixels)

    """)
}

test "keeping a warp that wasn't blamed changes nothing" with scenarios {
  text = """
    wall 1400 1000
    cell 100
    brush 40
    pixel 4
    swell at 700 500 radius 380 strength 70
    twist at 700 500 radius 390 degrees -100 keep
    """
  expect_printed(text, """
    Wall: 1400 x 1000 mm, in 350 x 250 pixels
    Cells: 140, from 44 to 148 mm wide, of which edges cut 0
    Panels: 2, from A1 at the bottom left to B1, at zoom 2

    Weakened 1 of 2 warps:
      line 5: swell from 70% to 56%
        at 60% it left a cell 36 mm wide, near 854 198

    Areas:
      #14213d      0.700 m2 (43,750 pixels)
      #f4ecd8      0.700 m2 (43,750 pixels)
      openings     0.000 m2 (0 pixels)

    """)
}

test "a comment may follow keep, and a keep in a comment doesn't count" with scenarios {
  text = """
    wall 1400 1000
    cell 100
    brush 40
    pixel 4
    paper 400 300 overlap 20
    door left 0 width 200 height 600
    swell at 700 500 radius 380 strength 80 // keep
    pinch at 1000 500 radius 250 strength 40 keep // the dent
    """
  expect_report(text, :ppm, 13, """
    Wall: 1400 x 1000 mm, in 350 x 250 pixels
    Cells: 128, from 44 to 132 mm wide, of which edges cut 0
    Panels: 2, from A1 at the bottom left to B1, at zoom 2
    Patterns: 13 of 16 sheets, on 1.364 m2 of paper

    Weakened 1 of 2 warps:
      line 7: swell from 80% to 28%
        at 30% it left a cell 36 mm wide, near 1042 466

    Areas:
      #14213d      0.640 m2 (40,000 pixels)
      #f4ecd8      0.640 m2 (40,000 pixels)
      openings     0.120 m2 (7,500 pixels)

    """)
}

test "any number of warps may be kept" with scenarios {
  text = """
    wall 1400 1000
    cell 100
    brush 40
    pixel 4
    twist at 700 500 radius 380 degrees -70 keep
    ring at 700 500 radius 260 width 240 strength 70 keep
    """
  expect_printed(text, """
    Wall: 1400 x 1000 mm, in 350 x 250 pixels
    Cells: 140, from 52 to 100 mm wide, of which edges cut 0
    Panels: 2, from A1 at the bottom left to B1, at zoom 2

    No warp was weakened.

    Areas:
      #14213d      0.700 m2 (43,750 pixels)
      #f4ecd8      0.700 m2 (43,750 pixels)
      openings     0.000 m2 (0 pixels)

    """)
}

test "a warp that's far from the kept one is eased too" with scenarios {
  text = """
    wall 2000 1000
    cell 100
    brush 40
    pixel 4
    ring at 700 500 radius 260 width 240 strength 80 keep
    twist at 700 500 radius 390 degrees 150
    swell at 1600 500 radius 250 strength 130
    """
  expect_printed(text, """
    Wall: 2000 x 1000 mm, in 500 x 250 pixels
    Cells: 200, from 44 to 172 mm wide, of which edges cut 0
    Panels: 2, from A1 at the bottom left to B1, at zoom 2

    Weakened 2 of 3 warps:
      line 6: twist from 150 degrees to 140 degrees
        at 150 degrees it left a cell 36 mm wide, near 814 338
      line 7: swell from 130% to 85%
        at 91% it left a cell 36 mm wide, near 1538 302

    Areas:
      #14213d      1.000 m2 (62,500 pixels)
      #f4ecd8      1.000 m2 (62,500 pixels)
      openings     0.000 m2 (0 pixels)

    """)
}

test "an ordinary warp gives way for a cell that it narrows past the wall's edge" with scenarios {
  text = """
    wall 600 1200
    cell 100
    brush 30
    twist at 450 0 radius 500 degrees 187 keep
    ring at 275 75 radius 600 width 300 strength 40
    """
  expect_printed(text, """
    Wall: 600 x 1200 mm, in 300 x 600 pixels
    Cells: 92, from 30 to 106 mm wide, of which edges cut 38, leaving 14 too small for the brush
    Panels: 2, from A1 at the bottom left to A2, at zoom 2

    Weakened 1 of 2 warps:
      line 5: ring from 40% to 37%
        at 40% it left a cell 26 mm wide, near 587 249

    Areas:
      #14213d      0.360 m2 (89,969 pixels)
      #f4ecd8      0.360 m2 (90,031 pixels)
      openings     0.000 m2 (0 pixels)

    """)
}

test "a swell that was blamed for its neighbor's flaw gets back what fits" with scenarios {
  set_time_limit(120s)
  text = """
    wall 2000 1200
    twist at 550 500 radius 400 degrees 450
    swell at 1500 500 radius 500 strength 110
    """
  expect_printed(text, """
    Wall: 2000 x 1200 mm, in 1000 x 600 pixels
    Cells: 60, from 54 to 638 mm wide, of which edges cut 0
    Panels: 4, from A1 at the bottom left to B2, at zoom 2

    Weakened 2 of 2 warps:
      line 2: twist from 450 degrees to 232 degrees
        at 248 degrees it ran two cells of one color together, near 331 595
      line 3: swell from 110% to 96%
        at 103% it folded a cell over, near 1501 501

    Areas:
      #14213d      1.066 m2 (266,448 pixels)
      #f4ecd8      1.334 m2 (333,552 pixels)
      openings     0.000 m2 (0 pixels)

    """)
}

test "so does a twist that gave way to a kept swell in vain" with scenarios {
  text = """
    wall 1400 1000
    cell 100
    brush 40
    pixel 4
    swell at 700 500 radius 380 strength 80 keep
    twist at 700 500 radius 390 degrees -100
    """
  expect_printed(text, """
    Wall: 1400 x 1000 mm, in 350 x 250 pixels
    Cells: 140, from 44 to 196 mm wide, of which edges cut 0
    Panels: 2, from A1 at the bottom left to B1, at zoom 2

    Weakened 2 of 2 warps:
      line 5: swell from 80% to 70%
        at 75% it left a cell 36 mm wide, near 514 206
      line 6: twist from -100 degrees to -18 degrees
        at -20 degrees it left a cell 36 mm wide, near 878 202

    Areas:
      #14213d      0.700 m2 (43,750 pixels)
      #f4ecd8      0.700 m2 (43,750 pixels)
      openings     0.000 m2 (0 pixels)

    """)
}

test "so does a kept pinch, once the swell over it has all its strength back" with scenarios {
  text = """
    wall 1400 1000
    cell 100
    brush 40
    pixel 4
    swell at 500 500 radius 350 strength 30
    pinch at 500 500 radius 350 strength 100 keep
    """
  expect_printed(text, """
    Wall: 1400 x 1000 mm, in 350 x 250 pixels
    Cells: 140, from 44 to 108 mm wide, of which edges cut 0
    Panels: 2, from A1 at the bottom left to B1, at zoom 2

    Weakened 1 of 2 warps:
      line 6: pinch from 100% to 93%
        at 100% it left a cell 36 mm wide, near 482 478

    Areas:
      #14213d      0.700 m2 (43,750 pixels)
      #f4ecd8      0.700 m2 (43,750 pixels)
      openings     0.000 m2 (0 pixels)

    """)
}

test "a warp gets its strongest step that fits, even if one in between offends" with scenarios {
  text = """
    wall 1400 1000
    cell 100
    brush 40
    pixel 4
    pinch at 700 500 radius 350 strength 102 keep
    swell at 811 423 radius 489 strength 57
    """
  expect_printed(text, """
    Wall: 1400 x 1000 mm, in 350 x 250 pixels
    Cells: 140, from 44 to 164 mm wide, of which edges cut 6, leaving 4 too small for the brush
    Panels: 2, from A1 at the bottom left to B1, at zoom 2

    Weakened 2 of 2 warps:
      line 5: pinch from 102% to 83%
        at 89% it left a cell 36 mm wide, near 610 570
      line 6: swell from 57% to 45%
        at 49% it left a cell 36 mm wide, near 1282 454

    Areas:
      #14213d      0.704 m2 (44,029 pixels)
      #f4ecd8      0.696 m2 (43,471 pixels)
      openings     0.000 m2 (0 pixels)

    """)
}

// Returns every file that this plan saves.
fn mural_of(text: Str, format: Format) -> Map<Text, List<u8>> {
  write_file("plan", text)
  expect run_command("plan out --format {format.name}").exit_code == 0
  paths = scenarios.main_host().edit_disk(disk => disk.files.keys())
  Map.of(paths.filter(path => path.starts_with("out/")), path => {
    (path, read_file_bytes(path) else panic("{path} was listed"))
  })
}

// Writes the eased strengths into a plan, as few generated ones are sound to begin with.
fn made_sound(text: Str) -> Text {
  var lines = text.lines().map(line => "{line}")
  for warp in easing.ease(plan.parse(text)).plan.warps {
    (start, _) = lines[warp.line - 1].trim_suffix(" keep").cut_last(' ')
    lines[warp.line - 1] = "{start} {warp.strength}{if warp.is_kept { " keep" } else { "" }}"
  }

  lines.join("\n")
}

test "keep changes no file of a plan that has no offending cell" (
  sample: Sample,
  paper: SamplePaper,
  format: Format,
) with scenarios {
  text = "{made_sound(sample.text())}\n{paper.line(sample.pixel).text()}"
  with_plan("", () => {
    expect mural_of(text, format) == mural_of(text.replace(" keep", ""), format)
    expect read_file("out/report.txt") is some(summary)
      and summary.contains("No warp was weakened.")
  })
}

test "keeping every warp is the same as keeping none" (sample: Sample) with scenarios {
  ordinary = sample.text().replace(" keep", "")
  kept = ordinary.lines().map(line => if line.contains(" at ") { "{line} keep" } else { "{line}" })
  with_plan("", () => {
    expect mural_of(kept.join("\n"), :svg) == mural_of(ordinary, :svg)
  })
}

test "a lone carriage return, U+2028 and U+2029 each end a line" with scenarios {
  text = "wall 1400 1000 // hall\rdoor left 0 width 100 height 300\r\n"
    + "cell 100 // small\u{2028}brush 40 // wide\u{2029}pixel 4\r"
    + "swell at 700 500 radius 380 strength 80\r"
  expect_printed(text, """
    Wall: 1400 x 1000 mm, in 350 x 250 pixels
    Cells: 137, from 44 to 204 mm wide, of which edges cut 0
    Panels: 2, from A1 at the bottom left to B1, at zoom 2

    Weakened 1 of 1 warp:
      line 6: swell from 80% to 70%
        at 75% it left a cell 36 mm wide, near 518 202

    Areas:
      #14213d      0.680 m2 (42,500 pixels)
      #f4ecd8      0.690 m2 (43,125 pixels)
      openings     0.030 m2 (1,875 pixels)

    """)
}

test "a folder that can't be made exits with 3" with scenarios {
  with_plan("wall 200 200", () => { expect run_command("plan plan/out").exit_code == 3 })
}

test "a mistake in the plan exits with 1" with scenarios {
  with_plan("wall 600 300\ncell", () => {
    expect run_command("plan out")
      == CommandResult { exit_code: 1, stderr: "mural: line 2: expected: cell SIDE\n" }
  })
}

test "so does an overlap that's too wide or too narrow" with scenarios {
  with_plan("wall 1000 800\npaper 500 400 overlap {each("202", "9\npixel 5")}", () => {
    result = run_command("plan out")
    expect result.exit_code == 1 and result.stdout == ""
    expect result.stderr.starts_with("mural: line 2: the overlap ")
  })
}

test "so does a keep that's out of place" with scenarios {
  kept = "swell at 300 500 radius 200 strength 30 keep"
  (lines, message) = each(
    ("door left 0 width 200 height 600 keep", "line 2: expected: door left X width W height H"),
    (
      "{kept}\npinch at 1000 500 radius 200 strength 30 keep keep",
      "line 3: expected: pinch at X Y radius R strength PERCENT [keep]",
    ),
    (
      "{kept}\ntwist at 1000 500 radius 200 degrees keep",
      "line 3: expected: twist at X Y radius R degrees ANGLE [keep]",
    ),
  )
  with_plan("wall 1400 1000\n{lines}\n", () => {
    expect run_command("plan out") == CommandResult { exit_code: 1, stderr: "mural: {message}\n" }
  })
}

test "a plan that can't be read exits with 2" with scenarios {
  with_plan("", () => {
    expect run_command("x out")
      == CommandResult { exit_code: 2, stderr: "mural: \"x\": no such file or folder\n" }
  })
}
