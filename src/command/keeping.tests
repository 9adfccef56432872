// What the word keep changes in a run, and what it doesn't.
import server/scenarios { read_file, read_file_bytes, run_command, write_file }
import ../easing
import ../main { expect_printed, with_plan }
import ../output { Format }
import ../plan
import ../samples { Sample, SamplePaper }
import ./patterns { expect_report }

test "an ordinary warp gives way to a kept one" with scenarios {
  text = """
    wall 1400 1000
    cell 100
    brush 40
    pixel 4
    swell at 700 500 radius 380 strength 70 keep
    twist at 700 500 radius 390 degrees -100
    """
  expect_printed(text, """
    Wall: 1400 x 1000 mm, in 350 x 250 pixels
    Cells: 140, from 44 to 196 mm wide, of which edges cut 0
    Panels: 2, from A1 at the bottom left to B1, at zoom 2

    Weakened 1 of 2 warps:
      line 6: twist from -100 degrees to -18 degrees
        at -20 degrees it left a cell 36 mm wide, near 878 202

    Areas:
      #14213d      0.700 m2 (43,750 pixels)
      #f4ecd8      0.700 m2 (43,750 pixels)
      openings     0.000 m2 (0 pixels)

    """)
}

test "keeping a warp that wasn't blamed changes nothing" with scenarios {
  text = """
    wall 1400 1000
    cell 100
    brush 40
    pixel 4
    swell at 700 500 radius 380 strength 70
    twist at 700 500 radius 390 degrees -100 keep
    """
  expect_printed(text, """
    Wall: 1400 x 1000 mm, in 350 x 250 pixels
    Cells: 140, from 44 to 148 mm wide, of which edges cut 0
    Panels: 2, from A1 at the bottom left to B1, at zoom 2

    Weakened 1 of 2 warps:
      line 5: swell from 70% to 56%
        at 60% it left a cell 36 mm wide, near 854 198

    Areas:
      #14213d      0.700 m2 (43,750 pixels)
      #f4ecd8      0.700 m2 (43,750 pixels)
      openings     0.000 m2 (0 pixels)

    """)
}

test "a comment may follow keep, and a keep in a comment doesn't count" with scenarios {
  text = """
    wall 1400 1000
    cell 100
    brush 40
    pixel 4
    paper 400 300 overlap 20
    door left 0 width 200 height 600
    swell at 700 500 radius 380 strength 80 // keep
    pinch at 1000 500 radius 250 strength 40 keep // the dent
    """
  expect_report(text, :ppm, 13, """
    Wall: 1400 x 1000 mm, in 350 x 250 pixels
    Cells: 128, from 44 to 132 mm wide, of which edges cut 0
    Panels: 2, from A1 at the bottom left to B1, at zoom 2
    Patterns: 13 of 16 sheets, on 1.364 m2 of paper

    Weakened 1 of 2 warps:
      line 7: swell from 80% to 28%
        at 30% it left a cell 36 mm wide, near 1042 466

    Areas:
      #14213d      0.640 m2 (40,000 pixels)
      #f4ecd8      0.640 m2 (40,000 pixels)
      openings     0.120 m2 (7,500 pixels)

    """)
}

test "any number of warps may be kept" with scenarios {
  text = """
    wall 1400 1000
    cell 100
    brush 40
    pixel 4
    twist at 700 500 radius 380 degrees -70 keep
    ring at 700 500 radius 260 width 240 strength 70 keep
    """
  expect_printed(text, """
    Wall: 1400 x 1000 mm, in 350 x 250 pixels
    Cells: 140, from 52 to 100 mm wide, of which edges cut 0
    Panels: 2, from A1 at the bottom left to B1, at zoom 2

    No warp was weakened.

    Areas:
      #14213d      0.700 m2 (43,750 pixels)
      #f4ecd8      0.700 m2 (43,750 pixels)
      openings     0.000 m2 (0 pixels)

    """)
}

test "a warp that's far from the kept one is eased too" with scenarios {
  text = """
    wall 2000 1000
    cell 100
    brush 40
    pixel 4
    ring at 700 500 radius 260 width 240 strength 80 keep
    twist at 700 500 radius 390 degrees 150
    swell at 1600 500 radius 250 strength 130
    """
  expect_printed(text, """
    Wall: 2000 x 1000 mm, in 500 x 250 pixels
    Cells: 200, from 44 to 172 mm wide, of which edges cut 0
    Panels: 2, from A1 at the bottom left to B1, at zoom 2

    Weakened 2 of 3 warps:
      line 6: twist from 150 degrees to 140 degrees
        at 150 degrees it left a cell 36 mm wide, near 814 338
      line 7: swell from 130% to 85%
        at 91% it left a cell 36 mm wide, near 1538 302

    Areas:
      #14213d      1.000 m2 (62,500 pixels)
      #f4ecd8      1.000 m2 (62,500 pixels)
      openings     0.000 m2 (0 pixels)

    """)
}

test "an ordinary warp gives way for a cell that it narrows past the wall's edge" with scenarios {
  text = """
    wall 600 1200
    cell 100
    brush 30
    twist at 450 0 radius 500 degrees 187 keep
    ring at 275 75 radius 600 width 300 strength 40
    """
  expect_printed(text, """
    Wall: 600 x 1200 mm, in 300 x 600 pixels
    Cells: 92, from 30 to 106 mm wide, of which edges cut 38, leaving 14 too small for the brush
    Panels: 2, from A1 at the bottom left to A2, at zoom 2

    Weakened 1 of 2 warps:
      line 5: ring from 40% to 37%
        at 40% it left a cell 26 mm wide, near 587 249

    Areas:
      #14213d      0.360 m2 (89,969 pixels)
      #f4ecd8      0.360 m2 (90,031 pixels)
      openings     0.000 m2 (0 pixels)

    """)
}

// Returns every file that this plan saves.
fn mural_of(text: Str, format: Format) -> Map<Text, List<u8>> {
  write_file("plan", text)
  expect run_command("plan out --format {format.name}").exit_code == 0
  paths = scenarios.main_host().edit_disk(disk => disk.files.keys())
  Map.of(paths.filter(path => path.starts_with("out/")), path => {
    (path, read_file_bytes(path) else panic("{path} was listed"))
  })
}

// Writes the eased strengths into a plan, as few generated ones are sound to begin with.
fn made_sound(text: Str) -> Text {
  var lines = text.lines().map(line => "{line}")
  for warp in easing.ease(plan.parse(text)).plan.warps {
    (start, _) = lines[warp.line - 1].trim_suffix(" keep").cut_last(' ')
    lines[warp.line - 1] = "{start} {warp.strength}{if warp.is_kept { " keep" } else { "" }}"
  }

  lines.join("\n")
}

test "keep changes no file of a plan that has no offending cell" (
  sample: Sample,
  paper: SamplePaper,
  format: Format,
) with scenarios {
  text = "{made_sound(sample.text())}\n{paper.line(sample.pixel).text()}"
  with_plan("", () => {
    expect mural_of(text, format) == mural_of(text.replace(" keep", ""), format)
    expect read_file("out/report.txt") is some(summary)
      and summary.contains("No warp was weakened.")
  })
}

test "keeping every warp is the same as keeping none" (sample: Sample) with scenarios {
  ordinary = sample.text().replace(" keep", "")
  kept = ordinary.lines().map(line => if line.contains(" at ") { "{line} keep" } else { "{line}" })
  with_plan("", () => {
    expect mural_of(kept.join("\n"), :svg) == mural_of(ordinary, :svg)
  })
}
