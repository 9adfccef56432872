// The warps that a run reports as weakened, and the strength that they get back.
import server/scenarios { CommandResult, read_file, run_command, write_file }
import ../main { expect_printed, with_plan }

test "reports each warp that it weakens, and the reported plan needs no easing" with scenarios {
  with_plan(three_warps(120, 100), () => {
    expect run_command("plan out").stdout.contains("""
      Weakened 2 of 3 warps:
        line 4: swell from 120% to 98%
          at 105% it folded a cell over, near 151 151
        line 6: pinch from 100% to 87%
          at 93% it left a cell 26 mm wide, near 751 151

      """)
    write_file("eased", three_warps(98, 87))
    expect run_command("eased again").stdout.contains("No warp was weakened.")
    expect read_file("out/design.svg") is some(design) and read_file("again/design.svg") == design
  })
}

fn three_warps(swell: Int, pinch: Int) -> Text {
  """
    wall 900 300
    cell 100
    brush 30
    swell at 150 150 radius 120 strength {swell}
    twist at 400 150 radius 100 degrees 30
    pinch at 750 150 radius 240 strength {pinch}
    """
}

const spiral = "wall 600 400\ntwist at 300 200 radius 95 degrees 1500"

test "a spiral that's thinner than the brush is eased" with scenarios {
  with_plan(spiral, () => {
    expect run_command("plan out") == CommandResult {
      stdout: """
        Wall: 600 x 400 mm, in 300 x 200 pixels
        Cells: 6, from 130 to 198 mm wide, of which edges cut 0
        Panels: 1, from A1 at the bottom left to A1, at zoom 2

        Weakened 1 of 1 warp:
          line 2: twist from 1500 degrees to 530 degrees
            at 566 degrees it drew a cell out thinner than the brush, near 227 137

        Areas:
          #14213d      0.120 m2 (30,000 pixels)
          #f4ecd8      0.120 m2 (30,000 pixels)
          openings     0.000 m2 (0 pixels)

        """,
    }
  })
}

test "so is a clockwise spiral around a corner" with scenarios {
  with_plan("wall 800 800\ntwist at 400 400 radius 200 degrees -720", () => {
    expect run_command("plan out").stdout.contains("""
      Cells: 16, from 94 to 198 mm wide, of which edges cut 0
      Panels: 1, from A1 at the bottom left to A1, at zoom 2

      Weakened 1 of 1 warp:
        line 2: twist from -720 degrees to -555 degrees
          at -592 degrees it drew a cell out thinner than the brush, near 223 379

      """)
  })
}

test "a spiral is left alone if it's behind a window, or the brush is fine enough" with scenarios {
  (text, cells) = each(
    (
      "{spiral}\nwindow left 200 sill 100 width 200 height 200",
      "Cells: 6, from 122 to 198 mm wide, of which edges cut 2",
    ),
    (
      "wall 600 400\nbrush 6\ntwist at 300 200 radius 95 degrees 720",
      "Cells: 6, from 130 to 198 mm wide, of which edges cut 0",
    ),
  )
  with_plan(text, () => {
    printed = run_command("plan out").stdout
    expect printed.lines().has(cells) and printed.lines().has("No warp was weakened.")
  })
}

test "a swell that was blamed for its neighbor's flaw gets back what fits" with scenarios {
  set_time_limit(120s)
  text = """
    wall 2000 1200
    twist at 550 500 radius 400 degrees 450
    swell at 1500 500 radius 500 strength 110
    """
  expect_printed(text, """
    Wall: 2000 x 1200 mm, in 1000 x 600 pixels
    Cells: 60, from 54 to 638 mm wide, of which edges cut 0
    Panels: 4, from A1 at the bottom left to B2, at zoom 2

    Weakened 2 of 2 warps:
      line 2: twist from 450 degrees to 232 degrees
        at 248 degrees it ran two cells of one color together, near 331 595
      line 3: swell from 110% to 96%
        at 103% it folded a cell over, near 1501 501

    Areas:
      #14213d      1.066 m2 (266,448 pixels)
      #f4ecd8      1.334 m2 (333,552 pixels)
      openings     0.000 m2 (0 pixels)

    """)
}

test "so does a twist that gave way to a kept swell in vain" with scenarios {
  text = """
    wall 1400 1000
    cell 100
    brush 40
    pixel 4
    swell at 700 500 radius 380 strength 80 keep
    twist at 700 500 radius 390 degrees -100
    """
  expect_printed(text, """
    Wall: 1400 x 1000 mm, in 350 x 250 pixels
    Cells: 140, from 44 to 196 mm wide, of which edges cut 0
    Panels: 2, from A1 at the bottom left to B1, at zoom 2

    Weakened 2 of 2 warps:
      line 5: swell from 80% to 70%
        at 75% it left a cell 36 mm wide, near 514 206
      line 6: twist from -100 degrees to -18 degrees
        at -20 degrees it left a cell 36 mm wide, near 878 202

    Areas:
      #14213d      0.700 m2 (43,750 pixels)
      #f4ecd8      0.700 m2 (43,750 pixels)
      openings     0.000 m2 (0 pixels)

    """)
}

test "so does a kept pinch, once the swell over it has all its strength back" with scenarios {
  text = """
    wall 1400 1000
    cell 100
    brush 40
    pixel 4
    swell at 500 500 radius 350 strength 30
    pinch at 500 500 radius 350 strength 100 keep
    """
  expect_printed(text, """
    Wall: 1400 x 1000 mm, in 350 x 250 pixels
    Cells: 140, from 44 to 108 mm wide, of which edges cut 0
    Panels: 2, from A1 at the bottom left to B1, at zoom 2

    Weakened 1 of 2 warps:
      line 6: pinch from 100% to 93%
        at 100% it left a cell 36 mm wide, near 482 478

    Areas:
      #14213d      0.700 m2 (43,750 pixels)
      #f4ecd8      0.700 m2 (43,750 pixels)
      openings     0.000 m2 (0 pixels)

    """)
}

test "a warp gets its strongest step that fits, even if one in between offends" with scenarios {
  text = """
    wall 1400 1000
    cell 100
    brush 40
    pixel 4
    pinch at 700 500 radius 350 strength 102 keep
    swell at 811 423 radius 489 strength 57
    """
  expect_printed(text, """
    Wall: 1400 x 1000 mm, in 350 x 250 pixels
    Cells: 140, from 44 to 164 mm wide, of which edges cut 6, leaving 4 too small for the brush
    Panels: 2, from A1 at the bottom left to B1, at zoom 2

    Weakened 2 of 2 warps:
      line 5: pinch from 102% to 83%
        at 89% it left a cell 36 mm wide, near 610 570
      line 6: swell from 57% to 45%
        at 49% it left a cell 36 mm wide, near 1282 454

    Areas:
      #14213d      0.704 m2 (44,029 pixels)
      #f4ecd8      0.696 m2 (43,471 pixels)
      openings     0.000 m2 (0 pixels)

    """)
}
