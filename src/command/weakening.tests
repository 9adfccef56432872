// The warps that a run reports as weakened, and the strength that they get back.
import server/scenarios { read_file, run_command, write_file }
import ../main { on_hall_wall, report_for, with_plan }
import ./reports { changes_in, whole_report }

test "reports each warp that it weakens, and the reported plan needs no easing" with scenarios {
  with_plan(three_warps(120, 100), () => {
    expect run_command("plan out").stdout.contains("""
      Weakened 2 of 3 warps:
        line 4: swell from 120% to 98%
          at 105% it folded a cell over, near 151 151
        line 6: pinch from 100% to 87%
          at 93% it left a cell 26 mm wide, near 751 151

      """)
    write_file("eased", three_warps(98, 87))
    expect run_command("eased again").stdout.contains("No warp was weakened.")
    expect read_file("out/design.svg") is some(design) and read_file("again/design.svg") == design
  })
}

fn three_warps(swell: Int, pinch: Int) -> Text {
  """
    wall 900 300
    cell 100
    brush 30
    swell at 150 150 radius 120 strength {swell}
    twist at 400 150 radius 100 degrees 30
    pinch at 750 150 radius 240 strength {pinch}
    """
}

test "a fold that's all inside one cell is eased" with scenarios {
  printed = report_for("wall 600 500\ncell 100\nbrush 40\nswell at 250 250 radius 20 strength 110")
  expect changes_in(printed) == ["line 4: swell from 110% to 96%"]
  expect printed == whole_report("small-fold")
}

const spiral = "wall 600 400\ntwist at 300 200 radius 95 degrees 1500"

test "a spiral that's thinner than the brush is eased" with scenarios {
  printed = report_for(spiral)
  expect printed.contains("""
      line 2: twist from 1500 degrees to 530 degrees
        at 566 degrees it drew a cell out thinner than the brush, near 227 137
    """)
  expect printed == whole_report("spiral")
}

test "a clockwise spiral around a corner is eased" with scenarios {
  with_plan("wall 800 800\ntwist at 400 400 radius 200 degrees -720", () => {
    expect run_command("plan out").stdout.contains("""
      Cells: 16, from 94 to 198 mm wide, of which edges cut 0
      Panels: 1, from A1 at the bottom left to A1, at zoom 2

      Weakened 1 of 1 warp:
        line 2: twist from -720 degrees to -555 degrees
          at -592 degrees it drew a cell out thinner than the brush, near 223 379

      """)
  })
}

test "a spiral is left alone if it's behind a window, or the brush is fine enough" with scenarios {
  (text, cells) = each(
    (
      "{spiral}\nwindow left 200 sill 100 width 200 height 200",
      "Cells: 6, from 122 to 198 mm wide, of which edges cut 2",
    ),
    (
      "wall 600 400\nbrush 6\ntwist at 300 200 radius 95 degrees 720",
      "Cells: 6, from 130 to 198 mm wide, of which edges cut 0",
    ),
  )
  with_plan(text, () => {
    printed = run_command("plan out").stdout
    expect printed.lines().has(cells) and printed.lines().has("No warp was weakened.")
  })
}

test "a swell that was blamed for its neighbor's flaw gets back what fits" with scenarios {
  set_time_limit(120s)
  text = """
    wall 2000 1200
    twist at 550 500 radius 400 degrees 450
    swell at 1500 500 radius 500 strength 110
    """
  printed = report_for(text)
  expect changes_in(printed)
    == ["line 2: twist from 450 degrees to 232 degrees", "line 3: swell from 110% to 96%"]
  expect printed == whole_report("swell-regains")
}

test "a twist that gave way to a kept swell in vain gets back what fits" with scenarios {
  text = on_hall_wall([
    "swell at 700 500 radius 380 strength 80 keep",
    "twist at 700 500 radius 390 degrees -100",
  ])
  printed = report_for(text)
  expect changes_in(printed)
    == ["line 5: swell from 80% to 70%", "line 6: twist from -100 degrees to -18 degrees"]
  expect printed == whole_report("twist-regains")
}

test "a kept pinch gets back what fits, once the swell over it is restored" with scenarios {
  text = on_hall_wall([
    "swell at 500 500 radius 350 strength 30",
    "pinch at 500 500 radius 350 strength 100 keep",
  ])
  printed = report_for(text)
  expect changes_in(printed) == ["line 6: pinch from 100% to 93%"]
  expect printed == whole_report("kept-pinch-regains")
}

test "a warp gets its strongest step that fits, even if one in between offends" with scenarios {
  text = on_hall_wall([
    "pinch at 700 500 radius 350 strength 102 keep",
    "swell at 811 423 radius 489 strength 57",
  ])
  printed = report_for(text)
  expect changes_in(printed) == ["line 5: pinch from 102% to 83%", "line 6: swell from 57% to 45%"]
  expect printed == whole_report("step-passed-over")
}
