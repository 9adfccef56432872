// These tests, and those in command/, run the real main on a simulated machine. This file has the
// helpers that they share, and the tests of plain walls, of reading a plan and of exit codes.
import server/scenarios { CommandResult, read_file_bytes, run_command }
import ./command/reports { changes_in, whole_report }

// Runs a test's commands on a machine that has this text in the file "plan".
pub fn with_plan(text: Str, scene: fn()) {
  scenarios.run(main, autostart: false, files: [("plan", text)], scene)
}

// Runs a command that has to succeed without a word on standard error.
pub fn printed_by(command: Str) -> Text {
  result = run_command(command)
  expect result == CommandResult { stdout: result.stdout }
  result.stdout
}

// Runs this plan on a machine of its own.
pub fn report_for(text: Str) -> Text {
  var printed = ""
  with_plan(text, () => { printed = printed_by("plan out") })
  printed
}

// This wall's brush is wide for its cells, so warps soon compete. `lines` start at line 5.
pub fn on_hall_wall(lines: [Str]) -> Text {
  "wall 1400 1000\ncell 100\nbrush 40\npixel 4\n{lines.join("\n")}"
}

// It has a window and a twist, and is quick to draw.
pub fn small_mural(panel_size: Str, zoom: Int) -> Text {
  """
    wall 61 45
    cell 12
    brush 6
    panel {panel_size}
    zoom {zoom}
    window left 40 sill 20 width 12 height 14
    twist at 25 20 radius 22 degrees 50
    """
}

test "saves the design, and prints the area of each color" with scenarios {
  with_plan("wall 600 400\npixel 5\ndoor left 0 width 100 height 200", () => {
    printed = printed_by("plan out --format ppm")
    expect read_file_bytes("out/design.ppm")?.size == "P6\n120 80\n255\n".size + 120 * 80 * 3
    expect printed.ends_with("""
      Areas:
        #14213d      0.100 m2 (4,000 pixels)
        #f4ecd8      0.120 m2 (4,800 pixels)
        openings     0.020 m2 (800 pixels)

      """)
    expect printed == whole_report("door")
  })
}

test "the report counts the scraps that edges leave" with scenarios {
  (text, cells) = each(
    ("wall 1010 600", "18, from 198 to 198 mm wide, of which edges cut 3, leaving 3"),
    (
      "wall 1030 610\ndoor left 210 width 380 height 400",
      "24, from 198 to 198 mm wide, of which edges cut 13, leaving 10",
    ),

    // The brush is 11 pixels wide, so it fits in the strips at the right but not those at the top.
    ("wall 422 220", "6, from 198 to 198 mm wide, of which edges cut 4, leaving 3"),
  )
  with_plan(text, () => {
    printed = run_command("plan out").stdout
    expect printed.lines().has("Cells: {cells} too small for the brush")
    expect printed.lines().has("No warp was weakened.")
  })
}

test "a wall that's all door and window has no cells" with scenarios {
  printed = report_for("""
    wall 600 400
    door left 0 width 400 height 400
    window left 300 sill 0 width 300 height 400
    """)
  expect printed.lines().has("Cells: none")
  expect printed == whole_report("all-openings")
}

test "a plan that was saved on Windows has its own colors, pixels, panels and zoom" with scenarios {
  text = "\u{feff}wall 1000 700\r\ncolors #FF8800 #003366\r\npixel 3\r\n"
    + "panel 500 400\r\nzoom 1\r\npinch at 500 350 radius 300 strength 40\r\n"
  with_plan(text, () => {
    printed = printed_by("plan out --format ppm")
    expect printed.lines().has("Panels: 6, from A1 at the bottom left to C2, at zoom 1")
    expect printed.lines().has("  #ff8800      0.364 m2 (40,441 pixels)")
    expect printed == whole_report("own-settings")
  })
}

test "a lone carriage return, U+2028 and U+2029 each end a line" with scenarios {
  text = "wall 1400 1000 // hall\rdoor left 0 width 100 height 300\r\n"
    + "cell 100 // small\u{2028}brush 40 // wide\u{2029}pixel 4\r"
    + "swell at 700 500 radius 380 strength 80\r"
  printed = report_for(text)
  expect changes_in(printed) == ["line 6: swell from 80% to 70%"]
  expect printed.lines().has("  openings     0.030 m2 (1,875 pixels)")
  expect printed == whole_report("line-endings")
}

test "a comment runs on past a form feed, a vertical tab and U+0085" with scenarios {
  text = "wall 600 400 // hall\u{c}door left 0 width 100 height 300\n"
    + "pixel 5 // coarse\u{b}zoom 3\u{85}zoom 4\n"
  printed = report_for(text)
  expect printed.contains("at zoom 2\n") and printed.contains("openings     0.000 m2")
  expect printed == whole_report("other-separators")
}

test "a folder that can't be made exits with 3" with scenarios {
  with_plan("wall 600 400\n", () => {
    result = run_command("plan plan/out")
    expect result.exit_code == 3 and result.stdout == "" and result.stderr.contains("plan")
  })
}

test "a mistake in the plan exits with 1" with scenarios {
  (line, message) = each(
    ("cell", "expected: cell SIDE"),
    ("colors #abcdef #ABCDEF\n", "the two colors have to differ"),
    ("ring at 300 200 radius 100 width 201 strength 50\n", "its width is over twice its radius"),
  )
  with_plan("wall 600 400\n{line}", () => {
    expect run_command("plan out")
      == CommandResult { exit_code: 1, stderr: "mural: line 2: {message}\n" }
  })
}

test "an overlap that's too wide or too narrow exits with 1" with scenarios {
  with_plan("wall 1000 800\npaper 500 400 overlap {each("202", "9\npixel 5")}", () => {
    result = run_command("plan out")
    expect result.exit_code == 1 and result.stdout == ""
    expect result.stderr.starts_with("mural: line 2: the overlap ")
  })
}

test "a keep that's out of place exits with 1" with scenarios {
  kept = "swell at 300 500 radius 200 strength 30 keep"
  (lines, message) = each(
    ("door left 0 width 200 height 600 keep", "line 2: expected: door left X width W height H"),
    (
      "{kept}\npinch at 1000 500 radius 200 strength 30 keep keep",
      "line 3: expected: pinch at X Y radius R strength PERCENT [keep]",
    ),
    (
      "{kept}\ntwist at 1000 500 radius 200 degrees keep",
      "line 3: expected: twist at X Y radius R degrees ANGLE [keep]",
    ),
  )
  with_plan("wall 1400 1000\n{lines}\n", () => {
    expect run_command("plan out") == CommandResult { exit_code: 1, stderr: "mural: {message}\n" }
  })
}

test "a plan that can't be read exits with 2" with scenarios {
  with_plan("", () => {
    expect run_command("x out")
      == CommandResult { exit_code: 2, stderr: "mural: \"x\": no such file or folder\n" }
  })
}
