// These tests run the real main on a simulated machine.
import server/scenarios { CommandResult, read_file_bytes, run_command }

// Runs a test's commands on a machine that has this text in the file "plan".
fn with_plan(text: Str, scene: fn()) {
  scenarios.run(main, autostart: false, files: [("plan", text)], scene)
}

test "saves the design, and prints the area of each color" with scenarios {
  with_plan("wall 600 400\npixel 5\ndoor left 0 width 100 height 200", () => {
    expect run_command("plan out") == CommandResult {
      stdout: """
        Wall: 600 x 400 mm, in 120 x 80 pixels
        Cells: 6, from 195 to 195 mm wide, of which edges cut 1

        Areas:
          #14213d      0.100 m2 (4,000 pixels)
          #f4ecd8      0.120 m2 (4,800 pixels)
          openings     0.020 m2 (800 pixels)

        """,
    }

    expect read_file_bytes("out/design.ppm")?.size == "P6\n120 80\n255\n".size + 120 * 80 * 3
  })
}

test "a folder that can't be made exits with 3" with scenarios {
  with_plan("wall 200 200", () => { expect run_command("plan plan/out").exit_code == 3 })
}

test "a mistake in the plan exits with 1" with scenarios {
  with_plan("wall 600 300\ncell", () => {
    expect run_command("plan out")
      == CommandResult { exit_code: 1, stderr: "mural: line 2: expected: cell SIDE\n" }
  })
}

test "a plan that can't be read exits with 2" with scenarios {
  with_plan("", () => {
    expect run_command("x out")
      == CommandResult { exit_code: 2, stderr: "mural: \"x\": no such file or folder\n" }
  })
}
