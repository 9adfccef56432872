// These tests run the real main on a simulated machine.
import server/scenarios { CommandResult, run_command }

// Runs a test's commands on a machine that has this text in the file "plan".
fn with_plan(text: Str, scene: fn()) {
  scenarios.run(main, autostart: false, files: [("plan", text)], scene)
}

test "a mistake in the plan exits with 1" with scenarios {
  with_plan("wall 600 300\ncell", () => {
    expect run_command("plan")
      == CommandResult { exit_code: 1, stderr: "mural: line 2: expected: cell SIDE\n" }
  })
}

test "a plan that can't be read exits with 2" with scenarios {
  with_plan("", () => {
    expect run_command("x")
      == CommandResult { exit_code: 2, stderr: "mural: \"x\": no such file or folder\n" }
  })
}
