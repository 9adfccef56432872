// What a run removes from its folder and what it leaves, even if it fails or has a rival.
import server/scenarios {
  CommandResult, check_concurrent, read_file, read_file_bytes, run_command, write_file,
}
import ../main { printed_by, small_mural, with_plan }
import ./reports { whole_report }
import ./saved { read_ppm, read_svg, reassembled, saved_patterns }

test "a new mural removes the old one's files, and no others" with scenarios {
  with_plan(small_mural("20 20", 1), () => {
    expect run_command("plan out --format ppm").exit_code == 0
    expect read_ppm("out/panel-C3.ppm") is not none
    write_file("out/panel-notes.svg", "mine")
    write_file("plan", small_mural("40 40", 1))
    printed = run_command("plan out").stdout
    expect ["design.ppm", "panel-A1.ppm", "panel-C3.ppm"].all(name => {
      read_file_bytes("out/{name}") is none
    })

    expect read_file("out/panel-notes.svg") == "mine"
    expect read_file("out/report.txt") == printed
  })
}

test "a file of mine that only looks like a panel is left alone" with scenarios {
  path = "out/{each("panel-A01.svg", "panel-A0.ppm", "panel-FINAL2026.svg")}"
  with_plan("wall 200 200", () => {
    expect run_command("plan out").exit_code == 0
    write_file(path, "mine")
    expect run_command("plan out").exit_code == 0
    expect read_file(path) == "mine"
  })
}

test "a run without paper removes old patterns, but not what only looks like one" with scenarios {
  stale = ["A1.svg", "AB12.svg", "key.svg"]
  mine = ["A1.ppm", "key.ppm", "A01.svg", "notes.svg", "A1.svg.bak", ".svg"]
  with_plan("wall 200 200", () => {
    for ending in stale { write_file("out/pattern-{ending}", "stale") }
    for ending in mine { write_file("out/pattern-{ending}", "mine") }
    expect run_command("plan out").exit_code == 0
    for ending in stale { expect read_file("out/pattern-{ending}") is none }
    for ending in mine { expect read_file("out/pattern-{ending}") == "mine" }
  })
}

// Puts a plan at this path, and expects a run that would save over it to be refused.
fn expect_plan_is_safe(path: Str, folder: Str) {
  write_file(path, "wall 600 400\n")
  expect run_command("{path} {folder}")
    == CommandResult { exit_code: 2, stderr: "mural: the mural's files would replace the plan\n" }
  expect read_file(path) == "wall 600 400\n"
}

test "a plan that has the name of a mural's file is never replaced" with scenarios {
  (path, folder) =
    each(("report.txt", "."), ("out/pattern-B2.svg", "out"), ("out/pattern-key.svg", "out"))
  with_plan("", () => expect_plan_is_safe(path, folder))
}

test "a folder may end in a dot" with scenarios {
  with_plan("wall 600 400\n", () => {
    printed = printed_by("plan out/.")
    expect read_file("out/report.txt") == printed
    expect printed == whole_report("plain")
  })
}

// The slashes, and the dots between them, that can follow a name and still mean the same folder.
type Filler = List<Bool> where it.size <= 3

fn spelled(filler: Filler) -> Text {
  filler.map(has_dot => if has_dot { "/." } else { "/" }).join("")
}

test "however a folder is spelled, it gets the mural, and a plan in it is safe" (
  starts_with_dot: Bool,
  middle: Filler,
  ending: Filler,
) with scenarios {
  folder = "{if starts_with_dot { "./" } else { "" }}murals{spelled(middle)}/out{spelled(ending)}"
  with_plan("wall 20 20\npaper 20 20 overlap 4", () => {
    // The first run makes the folder, and the second finds a mural in it.
    for _ in 0..2 {
      result = run_command("plan {folder}")
      expect result.exit_code == 0 and read_file("murals/out/report.txt") == result.stdout
    }

    expect_plan_is_safe("murals/out/key.svg", folder)
  })
}

// These have different designs, and the first has more patterns.
fn on_small_paper() -> Text { small_mural("70 50", 1) + "\npaper 40 30 overlap 6" }

fn on_large_paper() -> Text {
  small_mural("70 50", 1) + "\npaper 40 50 overlap 6\nswell at 30 20 radius 15 strength 30"
}

test "two runs into one folder leave one whole mural, with its own patterns" with scenarios {
  set_time_limit(120s)
  (first, second) =
    each((small_mural("40 50", 1), small_mural("70 30", 1)), (on_small_paper(), on_large_paper()))
  with_plan(first, () => {
    write_file("other", second)
    check_concurrent("plan out", "other out")
  })
}

test "whatever fails, a folder that has a report has all of its panels" with scenarios {
  with_plan(small_mural("40 50", 1), () => {
    expect run_command("plan out").exit_code == 0
    write_file("plan", small_mural("70 30", 1) + "\ncolors #000000 #ffffff")
    simulate(() => { _ = run_command("plan out") })
    if read_file("out/report.txt") is not none {
      design = read_svg("out/design.svg") else panic("there's no design")
      expect reassembled(name => read_svg("out/panel-{name}.svg")) == design
    }
  })
}

test "whatever fails, a folder that has a report has just that mural's patterns" with scenarios {
  with_plan(on_small_paper(), () => {
    write_file("other", on_large_paper())
    expect run_command("other new").stdout.contains("Patterns: 2 of 2 sheets")
    expect run_command("plan old").stdout.contains("Patterns: 4 of 4 sheets")
    expect run_command("plan out").exit_code == 0
    simulate(() => { _ = run_command("other out") })
    if read_file("out/report.txt") is some(summary) {
      whole = if read_file("old/report.txt") == summary { "old" } else { "new" }
      expect saved_patterns("out") == saved_patterns(whole)
      expect read_file("out/pattern-key.svg") == read_file("{whole}/pattern-key.svg")
    }
  })
}
