// What the word keep changes in a run, and what it doesn't.
import server/scenarios { read_file, read_file_bytes, run_command, write_file }
import ../easing
import ../main { on_hall_wall, report_for, with_plan }
import ../output { Format }
import ../plan
import ../samples { Sample, SamplePaper }
import ./patterns { report_with_patterns }
import ./reports { changes_in, whole_report }

test "an ordinary warp gives way to a kept one" with scenarios {
  text = on_hall_wall([
    "swell at 700 500 radius 380 strength 70 keep",
    "twist at 700 500 radius 390 degrees -100",
  ])
  printed = report_for(text)
  expect changes_in(printed) == ["line 6: twist from -100 degrees to -18 degrees"]
  expect printed == whole_report("kept-swell")
}

test "keeping a warp that wasn't blamed changes nothing" with scenarios {
  text = on_hall_wall([
    "swell at 700 500 radius 380 strength 70",
    "twist at 700 500 radius 390 degrees -100 keep",
  ])
  printed = report_for(text)
  expect changes_in(printed) == ["line 5: swell from 70% to 56%"]
  expect printed == whole_report("kept-twist")
}

test "a comment may follow keep, and a keep in a comment doesn't count" with scenarios {
  text = on_hall_wall([
    "paper 400 300 overlap 20",
    "door left 0 width 200 height 600",
    "swell at 700 500 radius 380 strength 80 // keep",
    "pinch at 1000 500 radius 250 strength 40 keep // the dent",
  ])
  printed = report_with_patterns(text, :ppm, saved: 13)
  expect changes_in(printed) == ["line 7: swell from 80% to 28%"]
  expect printed == whole_report("keep-and-comments")
}

test "any number of warps may be kept" with scenarios {
  text = on_hall_wall([
    "twist at 700 500 radius 380 degrees -70 keep",
    "ring at 700 500 radius 260 width 240 strength 70 keep",
  ])
  printed = report_for(text)
  expect changes_in(printed) == []
  expect printed == whole_report("two-kept")
}

test "a kept warp that's too strong by itself is weakened, and a warp at 0 isn't" with scenarios {
  printed = report_for("""
    wall 900 300
    cell 100
    brush 30
    swell at 150 150 radius 120 strength 120 keep
    twist at 400 150 radius 100 degrees 0
    pinch at 750 150 radius 140 strength 130 keep
    """)
  expect changes_in(printed) == ["line 4: swell from 120% to 98%", "line 6: pinch from 130% to 91%"]
  expect printed == whole_report("kept-too-strong")
}

test "a warp that's far from the kept one is eased too" with scenarios {
  text = """
    wall 2000 1000
    cell 100
    brush 40
    pixel 4
    ring at 700 500 radius 260 width 240 strength 80 keep
    twist at 700 500 radius 390 degrees 150
    swell at 1600 500 radius 250 strength 130
    """
  printed = report_for(text)
  expect changes_in(printed)
    == ["line 6: twist from 150 degrees to 140 degrees", "line 7: swell from 130% to 85%"]
  expect printed == whole_report("far-from-kept")
}

test "an ordinary warp gives way for a cell that it narrows past the wall's edge" with scenarios {
  text = """
    wall 600 1200
    cell 100
    brush 30
    twist at 450 0 radius 500 degrees 187 keep
    ring at 275 75 radius 600 width 300 strength 40
    """
  printed = report_for(text)
  expect changes_in(printed) == ["line 5: ring from 40% to 37%"]
  expect printed == whole_report("narrowed-past-the-edge")
}

// Returns every file that this plan saves.
fn mural_of(text: Str, format: Format) -> Map<Text, List<u8>> {
  write_file("plan", text)
  expect run_command("plan out --format {format.name}").exit_code == 0
  paths = scenarios.main_host().edit_disk(disk => disk.files.keys())
  Map.of(paths.filter(path => path.starts_with("out/")), path => {
    (path, read_file_bytes(path) else panic("{path} was listed"))
  })
}

// Writes the eased strengths into a plan, as few generated ones are sound to begin with.
fn made_sound(text: Str) -> Text {
  var lines = text.lines().map(line => "{line}")
  for warp in easing.ease(plan.parse(text)).plan.warps {
    (start, _) = lines[warp.line - 1].trim_suffix(" keep").cut_last(' ')
    lines[warp.line - 1] = "{start} {warp.strength}{if warp.is_kept { " keep" } else { "" }}"
  }

  lines.join("\n")
}

test "keep changes no file of a plan that has no offending cell" (
  sample: Sample,
  paper: SamplePaper,
  format: Format,
) with scenarios {
  text = "{made_sound(sample.text())}\n{paper.line(sample.pixel).text()}"
  with_plan("", () => {
    expect mural_of(text, format) == mural_of(text.replace(" keep", ""), format)
    expect read_file("out/report.txt") is some(summary)
      and summary.contains("No warp was weakened.")
  })
}

test "keeping every warp is the same as keeping none" (sample: Sample) with scenarios {
  ordinary = sample.text().replace(" keep", "")
  kept = ordinary.lines().map(line => if line.contains(" at ") { "{line} keep" } else { "{line}" })
  with_plan("", () => {
    expect mural_of(kept.join("\n"), :svg) == mural_of(ordinary, :svg)
  })
}
