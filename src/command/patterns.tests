// The patterns that a run saves, and their line in the report.
import server/scenarios { read_file, read_file_bytes, run_command, write_file }
import ../easing
import ../main { printed_by, small_mural, with_plan }
import ../output { Format }
import ../pattern_model { PaperLine, Papered }
import ../plan
import ../samples { Sample, SamplePaper, Spiral, Split }
import ./reports { whole_report }
import ./saved { color_of, read_picture, read_svg, saved_patterns }

// Runs a plan that has to save this many patterns, and name as many in their key.
pub fn report_with_patterns(text: Str, format: Format, saved: Int) -> Text {
  var printed = ""
  with_plan(text, () => {
    printed = printed_by("plan out --format {format.name}")
    expect saved_patterns("out").size == saved
    expect read_file("out/pattern-key.svg")?.count("</text>") == saved
  })

  printed
}

test "only the sheets that a warp changes get a pattern" with scenarios {
  text = """
    wall 1800 1000
    paper 500 400 overlap 20
    swell at 600 400 radius 280 strength 60
    """
  printed = report_with_patterns(text, :svg, saved: 4)
  expect printed.lines().has("Patterns: 4 of 12 sheets, on 0.800 m2 of paper")
  expect printed == whole_report("swell-on-paper")
}

test "a plain board needs no paper" with scenarios {
  text = """
    wall 980 782
    paper 500 400 overlap 20
    """
  printed = report_with_patterns(text, :svg, saved: 0)
  expect printed.lines().has("Patterns: 0 of 6 sheets, on 0.000 m2 of paper")
  expect printed == whole_report("plain-on-paper")
}

test "paper is rounded down to pixels, and patterns are SVG in any format" with scenarios {
  text = """
    wall 1000 800
    paper 404 304 overlap 154
    pixel 5
    zoom 3
    door left 0 width 200 height 400
    twist at 800 600 radius 180 degrees 60
    """
  printed = report_with_patterns(text, :ppm, saved: 10)
  expect printed.lines().has("Patterns: 10 of 20 sheets, on 0.955 m2 of paper")
  expect printed == whole_report("rounded-paper")
}

test "one sheet may be larger than the wall" with scenarios {
  text = """
    wall 600 400
    paper 900 1200 overlap 4
    twist at 300 200 radius 95 degrees 1500
    """
  printed = report_with_patterns(text, :svg, saved: 1)
  expect printed.lines().has("Patterns: 1 of 1 sheet, on 0.240 m2 of paper")
  expect printed == whole_report("one-large-sheet")
}

test "a warp behind a window needs no paper" with scenarios {
  text = """
    wall 600 400
    paper 300 300 overlap 30
    window left 200 sill 100 width 200 height 200
    twist at 300 200 radius 95 degrees 1500
    """
  printed = report_with_patterns(text, :svg, saved: 0)
  expect printed.lines().has("Patterns: 0 of 6 sheets, on 0.000 m2 of paper")
  expect printed == whole_report("warp-behind-a-window")
}

test "both pieces of a cell that a window splits get a dot" with scenarios {
  text = """
    wall 1200 1200
    cell 400
    window left 500 sill 200 width 200 height 800
    swell at 600 600 radius 500 strength 50
    paper 1200 1200 overlap 20
    """
  with_plan(text, () => {
    printed = printed_by("plan out")
    expect read_file("out/pattern-A1.svg")?.count("<circle ") == 6
    expect printed == whole_report("split-cell")
  })
}

// Runs a plan with this paper, and compares what's saved with the model.
fn check_patterns(text: Str, paper: PaperLine, format: Format) {
  model = Papered.of(easing.ease(plan.parse(text)).plan, paper)
  design = model.paints.map(row => row.map(paint => color_of(paint)))
  with_plan("{text}\n{paper.text()}", () => {
    result = run_command("plan out --format {format.name}")
    expect result.exit_code == 0
    expect read_picture("design", format) == design
    expect read_svg("out/pattern-key.svg") == design
    model.check_key(read_file("out/pattern-key.svg") else panic("there's no key"))
    expect result.stdout.lines()[3] == model.report_line()
    model.check_patterns(saved_patterns("out"))
  })
}

test "the saved patterns are the model's" (sample: Sample, paper: SamplePaper, format: Format)
    with scenarios {
  check_patterns(sample.text(), paper.line(sample.pixel), format)
}

test "a spiral's patterns are the model's" (twisted: Spiral, paper: SamplePaper) with scenarios {
  check_patterns(twisted.text(), paper.line(twisted.pixel), :svg)
}

test "a split cell's patterns are the model's" (split: Split, paper: SamplePaper) with scenarios {
  check_patterns(split.text(), paper.line(1), :svg)
}

test "a partly plain wall's patterns are the model's, at the least and the most overlap"
    with scenarios {
  text = """
    wall 161 95
    cell 25
    brush 6
    door left 30 width 20 height 40
    window left 50 sill 40 width 20 height 14
    twist at 50 45 radius 40 degrees 90
    """
  check_patterns(text, PaperLine { width: 50, height: 41, overlap: each(4, 21) }, :svg)
}

test "paper changes nothing but the patterns and their line in the report" with scenarios {
  format = each("svg", "ppm")
  text = small_mural("40 50", 1) + "\nswell at 20 20 radius 20 strength 150"
  with_plan(text, () => {
    write_file("papered", "{text}\npaper 30 20 overlap 4")
    before = run_command("plan plain --format {format}").stdout
    after = run_command("papered out --format {format}").stdout
    expect before.contains("Weakened")
    expect after.lines().filter(line => not line.starts_with("Patterns: ")) == before.lines()
    for name in ["design.{format}", "panel-A1.{format}", "panel-B1.{format}", "key.svg"] {
      expect read_file_bytes("plain/{name}") is some(file) and read_file_bytes("out/{name}") == file
    }

    expect saved_patterns("plain").is_empty() and read_file("plain/pattern-key.svg") is none
  })
}
