import ./inspection { Inspection, inspect }
import ./plan
import ./samples { Sample }

fn flaws_with(warp_lines: Str) -> List<Flaw> {
  asked = plan.parse("wall 500 500\ncell 100\n{warp_lines}")
  inspect(asked).offenders.map(offender => offender.flaw)
}

test "gentle warps leave no flaws" {
  warp = each(
    "",
    "swell at 250 250 radius 200 strength 60",
    "pinch at 250 250 radius 200 strength 30",
    "ring at 250 250 radius 150 width 160 strength 50",
    "twist at 250 250 radius 200 degrees 45",
  )
  expect flaws_with(warp) == []
}

test "a swell, a pinch or a ring folds just above full strength" {
  warp = each("swell", "pinch", "ring")
  size = if warp == "ring" { "radius 150 width 160" } else { "radius 200" }
  expect not flaws_with("{warp} at 250 250 {size} strength 99").has(:folded)
  expect flaws_with("{warp} at 250 250 {size} strength 101").has(:folded)
}

test "one fold doesn't hide another" {
  swell = "swell at 250 250 radius 40 strength 200\n"
  expect flaws_with(swell + swell).has(:folded)
}

test "a cell is narrow as soon as the brush is wider than it" {
  pinch = "pinch at 250 250 radius 250 strength 50"
  expect flaws_with("brush 42\n{pinch}") == []
  expect flaws_with("brush 43\n{pinch}") == [:narrow(42)]
}

test "a tight twist on a corner merges cells that are still wide" {
  expect flaws_with("twist at 200 200 radius 30 degrees 3000").has(:merged)
}

test "the brush may miss exactly ten times the square of the plan's width, and no more" {
  asked = plan.parse("wall 200 200\nbrush 20")
  Inspection { traced, cells, .. } = inspect(asked)
  cell = cells[0]
  expect find(asked, traced, [Measured { ..cell, thin_area: 4000 }]) == []
  expect find(asked, traced, [Measured { ..cell, thin_area: 4001 }]).map(each => each.flaw)
    == [:thin]
}

test "a cell that has another flaw isn't called thin" (sample: Sample) {
  asked = sample.plan()
  Inspection { traced, cells, offenders, .. } = inspect(asked)
  all_thin = find(asked, traced, cells.map(each => Measured { ..each, thin_area: 1_000_000 }))
  flaws = Map.of(all_thin, each => (each.measured.cell, each.flaw))
  expect flaws.size == cells.size
  for each in offenders { expect flaws[each.measured.cell] == each.flaw }
}

test "a flaw that's all behind a window doesn't count" {
  expect flaws_with("""
    window left 100 sill 100 width 300 height 300
    swell at 250 250 radius 100 strength 300
    """)
    == []
}

// Each letter is a pixel, and names a cell of this board:  g h i
//                                                          d e f
//                                                          a b c
fn contacts_of(lines: [Str]) -> Contacts {
  rows = lines.reversed().map(line => List.filled_by(line.size, x => {
    index = Int(line[x] - 'a')
    Run { start: x, end: x + 1, cell: Cell { column: index % 3, row: index / 3 } }
  }))

  Contacts.of(Tracing { margin: 0, rows })
}

test "a seam is measured in the sides of pixels" {
  contacts = contacts_of(["dddde", "abbde", "abbbb"])
  expect contacts.crushed.is_empty()
  expect contacts.merged_cells(4).is_empty()
  expect contacts.merged_cells(3)
    == Set.of([Cell { column: 1, row: 0 }, Cell { column: 0, row: 1 }])
}

test "a cell that has vanished is noticed, along a line or into a point" {
  expect contacts_of(["ac"]).crushed.size == 2
  expect contacts_of(["g", "a"]).crushed.size == 2
  expect contacts_of(["hf", "db"]).crushed.size == 4
}
