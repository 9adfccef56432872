import ./plan
import ./tracing

fn measured(text: Str) -> List<Measured> {
  asked = plan.parse(text)
  measure(asked, tracing.trace(asked))
}

test "a cell that an edge cuts to a scrap is measured whole" {
  cells = measured("wall 302 200\ncell 100\ndoor left 2 width 98 height 100")
  expect cells.size == 8
  expect cells.all(each => each.width == 98)
  expect cells.filter(each => each.is_cut).map(each => (each.cell.column, each.cell.row))
    == [(0, 0), (3, 0), (3, 1)]
}

test "an opening that's too thin to have a pixel cuts no cell" {
  cells = measured("wall 100 100\ncell 100\ndoor left 50 width 1 height 60")
  expect cells.map(each => each.is_cut) == [false]
}

test "a cell's place is on the part of it that shows" {
  text = "wall 50 50\ncell 100\ndoor left 0 width 50 height 20"
  expect measured(text).map(each => each.place(plan.parse(text))) == [Point { x: 25.0, y: 35.0 }]
}

test "a cell that's all behind openings is left out" {
  cells = measured("""
    wall 300 100
    cell 100
    door left 150 width 50 height 100
    door left 100 width 70 height 100
    """)
  expect cells.map(each => each.cell.column) == [0, 2]
}

test "a swell widens the cell at its center, and a pinch narrows it" {
  // Solving the profiles gives 184.4 and 44.6, and a width is an odd number of 2 mm pixels.
  (warp, width) = each(("swell", 182), ("pinch", 42))
  cells = measured("wall 500 500\ncell 100\n{warp} at 250 250 radius 250 strength 50")
  expect cells.first_where(each => each.cell == Cell { column: 2, row: 2 })?.width == width
}
