import ./helpers { sketch }
import ./plan
import ./tracing

fn painted(text: Str) -> Picture {
  asked = plan.parse("brush 30\n{text}")
  paint_wall(asked, tracing.trace(asked))
}

test "the board starts at the bottom left, and openings stay bare" {
  wall = painted("""
    wall 100 70
    cell 30
    pixel 10
    door left 10 width 10 height 20
    window left 70 sill 40 width 30 height 20
    """)
  expect wall == sketch([
    "###...###.",
    "...###.ooo",
    "...###.ooo",
    "...###...#",
    "###...###.",
    "#o#...###.",
    "#o#...###.",
  ])
  expect (wall.count(:first), wall.count(:second), wall.count(:bare)) == (32, 30, 8)
}

test "a pixel belongs to whatever its center is in" {
  expect painted("wall 56 15\ncell 34\npixel 10\ndoor left 5 width 10 height 6")
    == sketch(["o##..."])
}

test "openings that overlap are counted once" {
  wall = painted("""
    wall 60 20
    cell 30
    pixel 10
    door left 0 width 30 height 20
    door left 20 width 20 height 10
    """)
  expect wall.count(:bare) == 7
}
