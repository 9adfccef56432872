import ./picture
import ./plan
import ./tracing

fn lines_of(text: Str, find: fn(Plan, Picture) -> List<Stroke>) -> List<Stroke> {
  asked = plan.parse(text)
  find(asked, picture.paint_wall(asked, tracing.trace(asked)))
}

fn spelled(lines: [Stroke]) -> List<Text> {
  lines.map(line => line.map(point => "{point.x},{point.y}").join(" "))
}

test "a plain line is one stroke, just where it would be snapped" {
  expect spelled(lines_of("wall 70 40\ncell 25\ndoor left 44 width 12 height 10", of_cells))
    == ["25,0 25,40", "50,10 50,40", "0,25 70,25"]
}

test "openings that overlap have one outline, and there's none along the wall's edge" {
  text = """
    wall 100 100
    door left 0 width 20 height 40
    door left 10 width 20 height 38
    window left 60 sill 60 width 20 height 10
    """
  expect spelled(lines_of(text, of_openings))
    == ["30,0 30,38 20,38 20,40 0,40", "60,60 80,60 80,70 60,70 60,60"]
}

test "a slant is drawn straight, and not as stairs" {
  for degrees in 0..180 {
    // This turns the whole board about the middle of a cell's side, which is then cut out.
    text = "wall 140 100\ncell 100\ntwist at 100 50 radius 1000000 degrees {degrees}"
    band = strokes.clipped(lines_of(text, of_cells), 70.0, 130.0, point => point.x)
    [side] = strokes.clipped(band, 20.0, 80.0, point => point.y) else panic("it's not one stroke")
    angle = F64(degrees).to_radians()
    across = Point { x: angle.cos(), y: angle.sin() }
    for at in 1..side.size {
      step = side[at] - side[at - 1]
      expect step.dot(across).abs() < step.length() * (1.0).to_radians()
    }

    expect side.all(point => (point - Point { x: 100.0, y: 50.0 }).dot(across).abs() < 0.2)
  }
}
