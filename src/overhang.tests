const one_pixel = Shape { rows: [Row { y: 0, spans: [Span { start: 0, end: 1 }] }] }

// A diagonal thread leads from the origin to a square of 7, and there's an endless field beyond.
fn is_in_kite(x: Int, y: Int) -> Bool {
  (x == y and 0 <= x < 50) or (50 <= x < 57 and 50 <= y < 57) or x > 57
}

test "follows a thread in any direction, but doesn't jump a gap" {
  (across, up) = (each(1, -1), each(1, -1))
  kite = follow(one_pixel, 99, (x, y) => is_in_kite(across * x, up * y))
  expect kite.width == 7 and kite.shape.area() == 50 + 7 * 7
}

test "stops once it's wide enough, even if the cell never ends" {
  expect follow(one_pixel, 21, (x, _) => x.abs() < 500).width == 21
}
