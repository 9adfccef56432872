fn through(places: [(Int, Int)]) -> Stroke {
  places.map(((x, y)) => Point { x: F64(x), y: F64(y) })
}

test "simplifying keeps the corners, even of a closed stroke or one that doubles back" {
  expect simplified(through([(0, 0), (1, 0), (2, 0), (3, 0), (3, 1), (3, 2), (0, 0)]), 0.1)
    == through([(0, 0), (3, 0), (3, 2), (0, 0)])
  expect simplified(through([(0, 0), (5, 0), (2, 0)]), 0.1).size == 3
}

test "a bend is kept only if it's beyond the tolerance" {
  bent = through([(0, 0), (5, 1), (10, 0)])
  expect simplified(bent, 0.9) == bent and simplified(bent, 1.1) == through([(0, 0), (10, 0)])
}

fn from_0_to_4(places: [(Int, Int)]) -> List<Stroke> {
  clipped([through(places)], 0.0, 4.0, point => point.x)
}

test "a stroke is cut where it leaves, and begins again where it comes back" {
  expect from_0_to_4([(-2, 0), (6, 8), (2, 8), (1, 9)])
    == [through([(0, 2), (4, 6)]), through([(4, 8), (2, 8), (1, 9)])]
}

test "a stroke along the edge is kept, but not one that only touches it" {
  expect from_0_to_4([(4, 0), (4, 9)]) == [through([(4, 0), (4, 9)])]
  expect from_0_to_4([(6, 0), (4, 1), (6, 2), (6, 3)]) == []
}

test "a closed stroke is only broken where it's cut" {
  expect from_0_to_4([(2, 0), (6, 0), (6, 1), (2, 1), (2, 0)])
    == [through([(4, 1), (2, 1), (2, 0), (4, 0)])]
}
