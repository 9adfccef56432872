fn shape_of(size: Int, has: fn(Int, Int) -> Bool) -> Shape {
  var shape = Shape {}
  for y in 0..size {
    var start = 0
    for x in 0..=size {
      if x < size and has(x, y) { continue }
      if start < x { shape.add(y, Span { start, end: x }) }
      start = x + 1
    }
  }

  shape
}

// Tries every brush at every pixel.
fn plain_width(size: Int, has: fn(Int, Int) -> Bool) -> Int {
  var widest = 0
  for diameter in 1..=size by 2 {
    half = diameter / 2
    for y in half..size - half {
      for x in half..size - half {
        var fits = true
        for dy in -half..=half {
          for dx in -half..=half {
            is_under_brush = 4 * (dx * dx + dy * dy) <= diameter * diameter
            if is_under_brush and not has(x + dx, y + dy) { fits = false }
          }
        }

        if fits { widest = diameter }
      }
    }
  }

  widest
}

test "a square is as wide as its side, rounded down to an odd number" {
  expect [1, 2, 3, 10, 11].map(side => shape_of(side, (_, _) => true).width()) == [1, 1, 3, 9, 11]
}

test "a slanted sliver is narrow, however large its area and its box" {
  expect shape_of(200, (x, y) => (x - y).abs() <= 4).width() == 7
}

test "the widest spot is in the middle of a bar, and in the corner of an L" {
  expect shape_of(21, (x, _) => x < 5).widest_spot() == (2, 10)
  expect shape_of(21, (_, y) => y < 5).widest_spot() == (10, 2)

  // A brush of seven pixels also fits at (3, 3) and (4, 3).
  expect shape_of(21, (x, y) => x < 6 or y < 6).widest_spot() == (3, 4)
}

test "a shape is in pieces across a gap or a corner, but not around a bend" {
  expect shape_of(5, (x, _) => x != 1).pieces().map(piece => piece.area()) == [5, 15]
  expect shape_of(5, (_, y) => y != 1).pieces().map(piece => piece.area()) == [5, 15]
  expect shape_of(5, (x, y) => x == y or x == 4 - y).pieces().size == 9
  for bend in [0, 2, 4] {
    comb = shape_of(5, (x, y) => x % 2 == 0 or y == bend)
    expect comb.pieces() == [comb]
  }
}

type Coordinate = Int where 0 <= it < 13

test "agrees with trying every brush everywhere" (holes: List<(Coordinate, Coordinate)>) {
  expect shape_of(14, (x, y) => not holes.any(hole => hole.0 == x and hole.1 == y)).width()
    == plain_width(14, (x, y) => not holes.any(hole => hole.0 == x and hole.1 == y))
}

test "a brush can't reach across a missing row" {
  expect shape_of(11, (_, y) => y != 5).width() == 5
  expect shape_of(11, (_, y) => y != 1).thin_part(1) == shape_of(11, (_, y) => y == 0)
}

test "a brush misses only the corners of a square, and all of one that it doesn't fit in" {
  square = shape_of(11, (_, _) => true)
  expect [1, 2, 5, 6].map(radius => square.thin_part(radius).area()) == [0, 4, 24, 121]
}

test "the pixels near a shape are each listed once" (pixels: List<(Coordinate, Coordinate)>) {
  shape = shape_of(13, (x, y) => pixels.any(pixel => pixel.0 == x and pixel.1 == y))
  rows = shape.grown().rows
  for y in -2..15 {
    spans = rows.filter(row => row.y == y).flat_map(row => row.spans)
    for x in -2..15 {
      is_near = pixels.any(pixel => (pixel.0 - x).abs() <= 1 and (pixel.1 - y).abs() <= 1)
      expect spans.count(span => span.start <= x < span.end) == if is_near { 1 } else { 0 }
    }
  }
}
