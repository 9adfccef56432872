// The pixels of one cell, and how wide a round brush fits among them.

// The pixels of a row from `start` up to `end`.
pub data Span { start: Int, end: Int }

// Its spans are from left to right, and no two of them touch.
pub data Row { y: Int, spans: List<Span> }

// The rows go upward. Empty ones are left out, since a fold can scatter a cell all over the wall.
pub data Shape { rows: List<Row> = [] }

// Spans have to come in order, from the bottom row up and from left to right.
pub fn Shape.add(edit self, y: Int, span: Span) {
  if edit @rows.last() is some(row) and row.y == y {
    row.spans.push(span)
  } else {
    @rows.push(Row { y, spans: [span] })
  }
}

// Returns the diameter in pixels of the widest brush that fits. Only odd diameters are tried,
// since each of those discs contains all the smaller ones.
pub fn Shape.width(self) -> Int {
  var fits = 0, too_large = @rows.size / 2 + 1
  while too_large - fits > 1 {
    radius = (fits + too_large) / 2
    if @fits_disc(radius) { fits = radius } else { too_large = radius }
  }

  2 * fits + 1
}

// A disc has this many pixels on each side of its center pixel.
fn Shape.fits_disc(self, radius: Int) -> Bool {
  for middle in radius..@rows.size - radius {
    if @rows[middle + radius].y - @rows[middle - radius].y != 2 * radius { continue }
    var centers = narrowed(@rows[middle].spans, radius)

    // The disc's top and bottom are tried first, since they're the likeliest to stick out.
    for rise in reverse 1..radius + 1 {
      if centers.is_empty() { break }
      reach = (radius * radius + radius - rise * rise).isqrt()
      centers = overlap(centers, narrowed(@rows[middle + rise].spans, reach))
      centers = overlap(centers, narrowed(@rows[middle - rise].spans, reach))
    }

    if not centers.is_empty() { return true }
  }

  false
}

// Returns the pixels that have at least `reach` more of their span on each side.
fn narrowed(spans: [Span], reach: Int) -> List<Span> {
  spans
    .filter(span => span.end - span.start > 2 * reach)
    .map(span => Span { start: span.start + reach, end: span.end - reach })
}

pub fn overlap(a: [Span], b: [Span]) -> List<Span> {
  var shared = List<Span>(), i = 0, j = 0
  while i < a.size and j < b.size {
    span = Span { start: max(a[i].start, b[j].start), end: min(a[i].end, b[j].end) }
    if span.start < span.end { shared.push(span) }
    if a[i].end < b[j].end { i += 1 } else { j += 1 }
  }

  shared
}

// The pixel is in the shape or next to it, even diagonally.
pub spec fn Shape.is_near(self, x: Int, y: Int) -> Bool {
  any row in @rows {
    (row.y - y).abs() <= 1 and any span in row.spans { span.start - 1 <= x <= span.end }
  }
}

pub spec fn Shape.is_all_near(self, other: Shape) -> Bool {
  every row in @rows {
    every span in row.spans {
      every x in span.start..span.end { other.is_near(x, row.y) }
    }
  }
}

// Returns the pixels that are near the shape.
pub fn Shape.grown(self) -> Shape {
  claim result.is_all_near(self)

  var widened = List<(Int, Span)>()
  for row in @rows {
    for span in row.spans {
      for y in row.y - 1..=row.y + 1 {
        widened.push((y, Span { start: span.start - 1, end: span.end + 1 }))
      }
    }
  }

  prove every each in widened {
    every x in each.1.start..each.1.end { @is_near(x, each.0) }
  }

  widened.sort_by(((y, span)) => (y, span.start))
  var grown = Shape {}
  for (y, span) in widened {
    invariant grown.is_all_near(self)

    if edit grown.rows.last() is some(row)
        and row.y == y
        and edit row.spans.last() is some(last)
        and last.end >= span.start {
      last.end = max(last.end, span.end)
    } else {
      grown.add(y, span)
    }
  }

  grown
}
