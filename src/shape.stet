// The pixels of one cell, and how wide a round brush fits among them.

// The pixels of a row from `start` up to `end`.
pub data Span { start: Int, end: Int }

// `rows` starts at row `bottom`. Each has its spans from left to right, and no two of them touch.
pub data Shape { bottom: Int, rows: List<List<Span>> = [] }

// Spans have to come in order, from the bottom row up and from left to right.
pub fn Shape.add(edit self, y: Int, span: Span) {
  @rows.grow_to(y - @bottom + 1, [])
  @rows[y - @bottom].push(span)
}

// Returns the diameter in pixels of the widest brush that fits. Only odd diameters are tried,
// since each of those discs contains all the smaller ones.
pub fn Shape.width(self) -> Int {
  var fits = 0, too_large = @rows.size / 2 + 1
  while too_large - fits > 1 {
    radius = (fits + too_large) / 2
    if @fits_disc(radius) { fits = radius } else { too_large = radius }
  }

  2 * fits + 1
}

// A disc has this many pixels on each side of its center pixel.
fn Shape.fits_disc(self, radius: Int) -> Bool {
  for middle in radius..@rows.size - radius {
    var centers = narrowed(@rows[middle], radius)

    // The disc's top and bottom are tried first, since they're the likeliest to stick out.
    for rise in reverse 1..radius + 1 {
      if centers.is_empty() { break }
      reach = (radius * radius + radius - rise * rise).isqrt()
      centers = overlap(centers, narrowed(@rows[middle + rise], reach))
      centers = overlap(centers, narrowed(@rows[middle - rise], reach))
    }

    if not centers.is_empty() { return true }
  }

  false
}

// Returns the pixels that have at least `reach` more of their span on each side.
fn narrowed(spans: [Span], reach: Int) -> List<Span> {
  spans
    .filter(span => span.end - span.start > 2 * reach)
    .map(span => Span { start: span.start + reach, end: span.end - reach })
}

fn overlap(a: [Span], b: [Span]) -> List<Span> {
  var shared = List<Span>(), i = 0, j = 0
  while i < a.size and j < b.size {
    span = Span { start: max(a[i].start, b[j].start), end: min(a[i].end, b[j].end) }
    if span.start < span.end { shared.push(span) }
    if a[i].end < b[j].end { i += 1 } else { j += 1 }
  }

  shared
}

// Returns a pixel of the shape that's about halfway up it.
pub fn Shape.middle(self) -> (Int, Int) {
  for y in @rows.size / 2..@rows.size {
    if @rows[y].first() is some(span) { return ((span.start + span.end) / 2, @bottom + y) }
  }

  panic("a shape's top row has a span")
}

// Returns the pixels of row y that are in the shape or next to it, even diagonally.
pub fn Shape.spans_near(self, y: Int) -> List<Span> {
  var nearby = List<Span>()
  for index in max(y - 1 - @bottom, 0)..min(y + 2 - @bottom, @rows.size) {
    nearby.extend(@rows[index])
  }

  var joined = List<Span>()
  for span in nearby.sorted_by(each => each.start) {
    if edit joined.last() is some(last) and last.end >= span.start - 1 {
      last.end = max(last.end, span.end + 1)
    } else {
      joined.push(Span { start: span.start - 1, end: span.end + 1 })
    }
  }

  joined
}
