// The pixels of one cell, and where a round brush fits among them.
import graph { UnionFind }

// The pixels of a row from `start` up to `end`.
pub data Span { start: Int, end: Int }

// Its spans are from left to right, and no two of them touch.
pub data Row { y: Int, spans: List<Span> }

// The rows go upward. Empty ones are left out, since a fold can scatter a cell all over the wall.
pub data Shape { rows: List<Row> = [] }

// Spans have to come in order, from the bottom row up and from left to right.
pub fn Shape.add(edit self, y: Int, span: Span) {
  if edit @rows.last() is some(row) and row.y == y {
    row.spans.push(span)
  } else {
    @rows.push(Row { y, spans: [span] })
  }
}

// Returns the parts that are joined side to side. Pixels that meet at a corner aren't joined.
pub fn Shape.pieces(self) -> List<Shape> {
  spans = @rows.flat_map(row => row.spans.map(span => (row.y, span)))

  // The spans are in order of row and then of column, and none overlap. So the ones right under a
  // span are together in the list, and are no earlier than those that were under the last span.
  var joined = UnionFind.new(), first_below = 0
  for index, (y, span) in spans {
    while comes_before(spans[first_below], y - 1, span) { first_below += 1 }
    for below in first_below..index {
      (other_y, other) = spans[below]
      if other_y == y or other.start >= span.end { break }
      _ = joined.union(below, index)
    }
  }

  var pieces = Map<Size, Shape>()
  for index, (y, span) in spans {
    pieces.get_or_insert(joined.find(index), Shape {}).add(y, span)
  }

  pieces.values()
}

// Returns true if the other span is in a lower row than `y`, or is in it and all left of `span`.
fn comes_before(other: (Int, Span), y: Int, span: Span) -> Bool {
  other.0 < y or (other.0 == y and other.1.end <= span.start)
}

// Returns the diameter in pixels of the widest brush that fits. Only odd diameters are tried,
// since each of those discs contains all the smaller ones.
pub fn Shape.width(self) -> Int {
  var fits = 0, too_large = @rows.size / 2 + 1
  while too_large - fits > 1 {
    radius = (fits + too_large) / 2
    if @fits_disc(radius) { fits = radius } else { too_large = radius }
  }

  2 * fits + 1
}

// Returns the column and row of the middle one of the pixels where the widest brush fits.
pub fn Shape.widest_spot(self) -> (Int, Int) {
  radius = @width() / 2
  var spots = List<(Int, Int)>()
  for middle, row in @rows {
    for span in @centers_in(middle, radius) { spots.push(((span.start + span.end) / 2, row.y)) }
  }

  spots[spots.size / 2]
}

// A disc has this many pixels on each side of its center pixel.
pub fn Shape.fits_disc(self, radius: Int) -> Bool {
  for middle in radius..@rows.size - radius {
    if not @centers_in(middle, radius).is_empty() { return true }
  }

  false
}

// Returns the pixels of the row at this index on which a disc is wholly inside the shape.
fn Shape.centers_in(self, middle: Int, radius: Int) -> List<Span> {
  if middle < radius or middle + radius >= @rows.size { return [] }
  if @rows[middle + radius].y - @rows[middle - radius].y != 2 * radius { return [] }
  var centers = List<Span>()
  centers.extend(@rows[middle].spans)
  keep_inside(edit centers, @rows[middle].spans, radius)

  // The disc's top and bottom are tried first, since they're the likeliest to stick out.
  for rise in reverse 1..radius + 1 {
    if centers.is_empty() { break }
    reach = reach_at(rise, radius)
    keep_inside(edit centers, @rows[middle + rise].spans, reach)
    keep_inside(edit centers, @rows[middle - rise].spans, reach)
  }

  centers
}

// Returns how many pixels a disc has on each side, this many rows from its center.
fn reach_at(rise: Int, radius: Int) -> Int { (radius * radius + radius - rise * rise).isqrt() }

// Returns the pixels that a disc can't cover from any position that's wholly inside the shape.
pub fn Shape.thin_part(self, radius: Int) -> Shape {
  centers = List.filled_by(@rows.size, middle => @centers_in(middle, radius))
  var thin = Shape {}, missed = List<Span>()
  for index, row in @rows {
    missed.clear()
    missed.extend(row.spans)

    // No row is missing within a radius of a center, so there indexes differ as heights do.
    for middle in max(index - radius, 0)..min(index + radius + 1, @rows.size) {
      if missed.is_empty() { break }
      remove_near(edit missed, centers[middle], reach_at(middle - index, radius))
    }

    for span in missed { thin.add(row.y, span) }
  }

  thin
}

// Returns the number of pixels.
pub fn Shape.area(self) -> Int {
  @rows.sum(row => row.spans.sum(span => span.end - span.start))
}

// Keeps the pixels that have at least `reach` of one of the bounds on each side. This and
// `remove_near` run for each row of a disc on each row of a cell, so they reuse the list.
fn keep_inside(edit spans: List<Span>, bounds: [Span], reach: Int) {
  count = spans.size
  var i = 0, j = 0
  while i < count and j < bounds.size {
    start = max(spans[i].start, bounds[j].start + reach)
    end = min(spans[i].end, bounds[j].end - reach)
    if start < end { spans.push(Span { start, end }) }
    if end == spans[i].end { i += 1 } else { j += 1 }
  }

  spans.remove_range(0, count)
}

// Removes the pixels that are within `reach` of any of the centers.
fn remove_near(edit spans: List<Span>, centers: [Span], reach: Int) {
  count = spans.size
  for i in 0..count {
    var rest = spans[i]
    for center in centers {
      end = center.start - reach
      if end >= rest.end { break }
      if rest.start < end { spans.push(Span { start: rest.start, end }) }
      rest.start = max(rest.start, center.end + reach)
    }

    if rest.start < rest.end { spans.push(rest) }
  }

  spans.remove_range(0, count)
}

pub fn overlap(a: [Span], b: [Span]) -> List<Span> {
  var shared = List<Span>(), i = 0, j = 0
  while i < a.size and j < b.size {
    span = Span { start: max(a[i].start, b[j].start), end: min(a[i].end, b[j].end) }
    if span.start < span.end { shared.push(span) }
    if a[i].end < b[j].end { i += 1 } else { j += 1 }
  }

  shared
}

// The pixel is in the shape or next to it, even diagonally.
pub spec fn Shape.is_near(self, x: Int, y: Int) -> Bool {
  any row in @rows {
    (row.y - y).abs() <= 1 and any span in row.spans { span.start - 1 <= x <= span.end }
  }
}

pub spec fn Shape.is_all_near(self, other: Shape) -> Bool {
  every row in @rows {
    every span in row.spans {
      every x in span.start..span.end { other.is_near(x, row.y) }
    }
  }
}

pub spec fn Shape.has(self, x: Int, y: Int) -> Bool {
  any row in @rows {
    row.y == y and any span in row.spans { span.start <= x < span.end }
  }
}

spec fn is_widened(y: Int, span: Span, widened: [(Int, Span)]) -> Bool {
  any each in widened {
    each.0 == y and each.1.start == span.start - 1 and each.1.end == span.end + 1
  }
}

spec fn are_widened(y: Int, spans: [Span], widened: [(Int, Span)]) -> Bool {
  every span in spans {
    every near in y - 1..y + 2 { is_widened(near, span, widened) }
  }
}

spec fn Shape.covers(self, y: Int, part: Span) -> Bool {
  any row in @rows {
    row.y == y and any span in row.spans { span.start <= part.start and part.end <= span.end }
  }
}

// Returns the pixels that are near the shape.
pub fn Shape.grown(self) -> Shape {
  claim result.is_all_near(self)
  claim every x: Int {
    every y: Int {
      if @is_near(x, y) { result.has(x, y) }
    }
  }

  var widened = List<(Int, Span)>()
  for row_at, row in @rows {
    invariant every done in @rows[..row_at] { are_widened(done.y, done.spans, widened) }

    for span in row.spans {
      for y in row.y - 1..row.y + 2 {
        widened.push((y, Span { start: span.start - 1, end: span.end + 1 }))
      }
    }
  }

  prove every each in widened {
    every x in each.1.start..each.1.end { @is_near(x, each.0) }
  }

  widened.sort_by(((y, span)) => (y, span.start))
  var grown = Shape {}
  for at, (y, span) in widened {
    invariant every each in widened[..at] { grown.covers(each.0, each.1) }
    invariant if grown.rows.last() is some(row) and row.spans.last() is some(last) {
      every each in widened[at..] { each.0 != row.y or last.start <= each.1.start }
    }

    if edit grown.rows.last() is some(row)
        and row.y == y
        and edit row.spans.last() is some(last)
        and last.end >= span.start {
      last.end = max(last.end, span.end)
    } else {
      grown.add(y, span)
    }
  }

  grown
}
