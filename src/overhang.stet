// Follows a cell that reaches past the traced pixels, as one that's turned or stretched may.
import ./shape { Row, Shape, Span }

// The pixels that were found of a cell, and how many across the widest brush in them is.
pub data Followed { shape: Shape, width: Int }

// Returns `part` together with all the pixels that are joined to it, even diagonally. A swell can
// make a cell many times the wall's size, so this stops at a width of `enough`.
pub fn follow(part: Shape, enough: Int, has: fn(Int, Int) -> Bool) -> Followed {
  var search = Search {}, next_look = 2 * part.rows.size
  for row in part.rows {
    for span in row.spans { search.waiting.push_back((row.y, span)) }
  }

  while search.waiting.pop_front() is some((y, span)) {
    search.look_through(y, span, has)
    if search.span_count < next_look { continue }
    so_far = search.measure(enough)
    if so_far.width == enough { return so_far }
    next_look = 2 * search.span_count
  }

  search.measure(enough)
}

// `found` has the spans of each row, in any order.
type Search {
  found: Map<Int, List<Span>> = Map(),
  span_count: Int = 0,
  waiting: Deque<(Int, Span)> = Deque(),
}

// Finds the whole of each span that has a pixel in this stretch of a row.
fn Search.look_through(edit self, y: Int, stretch: Span, has: fn(Int, Int) -> Bool) {
  var x = stretch.start
  while x < stretch.end {
    if @found.get(y)?.first_where(span => span.start <= x < span.end) is some(known) {
      x = known.end
    } else if has(x, y) {
      var start = x
      while has(start - 1, y) { start -= 1 }
      while has(x, y) { x += 1 }
      @add(y, Span { start, end: x })
    } else {
      x += 1
    }
  }
}

fn Search.add(edit self, y: Int, span: Span) {
  @found.get_or_insert(y, []).push(span)
  @span_count += 1
  for next in [y - 1, y + 1] {
    @waiting.push_back((next, Span { start: span.start - 1, end: span.end + 1 }))
  }
}

fn Search.measure(self, enough: Int) -> Followed {
  rows = @found.map((y, spans) => Row { y, spans: spans.sorted_by(span => span.start) })
  shape = Shape { rows: rows.sorted_by(row => row.y) }
  Followed { width: min(shape.width(), enough), shape }
}
