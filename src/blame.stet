// Decides which warp is responsible for an offending cell.
import ./flaws { Flaw, Offender }
import ./plan { Plan }
import ./shape { Shape, Span }
import ./warps { Effect }

// What one warp does to one cell. `total` adds up logarithms, as squeezes multiply.
data Strain {
  is_kept: Bool,
  is_touching: Bool = false,
  is_folding: Bool = false,
  peak: F64 = 0.0,
  total: F64 = 0.0,
}

// A warp touches a cell if it reaches a pixel in it or next to it. Those next to it count because
// a warp can spoil a cell by taking pixels away, without reaching any that it still has.
pub spec fn touches(plan: Plan, warp: Int, shape: Shape) -> Bool {
  any y: Int {
    any x: Int {
      shape.is_near(x, y) and warps.acts_on(plan.warps, warp, plan.center_of(x, y))
    }
  }
}

// The warp touches the cell. If it's kept, no ordinary warp does.
pub spec fn may_blame(plan: Plan, warp: Int, shape: Shape) -> Bool {
  touches(plan, warp, shape)
    and if plan.warps.get(warp) is some(blamed) and blamed.is_kept {
      every index, other in plan.warps { other.is_kept or not touches(plan, index, shape) }
    }
}

// Returns the index of the warp.
pub fn culprit(plan: Plan, offender: Offender) -> Size {
  claim may_blame(plan, result, offender.measured.shape)

  shape = offender.measured.shape
  obvious_culprit(plan, shape)
    else most_responsible(strains_on(plan, shape), offender.flaw)
    else panic("a cell that no warp touches is a plain square, which can't offend")
}

// This only saves time, since weighing a warp at every pixel of a long cell is slow. A lone warp
// has no rival, so any one pixel that it reaches is enough to blame it. The left end of each span
// is a cheap sample that usually has one. If it doesn't, as when the warp is all inside the cell,
// this returns none, and the warp is weighed after all.
fn obvious_culprit(plan: Plan, shape: Shape) -> Size? {
  claim if result is some(warp) { may_blame(plan, warp, shape) }

  [lone] = plan.warps else return none
  is_touching = shape.rows.any(row => row.spans.any(span => {
    span.start < span.end and lone.reaches(plan.center_of(span.start, row.y))
  }))

  if is_touching { 0 } else { none }
}

fn most_responsible(strains: [Strain], flaw: Flaw) -> Size? {
  claim if result is some(index) { index < strains.size and strains[index].is_touching }
  claim (result is none) == every strain in strains { not strain.is_touching }
  claim if result is some(index) and strains[index].is_kept {
    every strain in strains { strain.is_kept or not strain.is_touching }
  }

  var worst: Size? = none
  for index, strain in strains {
    if not strain.is_touching { continue }
    if worst is some(rival) and not strain.is_worse_than(strains[rival], flaw) { continue }
    worst = index
  }

  worst
}

// Any ordinary warp is blamed before a kept one, however little it does to the cell.
// It takes a squeeze all over a cell to make it narrow or thin. The other flaws are in one spot.
fn Strain.is_worse_than(self, other: Strain, flaw: Flaw) -> Bool {
  if @is_kept != other.is_kept { return other.is_kept }
  if @is_folding != other.is_folding { return @is_folding }
  match flaw {
    :narrow(_) | :thin => @total > other.total
    :folded | :crushed | :merged => @peak > other.peak
  }
}

fn strains_on(plan: Plan, shape: Shape) -> List<Strain> {
  claim result.size == plan.warps.size
  claim every index, strain in result { strain.is_kept == plan.warps[index].is_kept }
  claim every index, strain in result { strain.is_touching == touches(plan, index, shape) }

  var strains = plan.warps.map(warp => Strain { is_kept: warp.is_kept })
  grown = shape.grown()
  for row_at, row in grown.rows {
    invariant every done in grown.rows[..row_at] { are_noted(strains, plan, done.y, done.spans) }

    for span_at, span in row.spans {
      invariant are_noted(strains, plan, row.y, row.spans[..span_at])

      for x in span.start..span.end { add_pixel(edit strains, plan, x, row.y) }
    }
  }

  prove every x: Int {
    every y: Int {
      if grown.has(x, y) { is_noted(strains, plan, x, y) }
    }
  }

  strains
}

// Each warp that reaches the pixel is marked as touching.
spec fn is_noted(strains: [Strain], plan: Plan, x: Int, y: Int) -> Bool {
  every index, strain in strains {
    if warps.acts_on(plan.warps, index, plan.center_of(x, y)) { strain.is_touching }
  }
}

spec fn are_noted(strains: [Strain], plan: Plan, y: Int, spans: [Span]) -> Bool {
  every span in spans {
    every x in span.start..span.end { is_noted(strains, plan, x, y) }
  }
}

fn add_pixel(edit strains: [Strain], plan: Plan, x: Int, y: Int) {
  claim every index, strain in strains {
    was = (old strains)[index]
    strain.is_kept == was.is_kept
      and strain.is_touching
        == (was.is_touching or warps.acts_on(plan.warps, index, plan.center_of(x, y)))
  }

  _ = warps.trace_back(plan.warps, plan.center_of(x, y), (index, effect) => {
    strains[index].add(effect)
  })
}

fn Strain.add(edit self, effect: Effect) {
  @is_touching = true
  if effect.is_folded { @is_folding = true }
  @peak = max(@peak, effect.squeeze)
  if effect.squeeze > 1.0 { @total += effect.squeeze.ln() }
}
