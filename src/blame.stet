// Decides which warp is responsible for an offending cell.
import ./flaws { Flaw, Offender }
import ./plan { Plan }
import ./shape { Shape }
import ./warps { Effect }

// What one warp does to one cell. `total` adds up logarithms, as squeezes multiply.
data Strain {
  is_kept: Bool,
  is_touching: Bool = false,
  is_folding: Bool = false,
  peak: F64 = 0.0,
  total: F64 = 0.0,
}

// A warp touches a cell if it reaches a pixel in it or next to it. Those next to it count because
// a warp can spoil a cell by taking pixels away, without reaching any that it still has.
pub spec fn touches(plan: Plan, warp: Int, shape: Shape) -> Bool {
  any y: Int {
    any x: Int {
      shape.is_near(x, y) and warps.acts_on(plan.warps, warp, plan.center_of(x, y))
    }
  }
}

// Returns the index of the warp.
pub fn culprit(plan: Plan, offender: Offender) -> Size {
  claim touches(plan, result, offender.measured.shape)

  most_responsible(strains_on(plan, offender.measured.shape), offender.flaw)
    else panic("a cell that no warp touches is a plain square, which can't offend")
}

fn most_responsible(strains: [Strain], flaw: Flaw) -> Size? {
  claim if result is some(index) { index < strains.size and strains[index].is_touching }
  claim (result is none) == every strain in strains { not strain.is_touching }

  var worst: Size? = none
  for index, strain in strains {
    if not strain.is_touching { continue }
    if worst is some(rival) and not strain.is_worse_than(strains[rival], flaw) { continue }
    worst = index
  }

  worst
}

// Any ordinary warp is blamed before a kept one, however little it does to the cell.
// It takes a squeeze all over a cell to make it narrow or thin. The other flaws are in one spot.
fn Strain.is_worse_than(self, other: Strain, flaw: Flaw) -> Bool {
  if @is_kept != other.is_kept { return other.is_kept }
  if @is_folding != other.is_folding { return @is_folding }
  match flaw {
    :narrow(_) | :thin => @total > other.total
    :folded | :crushed | :merged => @peak > other.peak
  }
}

fn strains_on(plan: Plan, shape: Shape) -> List<Strain> {
  claim every index, strain in result {
    if strain.is_touching { touches(plan, index, shape) }
  }

  var strains = plan.warps.map(warp => Strain { is_kept: warp.is_kept })
  for row in shape.grown().rows {
    for span in row.spans {
      for x in span.start..span.end {
        _ = warps.trace_back(plan.warps, plan.center_of(x, row.y), (index, effect) => {
          strains[index].add(effect)
        })
      }
    }
  }

  strains
}

fn Strain.add(edit self, effect: Effect) {
  @is_touching = true
  if effect.is_folded { @is_folding = true }
  @peak = max(@peak, effect.squeeze)
  if effect.squeeze > 1.0 { @total += effect.squeeze.ln() }
}
