// Weakens warps, a step at a time, until no cell offends.
import parallel
import ./blame
import ./board { Point }
import ./flaws { Flaw, Offender }
import ./plan { Plan }
import ./survey { Measured }
import ./tracing { Tracing }
import ./warps { Strength, Warp }

// An offending cell that a warp is blamed for. `warp` is its index in the plan.
data Complaint { warp: Size, flaw: Flaw, place: Point }

// Why a warp last had to be weakened, and how strong it was then.
pub data Reason { strength: Strength, flaw: Flaw, place: Point }

// A warp as it was asked for, and as it is now.
pub type Eased {
  pub readonly asked: Warp,
  pub readonly strength: Strength,
  pub readonly reason: Reason?,
}
  // It's never strengthened or reversed.
  claim 0 <= @strength <= @asked.strength or @asked.strength <= @strength <= 0
  // It has a reason on record exactly if it was changed.
  claim (@reason is not none) == (@strength != @asked.strength)

fn Eased.new(asked: Warp) -> Eased { Eased { asked, strength: asked.strength, reason: none } }

pub fn Eased.warp(self) -> Warp { Warp { ..@asked, strength: @strength } }

// Each step takes off a sixteenth. A bisection would be quicker, but flaws come and go as a warp
// weakens, so it could pass over the strong end of what can be painted.
fn Eased.weaken(edit self, complaint: Complaint) {
  require @strength != 0

  claim @asked == old @asked
  claim @strength.abs() < (old @strength).abs()

  @reason = Reason { strength: @strength, flaw: complaint.flaw, place: complaint.place }
  step = @strength.abs().ceil_div(16)
  @strength += if @strength > 0 { -step } else { step }
}

// `plan` has the warps at their final strengths.
pub data Outcome { plan: Plan, warps: List<Eased>, traced: Tracing, cells: List<Measured> }

// This ends because every round weakens some warp, and the plain board has no flaws.
pub fn ease(asked: Plan) -> Outcome {
  claim flaws.find(result.plan, result.traced, result.cells).is_empty()
  claim result.plan == Plan { ..asked, warps: result.plan.warps }
  claim result.plan.warps.size == asked.warps.size and result.warps.size == asked.warps.size
  claim every index, eased in result.warps {
    eased.asked == asked.warps[index]
      and result.plan.warps[index] == Warp { ..asked.warps[index], strength: eased.strength }
  }

  var eased = asked.warps.map(warp => Eased.new(warp))
  loop {
    plan = Plan { ..asked, warps: eased.map(each => each.warp()) }
    traced = tracing.trace(plan)
    cells = survey.measure(plan, traced)
    offenders = flaws.find(plan, traced, cells)
    if offenders.is_empty() { return Outcome { plan, warps: eased, traced, cells } }
    weaken_blamed(edit eased, parallel.map(offenders, offender => complain(plan, offender)))
  }
}

fn complain(plan: Plan, offender: Offender) -> Complaint {
  Complaint {
    warp: blame.culprit(plan, offender),
    flaw: offender.flaw,
    place: offender.measured.place(plan),
  }
}

// A warp takes one step in a round, however many cells it's blamed for.
fn weaken_blamed(edit warps: [Eased], complaints: [Complaint]) {
  claim every index, eased in warps {
    eased.asked == (old warps)[index].asked
      and (eased.strength != (old warps)[index].strength)
        == complaints.any(complaint => complaint.warp == index)
  }

  for index in 0..warps.size {
    if complaints.first_where(each => each.warp == index) is some(complaint) {
      warps[index].weaken(complaint)
    }
  }
}
