// Weakens warps, a step at a time, until no cell offends.
import parallel
import ./blame
import ./board { Point }
import ./flaws { Flaw, Offender }
import ./plan { Plan }
import ./survey { Measured }
import ./tracing { Tracing }
import ./warps { Strength, Warp }

// An offending cell that a warp is blamed for. `warp` is its index in the plan.
data Complaint { warp: Size, flaw: Flaw, place: Point }

// Why a warp last had to be weakened, and how strong it was then.
pub data Reason { strength: Strength, flaw: Flaw, place: Point }

// A warp as it was asked for, and as it is now.
pub type Eased {
  pub readonly asked: Warp,
  pub readonly strength: Strength,
  pub readonly reason: Reason?,
}
  // It's never strengthened or reversed.
  claim 0 <= @strength <= @asked.strength or @asked.strength <= @strength <= 0
  // It has a reason on record exactly if it was changed.
  claim (@reason is not none) == (@strength != @asked.strength)

fn Eased.new(asked: Warp) -> Eased { Eased { asked, strength: asked.strength, reason: none } }

pub fn Eased.warp(self) -> Warp { Warp { ..@asked, strength: @strength } }

// Each step takes off a sixteenth. A bisection would be quicker, but flaws come and go as a warp
// weakens, so it could pass over the strong end of what can be painted.
fn Eased.weaken(edit self, complaint: Complaint) {
  require @strength != 0

  claim @asked == old @asked
  claim @strength.abs() < (old @strength).abs()

  @reason = Reason { strength: @strength, flaw: complaint.flaw, place: complaint.place }
  step = @strength.abs().ceil_div(16)
  @strength += if @strength > 0 { -step } else { step }
}

// `plan` has the warps at their eased strengths, and the rest is what comes of those.
pub data Outcome {
  plan: Plan,
  warps: List<Eased>,
  traced: Tracing,
  cells: List<Measured>,
  offenders: List<Offender>,
}

// Only strengths differ from what was asked, and `warps` has each of them on record. The
// offenders are those of this very plan.
spec fn Outcome.follows(self, asked: Plan) -> Bool {
  @plan == Plan { ..asked, warps: @plan.warps }
    and @traced == tracing.trace(@plan)
    and @traced.is_of(@plan)
    and @cells == survey.measure(@plan, @traced)
    and @offenders == flaws.find(@plan, @traced, @cells)
    and @plan.warps.size == asked.warps.size
    and @warps.size == asked.warps.size
    and every index, eased in @warps {
      eased.asked == asked.warps[index]
        and @plan.warps[index] == Warp { ..asked.warps[index], strength: eased.strength }
    }
}

// This ends because every round weakens some warp, and the plain board has no flaws.
pub fn ease(asked: Plan) -> Outcome {
  claim result.offenders.is_empty()
  claim result.follows(asked)

  var outcome = inspect(asked, asked.warps.map(warp => Eased.new(warp)))
  while not outcome.offenders.is_empty() {
    var eased = copy outcome.warps
    weaken_blamed(edit eased, parallel.map(outcome.offenders, each => complain(outcome.plan, each)))
    outcome = inspect(asked, eased)
  }

  while with_one_restored(asked, outcome.warps) is some(stronger) { outcome = stronger }

  outcome
}

spec fn are_from(warps: [Eased], asked: Plan) -> Bool {
  warps.size == asked.warps.size
    and every index, eased in warps { eased.asked == asked.warps[index] }
}

fn inspect(asked: Plan, warps: [Eased]) -> Outcome {
  proved require are_from(warps, asked)

  claim result.follows(asked)

  plan = Plan { ..asked, warps: warps.map(each => each.warp()) }
  traced = tracing.trace(plan)
  cells = survey.measure(plan, traced)
  offenders = flaws.find(plan, traced, cells)
  Outcome { plan, warps, traced, cells, offenders }
}

// A warp may have been blamed only while another was still too strong. This finds one that can have
// all its strength back.
fn with_one_restored(asked: Plan, warps: [Eased]) -> Outcome? {
  proved require are_from(warps, asked)

  claim if result is some(outcome) { outcome.follows(asked) and outcome.offenders.is_empty() }

  for index, eased in warps {
    if eased.reason is none { continue }
    var restored = copy warps
    restored[index] = Eased.new(eased.asked)
    outcome = inspect(asked, restored)
    if outcome.offenders.is_empty() { return outcome }
  }

  none
}

fn complain(plan: Plan, offender: Offender) -> Complaint {
  Complaint {
    warp: blame.culprit(plan, offender),
    flaw: offender.flaw,
    place: offender.measured.place(plan),
  }
}

// A warp takes one step in a round, however many cells it's blamed for.
fn weaken_blamed(edit warps: [Eased], complaints: [Complaint]) {
  claim every index, eased in warps {
    eased.asked == (old warps)[index].asked
      and (eased.strength != (old warps)[index].strength)
        == complaints.any(complaint => complaint.warp == index)
  }

  for index in 0..warps.size {
    if complaints.first_where(each => each.warp == index) is some(complaint) {
      warps[index].weaken(complaint)
    }
  }
}
