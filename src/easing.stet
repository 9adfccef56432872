// Weakens warps, a step at a time, until no cell offends.
import parallel
import ./blame
import ./board { Point }
import ./flaws { Flaw, Offender }
import ./plan { Plan }
import ./survey { Measured }
import ./tracing { Tracing }
import ./warps { Strength, Warp }

// An offending cell that a warp is blamed for. `warp` is its index in the plan.
data Complaint { warp: Size, flaw: Flaw, place: Point }

// Why a warp last had to be weakened, and how strong it was then.
pub data Reason { strength: Strength, flaw: Flaw, place: Point }

// A warp as it was asked for, and as it is now.
pub type Eased {
  pub readonly asked: Warp,
  pub readonly strength: Strength,
  pub readonly reason: Reason?,
}
  // It's never strengthened or reversed.
  claim 0 <= @strength <= @asked.strength or @asked.strength <= @strength <= 0
  // It has a reason on record exactly if it was changed.
  claim (@reason is not none) == (@strength != @asked.strength)

fn Eased.new(asked: Warp) -> Eased { Eased { asked, strength: asked.strength, reason: none } }

pub fn Eased.warp(self) -> Warp { Warp { ..@asked, strength: @strength } }

// Each step takes off a sixteenth. A bisection would be quicker, but flaws come and go as a warp
// weakens, so it could pass over the strong end of what can be painted.
fn Eased.weaken(edit self, complaint: Complaint) {
  require @strength != 0

  claim @asked == old @asked
  claim @strength.abs() < (old @strength).abs()

  @reason = Reason { strength: @strength, flaw: complaint.flaw, place: complaint.place }
  step = @strength.abs().ceil_div(16)
  @strength += if @strength > 0 { -step } else { step }
}

// `plan` has the warps at their eased strengths, and the rest is what comes of those.
pub data Outcome {
  plan: Plan,
  warps: List<Eased>,
  traced: Tracing,
  cells: List<Measured>,
  offenders: List<Offender>,
}

// Only strengths differ from what was asked, and `warps` has each of them on record. The
// offenders are those of this very plan.
spec fn Outcome.follows(self, asked: Plan) -> Bool {
  @plan == Plan { ..asked, warps: @plan.warps }
    and @traced == tracing.trace(@plan)
    and @traced.is_of(@plan)
    and @cells == survey.measure(@plan, @traced)
    and @offenders == flaws.find(@plan, @traced, @cells)
    and @plan.warps.size == asked.warps.size
    and @warps.size == asked.warps.size
    and every index, eased in @warps {
      eased.asked == asked.warps[index]
        and @plan.warps[index] == Warp { ..asked.warps[index], strength: eased.strength }
    }
}

spec fn offenders_in(plan: Plan) -> [Offender] {
  traced = tracing.trace(plan)
  flaws.find(plan, traced, survey.measure(plan, traced))
}

spec fn may_be_blamed(plan: Plan, warp: Int) -> Bool {
  any offender in offenders_in(plan) { blame.may_blame(plan, warp, offender.measured.shape) }
}

// All that happens in a round is that some warps which may be blamed for a cell get weaker.
spec fn is_fair_round(before: Plan, after: Plan) -> Bool {
  after == Plan { ..before, warps: after.warps }
    and after.warps.size == before.warps.size
    and every index, warp in after.warps {
      was = before.warps[index]
      warp == was
        or (warp == Warp { ..was, strength: warp.strength }
          and warp.strength.abs() < was.strength.abs()
          and may_be_blamed(before, index))
    }
}

// The plans that easing went through, in order.
spec data Drafts { plans: List<Plan> }

spec fn Drafts.lead(self, from: Plan, to: Plan) -> Bool {
  @plans.first() == from
    and @plans.last() == to
    and every at in 1..@plans.size { is_fair_round(@plans[at - 1], @plans[at]) }
}

// Each warp is as it was asked for, or as the draft has it.
spec fn is_mix_of(plan: Plan, asked: Plan, draft: Plan) -> Bool {
  every index, warp in plan.warps {
    warp == asked.warps.get(index) or warp == draft.warps.get(index)
  }
}

// A warp goes through this strength, if it starts at `from` and is weakened for long enough.
spec fn is_step(strength: Int, from: Int) -> Bool {
  claim if result { strength.abs() <= from.abs() }
  decreases from.abs()

  strength == from or (from != 0 and is_step(strength, from * 15 / 16))
}

spec fn with_strength(plan: Plan, index: Int, strength: Strength) -> Plan {
  warp = plan.warps.get(index) else return plan
  Plan { ..plan, warps: plan.warps.with_item_at(index, Warp { ..warp, strength }) }
}

// Some cell would offend at any stronger one of this warp's steps, with the others as they are.
spec fn has_no_room(plan: Plan, index: Int, eased: Eased) -> Bool {
  every step: Strength {
    if is_step(step, eased.asked.strength) and step.abs() > eased.strength.abs() {
      not offenders_in(with_strength(plan, index, step)).is_empty()
    }
  }
}

// This ends because every round weakens some warp, and the plain board has no flaws.
pub fn ease(asked: Plan) -> Outcome {
  claim result.offenders.is_empty()
  claim result.follows(asked)

  // A plan with no offending cell is left alone.
  claim if offenders_in(asked).is_empty() { result.plan == asked }

  // Whatever strength a warp has lost, it lost in rounds in which it touched an offending cell.
  // If it's kept, no ordinary warp touched that cell.
  claim any drafts: Drafts {
    drafts.plans.last() is some(last)
      and drafts.lead(asked, last)
      and is_mix_of(result.plan, asked, last)
  }

  claim every index, eased in result.warps { has_no_room(result.plan, index, eased) }

  var outcome = inspect(asked, asked.warps.map(warp => Eased.new(warp)))
  prove outcome.plan == asked
  spec var drafts = Drafts { plans: [asked] }
  while not outcome.offenders.is_empty() {
    invariant outcome.follows(asked)
    invariant drafts.lead(asked, outcome.plan)
    invariant if offenders_in(asked).is_empty() { outcome.plan == asked }

    outcome = after_a_round(asked, outcome)
    spec drafts = Drafts { plans: drafts.plans + [outcome.plan] }
  }

  spec weakest = outcome.plan
  while with_one_restored(asked, outcome) is some(stronger) {
    invariant outcome.follows(asked) and outcome.offenders.is_empty()
    invariant is_mix_of(outcome.plan, asked, weakest)

    outcome = stronger
  }

  prove drafts.lead(asked, weakest)
  outcome
}

fn after_a_round(asked: Plan, outcome: Outcome) -> Outcome {
  proved require outcome.follows(asked)

  claim result.follows(asked)
  claim is_fair_round(outcome.plan, result.plan)

  complaints = parallel.map(outcome.offenders, each => complain(outcome.plan, each))
  prove every complaint in complaints { may_be_blamed(outcome.plan, complaint.warp) }
  var eased = copy outcome.warps
  weaken_blamed(edit eased, complaints)
  inspect(asked, eased)
}

spec fn are_from(warps: [Eased], asked: Plan) -> Bool {
  warps.size == asked.warps.size
    and every index, eased in warps { eased.asked == asked.warps[index] }
}

fn inspect(asked: Plan, warps: [Eased]) -> Outcome {
  proved require are_from(warps, asked)

  claim result.follows(asked)
  claim identical(result.warps, warps)

  plan = Plan { ..asked, warps: warps.map(each => each.warp()) }
  traced = tracing.trace(plan)
  cells = survey.measure(plan, traced)
  offenders = flaws.find(plan, traced, cells)
  Outcome { plan, warps, traced, cells, offenders }
}

// A warp may have been blamed only while another was still too strong. This finds one that can have
// all its strength back.
fn with_one_restored(asked: Plan, outcome: Outcome) -> Outcome? {
  proved require outcome.follows(asked)

  claim if result is some(stronger) { stronger.follows(asked) and stronger.offenders.is_empty() }
  claim if result is some(stronger) { is_mix_of(stronger.plan, asked, outcome.plan) }

  for index, eased in outcome.warps {
    if eased.reason is none { continue }
    var restored = copy outcome.warps
    restored[index] = Eased.new(eased.asked)
    stronger = inspect(asked, restored)
    prove stronger.plan
      == Plan { ..outcome.plan, warps: outcome.plan.warps.with_item_at(index, asked.warps[index]) }
    if stronger.offenders.is_empty() { return stronger }
  }

  none
}

fn complain(plan: Plan, offender: Offender) -> Complaint {
  claim blame.may_blame(plan, result.warp, offender.measured.shape)

  Complaint {
    warp: blame.culprit(plan, offender),
    flaw: offender.flaw,
    place: offender.measured.place(plan),
  }
}

// A warp takes one step in a round, however many cells it's blamed for.
fn weaken_blamed(edit warps: [Eased], complaints: [Complaint]) {
  claim every index, eased in warps {
    eased.asked == (old warps)[index].asked
      and eased.strength.abs() <= (old warps)[index].strength.abs()
      and (eased.strength != (old warps)[index].strength)
        == complaints.any(complaint => complaint.warp == index)
  }

  for index in 0..warps.size {
    if complaints.first_where(each => each.warp == index) is some(complaint) {
      warps[index].weaken(complaint)
    }
  }
}
