// Weakens warps, a step at a time, until no cell offends, and then gives back what fits.
part regaining

import parallel
import ./blame
import ./board { Point }
import ./flaws { Flaw, Offender }
import ./plan { Plan }
import ./steps { is_step, step_below }
import ./survey { Measured }
import ./tracing { Tracing }
import ./warps { Strength, Warp }

// The first offending cell of a plan.
data Fault { flaw: Flaw, place: Point }

// What went wrong when a warp was last tried one step stronger, at this strength.
pub data Reason { strength: Strength, flaw: Flaw, place: Point }

// A warp as it was asked for, and as it is now.
pub type Eased {
  pub readonly asked: Warp,
  pub readonly strength: Strength,
  pub readonly reason: Reason?,
}
  // It's at one of its steps, and is never strengthened or reversed.
  claim is_step(@strength, @asked.strength)
  claim 0 <= @strength <= @asked.strength or @asked.strength <= @strength <= 0
  // It has a reason on record exactly if it was changed.
  claim (@reason is not none) == (@strength != @asked.strength)

fn Eased.new(asked: Warp) -> Eased { Eased { asked, strength: asked.strength, reason: none } }

pub fn Eased.warp(self) -> Warp { Warp { ..@asked, strength: @strength } }

fn Eased.weaken(edit self, fault: Fault) {
  require @strength != 0

  claim @asked == old @asked
  claim @strength.abs() < (old @strength).abs()
  claim @strength == step_below(old @strength)
  claim identical(@reason, Reason { strength: old @strength, flaw: fault.flaw, place: fault.place })

  proof steps.next_is_step(@strength, @asked.strength)
  @reason = Reason { strength: @strength, flaw: fault.flaw, place: fault.place }
  @strength = steps.weakened(@strength)
}

// `plan` has the warps at their eased strengths, and the rest is what comes of those.
pub data Outcome {
  plan: Plan,
  warps: List<Eased>,
  traced: Tracing,
  cells: List<Measured>,
  offenders: List<Offender>,
}

// Only strengths differ from what was asked, and `warps` has each of them on record. The
// offenders are those of this very plan.
spec fn Outcome.follows(self, asked: Plan) -> Bool {
  @plan == Plan { ..asked, warps: @plan.warps }
    and @traced == tracing.trace(@plan)
    and @traced.is_of(@plan)
    and @cells == survey.measure(@plan, @traced)
    and @offenders == flaws.find(@plan, @traced, @cells)
    and @plan.warps.size == asked.warps.size
    and @warps.size == asked.warps.size
    and every index, eased in @warps {
      eased.asked == asked.warps[index]
        and @plan.warps[index] == Warp { ..asked.warps[index], strength: eased.strength }
    }
}

spec fn offenders_in(plan: Plan) -> [Offender] {
  traced = tracing.trace(plan)
  flaws.find(plan, traced, survey.measure(plan, traced))
}

spec fn may_be_blamed(plan: Plan, warp: Int) -> Bool {
  any offender in offenders_in(plan) { blame.may_blame(plan, warp, offender.measured.shape) }
}

// All that happens in a round is that some warps which may be blamed for a cell get weaker.
spec fn is_fair_round(before: Plan, after: Plan) -> Bool {
  after == Plan { ..before, warps: after.warps }
    and after.warps.size == before.warps.size
    and every index, warp in after.warps {
      was = before.warps[index]
      warp == was
        or (warp == Warp { ..was, strength: warp.strength }
          and warp.strength.abs() < was.strength.abs()
          and may_be_blamed(before, index))
    }
}

// The plans that easing went through, in order.
spec data Drafts { plans: List<Plan> }

spec fn Drafts.lead(self, from: Plan, to: Plan) -> Bool {
  @plans.first() == from
    and @plans.last() == to
    and every at in 1..@plans.size { is_fair_round(@plans[at - 1], @plans[at]) }
}

spec fn is_as_strong_as(plan: Plan, draft: Plan) -> Bool {
  plan.warps.size == draft.warps.size
    and every index, warp in plan.warps { warp.strength.abs() >= draft.warps[index].strength.abs() }
}

// This ends because every round weakens some warp, and the plain board has no flaws.
pub fn ease(asked: Plan) -> Outcome {
  claim result.offenders.is_empty()
  claim result.follows(asked)

  // A plan with no offending cell is left alone.
  claim if offenders_in(asked).is_empty() { result.plan == asked }

  // Whatever strength a warp has lost, it lost in rounds in which it touched an offending cell.
  // If it's kept, no ordinary warp touched that cell.
  claim any drafts: Drafts {
    drafts.plans.last() is some(last)
      and drafts.lead(asked, last)
      and is_as_strong_as(result.plan, last)
  }

  // No warp could be any number of steps stronger, and each reason is about the final design.
  claim every index, eased in result.warps { has_no_room(result.plan, index, eased) }
  claim every index, eased in result.warps { is_explained(result.plan, index, eased) }

  var trials = Trials {}, outcome = inspect(asked, asked.warps.map(warp => Eased.new(warp)))
  prove outcome.plan == asked
  spec var drafts = Drafts { plans: [asked] }
  while trials.record(outcome) is some(fault) {
    invariant outcome.follows(asked)
    invariant drafts.lead(asked, outcome.plan)
    invariant if offenders_in(asked).is_empty() { outcome.plan == asked }

    outcome = after_a_round(asked, outcome, fault)
    spec drafts = Drafts { plans: drafts.plans + [outcome.plan] }
  }

  spec weakest = outcome.plan
  while with_one_restored(asked, outcome, edit trials) is some(stronger) {
    invariant outcome.follows(asked) and outcome.offenders.is_empty()
    invariant is_as_strong_as(outcome.plan, weakest)

    outcome = stronger
  }

  regain_all(asked, edit outcome, edit trials)
  prove if weakest == asked {
    every index, warp in outcome.plan.warps { warp == asked.warps[index] }
  }

  prove drafts.lead(asked, weakest)
  outcome
}

// A warp takes one step in a round, however many cells it's blamed for.
fn after_a_round(asked: Plan, outcome: Outcome, fault: Fault) -> Outcome {
  proved require outcome.follows(asked)

  claim result.follows(asked)
  claim is_fair_round(outcome.plan, result.plan)

  blamed = parallel.map(outcome.offenders, each => blame.culprit(outcome.plan, each))
  prove every warp in blamed { may_be_blamed(outcome.plan, warp) }
  var eased = copy outcome.warps
  weaken_blamed(edit eased, blamed, fault)
  inspect(asked, eased)
}

fn weaken_blamed(edit warps: [Eased], blamed: [Size], fault: Fault) {
  claim every index, eased in warps {
    eased.asked == (old warps)[index].asked
      and eased.strength.abs() <= (old warps)[index].strength.abs()
      and (eased.strength != (old warps)[index].strength) == blamed.any(warp => warp == index)
  }

  for index in 0..warps.size {
    if blamed.has(index) { warps[index].weaken(fault) }
  }
}

spec fn are_from(warps: [Eased], asked: Plan) -> Bool {
  warps.size == asked.warps.size
    and every index, eased in warps { eased.asked == asked.warps[index] }
}

fn plan_with(asked: Plan, warps: [Eased]) -> Plan {
  Plan { ..asked, warps: warps.map(each => each.warp()) }
}

fn inspect(asked: Plan, warps: [Eased]) -> Outcome {
  proved require are_from(warps, asked)

  claim result.follows(asked)
  claim identical(result.warps, warps)

  plan = plan_with(asked, warps)
  traced = tracing.trace(plan)
  cells = survey.measure(plan, traced)
  offenders = flaws.find(plan, traced, cells)
  Outcome { plan, warps, traced, cells, offenders }
}
