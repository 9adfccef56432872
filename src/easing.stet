// Weakens warps in rounds until no cell offends, gives back the strength that fits, and then finds
// the reason why each warp can have no more.
part rounds, regaining

import parallel
import ./blame
import ./inspection { Inspection, inspect, offenders_in }
import ./plan { Plan }
import ./steps { is_step, step_below }
import ./survey { Measured }
import ./tracing { Tracing }
import ./trials { Fault, Trials, with_strength }
import ./warps { Strength, Warp }

// The final design would have this fault if one warp alone had this strength, which is its next
// step up. The faulty cell needn't be one that the warp touches.
pub data Reason { strength: Strength, fault: Fault }

// A warp as it was asked for, and as it ends.
pub type Eased {
  pub readonly asked: Warp,
  pub readonly strength: Strength,
  pub readonly reason: Reason?,
}
  // It's at one of its steps, and is never strengthened or reversed.
  claim is_step(@strength, @asked.strength)
  claim 0 <= @strength <= @asked.strength or @asked.strength <= @strength <= 0
  // It has a reason on record exactly if it was changed.
  claim (@reason is not none) == (@strength != @asked.strength)

// `plan` has the warps at their eased strengths, and the rest is what comes of those.
pub data Outcome { plan: Plan, warps: List<Eased>, traced: Tracing, cells: List<Measured> }

// Only strengths differ from what was asked, and `warps` has each of them on record. The cells are
// those of this very plan.
spec fn Outcome.follows(self, asked: Plan) -> Bool {
  @plan == Plan { ..asked, warps: @plan.warps }
    and @traced == tracing.trace(@plan)
    and @traced.is_of(@plan)
    and @cells == survey.measure(@plan, @traced)
    and @plan.warps.size == asked.warps.size
    and @warps.size == asked.warps.size
    and every index, eased in @warps {
      eased.asked == asked.warps[index]
        and @plan.warps[index] == Warp { ..asked.warps[index], strength: eased.strength }
    }
}

// It's the plan that was asked for, with each warp at one of its steps.
spec fn is_eased_from(plan: Plan, asked: Plan) -> Bool {
  plan == Plan { ..asked, warps: plan.warps }
    and plan.warps.size == asked.warps.size
    and every index, warp in plan.warps {
      warp == Warp { ..asked.warps[index], strength: warp.strength }
        and is_step(warp.strength, asked.warps[index].strength)
    }
}

spec fn is_sound_easing(draft: Inspection, asked: Plan) -> Bool {
  draft.is_true() and draft.offenders.is_empty() and is_eased_from(draft.plan, asked)
}

// Its reason is the first cell that offends when it alone is one step stronger.
spec fn is_explained(plan: Plan, index: Int, eased: Eased) -> Bool {
  if eased.reason is some(reason) {
    is_step(reason.strength, eased.asked.strength)
      and step_below(reason.strength) == eased.strength
      and reason.fault.is_first_in(with_strength(plan, index, reason.strength))
  }
}

pub fn ease(asked: Plan) -> Outcome {
  claim offenders_in(result.plan).is_empty()
  claim result.follows(asked)

  // A plan with no offending cell is left alone.
  claim if offenders_in(asked).is_empty() { result.plan == asked }

  // Whatever strength a warp has lost, it lost in rounds in which it touched an offending cell.
  // If it's kept, no ordinary warp touched that cell.
  claim any drafts: Drafts {
    drafts.plans.last() is some(last)
      and drafts.lead(asked, last)
      and is_as_strong_as(result.plan, last)
  }

  // No warp could be any number of steps stronger, and each reason is about the final design.
  claim every index, _ in result.warps { has_no_room(asked, result.plan, index) }
  claim every index, eased in result.warps { is_explained(result.plan, index, eased) }

  var trials = Trials()
  var best = weaken_until_sound(asked, edit trials)
  give_back(asked, edit best, edit trials)

  Inspection { plan, traced, cells, .. } = take best
  var warps = List<Eased>()
  for index, warp in asked.warps { warps.push(explained(warp, plan, index, edit trials)) }

  Outcome { plan, warps, traced, cells }
}

// Giving back has just tried each warp's next step up in the final plan, so this inspects nothing.
fn explained(asked: Warp, plan: Plan, index: Size, edit trials: Trials) -> Eased {
  proved require plan.warps.get(index) is some(warp) and is_step(warp.strength, asked.strength)

  claim result.asked == asked and result.strength == plan.warps[index].strength
  claim is_explained(plan, index, result)

  strength = plan.warps[index].strength
  above = steps.above(strength, asked.strength) else return Eased { asked, strength, reason: none }
  :spoiled(fault) = trials.attempt(plan, index, above) else panic("the warp had no room")
  Eased { asked, strength, reason: Reason { strength: above, fault } }
}
