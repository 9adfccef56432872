// Weakens the warps that are blamed, a step at a time, until no cell offends.
part of easing

spec fn may_be_blamed(plan: Plan, warp: Int) -> Bool {
  any offender in offenders_in(plan) { blame.may_blame(plan, warp, offender.measured.shape) }
}

// All that happens in a round is that some warps which may be blamed for a cell get weaker.
spec fn is_fair_round(before: Plan, after: Plan) -> Bool {
  after == Plan { ..before, warps: after.warps }
    and after.warps.size == before.warps.size
    and every index, warp in after.warps {
      was = before.warps[index]
      warp == was
        or (warp == Warp { ..was, strength: warp.strength }
          and warp.strength.abs() < was.strength.abs()
          and may_be_blamed(before, index))
    }
}

// The plans that easing went through, in order.
spec data Drafts { plans: List<Plan> }

spec fn Drafts.lead(self, from: Plan, to: Plan) -> Bool {
  @plans.first() == from
    and @plans.last() == to
    and every at in 1..@plans.size { is_fair_round(@plans[at - 1], @plans[at]) }
}

// This ends because every round weakens some warp, and the plain board has no flaws.
fn weaken_until_sound(asked: Plan, edit trials: Trials) -> Inspection {
  claim is_sound_easing(result, asked)
  claim if offenders_in(asked).is_empty() { result.plan == asked }
  claim any drafts: Drafts { drafts.lead(asked, result.plan) }

  var draft = inspect(asked)
  spec var drafts = Drafts { plans: [asked] }
  while trials.record(draft) is not none {
    invariant draft.is_true() and is_eased_from(draft.plan, asked)
    invariant drafts.lead(asked, draft.plan)
    invariant if offenders_in(asked).is_empty() { draft.plan == asked }

    next = after_a_round(draft)
    prove every index, warp in asked.warps {
      is_step(step_below(draft.plan.warps[index].strength), warp.strength)
    } by {
      steps.next_is_step(draft.plan.warps[index].strength, warp.strength)
    }

    draft = inspect(next)
    spec drafts = Drafts { plans: drafts.plans + [draft.plan] }
  }

  prove drafts.lead(asked, draft.plan)
  draft
}

fn after_a_round(draft: Inspection) -> Plan {
  proved require draft.is_true()

  claim is_fair_round(draft.plan, result)
  claim every index, warp in result.warps {
    was = draft.plan.warps[index].strength
    warp.strength == was or warp.strength == step_below(was)
  }

  blamed = parallel.map(draft.offenders, each => blame.culprit(draft.plan, each))
  prove every warp in blamed { may_be_blamed(draft.plan, warp) }
  var next = copy draft.plan
  weaken_blamed(edit next.warps, blamed)
  next
}

// A warp takes one step in a round, however many cells it's blamed for.
fn weaken_blamed(edit warps: [Warp], blamed: [Size]) {
  claim every index, warp in warps {
    was = (old warps)[index]
    if blamed.any(each => each == index) {
      warp == Warp { ..was, strength: warp.strength }
        and warp.strength == step_below(was.strength)
        and warp.strength.abs() < was.strength.abs()
    } else {
      warp == was
    }
  }

  for index in 0..warps.size {
    if blamed.has(index) {
      warps[index].strength = steps.weakened(warps[index].strength)
    }
  }
}
