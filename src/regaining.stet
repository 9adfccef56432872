// Gives weakened warps back as much strength as fits, once no cell offends.
part of easing

spec fn with_strength(plan: Plan, index: Int, strength: Strength) -> Plan {
  warp = plan.warps.get(index) else return plan
  Plan { ..plan, warps: plan.warps.with_item_at(index, Warp { ..warp, strength }) }
}

// Some cell would offend at any stronger one of this warp's steps, with the others as they are.
spec fn has_no_room(plan: Plan, index: Int, eased: Eased) -> Bool {
  every step: Strength {
    if is_step(step, eased.asked.strength) and step.abs() > eased.strength.abs() {
      not offenders_in(with_strength(plan, index, step)).is_empty()
    }
  }
}

// Its reason is the first cell that offends when it alone is one step stronger.
spec fn is_explained(plan: Plan, index: Int, eased: Eased) -> Bool {
  if eased.reason is some(reason) {
    is_step(reason.strength, eased.asked.strength)
      and step_below(reason.strength) == eased.strength
      and is_first_fault(with_strength(plan, index, reason.strength), reason.flaw, reason.place)
  }
}

spec fn Outcome.is_settled(self, index: Int) -> Bool {
  if @warps.get(index) is some(eased) {
    has_no_room(@plan, index, eased) and is_explained(@plan, index, eased)
  }
}

// The plans that were found to offend. Inspecting one takes most of the time, so it's only done
// once, and a lone warp's earlier steps cost nothing to try again.
type Trials { faults: Map<Plan, Fault> = Map() }
  claim every plan, fault in @faults { is_first_fault(plan, fault.flaw, fault.place) }

spec fn is_first_fault(plan: Plan, flaw: Flaw, place: Point) -> Bool {
  offenders_in(plan).first() is some(first)
    and flaw == first.flaw
    and identical(place, first.measured.place(plan))
}

// Returns none if no cell offends.
fn Trials.record(edit self, outcome: Outcome) -> Fault? {
  proved require identical(outcome.offenders, offenders_in(outcome.plan))

  claim (result is none) == outcome.offenders.is_empty()
  claim if result is some(fault) { is_first_fault(outcome.plan, fault.flaw, fault.place) }

  first = try outcome.offenders.first()
  fault = Fault { flaw: first.flaw, place: first.measured.place(outcome.plan) }
  @faults[outcome.plan] = fault
  fault
}

type Verdict = sound(Outcome) | spoiled(Fault)

// Tries the design with one warp changed.
fn Trials.attempt(edit self, asked: Plan, outcome: Outcome, index: Size, eased: Eased) -> Verdict {
  proved require outcome.follows(asked) and asked.warps.get(index) == eased.asked

  spec tried = with_strength(outcome.plan, index, eased.strength)
  claim match result {
    :sound(next) => next.follows(asked) and next.offenders.is_empty() and next.plan == tried
    :spoiled(fault) => is_first_fault(tried, fault.flaw, fault.place)
  }

  var warps = copy outcome.warps
  warps[index] = eased
  prove plan_with(asked, warps) == tried
  if @faults.get(plan_with(asked, warps)) is some(fault) { return :spoiled(fault) }
  next = inspect(asked, warps)
  if @record(next) is some(fault) { :spoiled(fault) } else { :sound(next) }
}

// A warp may have been blamed only while another was still too strong. This finds one that can have
// all its strength back.
fn with_one_restored(asked: Plan, outcome: Outcome, edit trials: Trials) -> Outcome? {
  proved require outcome.follows(asked)

  claim if result is some(stronger) { stronger.follows(asked) and stronger.offenders.is_empty() }
  claim if result is some(stronger) { is_as_strong_as(stronger.plan, outcome.plan) }

  for index, eased in outcome.warps {
    if eased.reason is none { continue }
    if trials.attempt(asked, outcome, index, Eased.new(eased.asked)) is :sound(stronger) {
      return stronger
    }
  }

  none
}

// In the last pass no strength changes, so each reason that it leaves is about the final design.
fn regain_all(asked: Plan, edit outcome: Outcome, edit trials: Trials) {
  proved require outcome.follows(asked) and outcome.offenders.is_empty()

  claim outcome.follows(asked) and outcome.offenders.is_empty()
  claim is_as_strong_as(outcome.plan, old outcome.plan)
  claim every index, _ in asked.warps { outcome.is_settled(index) }

  loop {
    kept_gained = regain_each(asked, edit outcome, edit trials, is_kept: true)
    ordinary_gained = regain_each(asked, edit outcome, edit trials, is_kept: false)
    if not kept_gained and not ordinary_gained { return }
  }
}

// Goes through the kept warps or the ordinary ones, and returns true if any gained strength.
fn regain_each(asked: Plan, edit outcome: Outcome, edit trials: Trials, is_kept: Bool) -> Bool {
  proved require outcome.follows(asked) and outcome.offenders.is_empty()

  claim outcome.follows(asked) and outcome.offenders.is_empty()
  claim is_as_strong_as(outcome.plan, old outcome.plan)
  claim if not result {
    outcome.plan == old outcome.plan and every index, warp in asked.warps {
      if warp.is_kept == is_kept {
        outcome.is_settled(index)
      } else {
        identical(outcome.warps[index], (old outcome.warps)[index])
      }
    }
  }

  var has_gained = false
  for index, warp in asked.warps {
    invariant outcome.follows(asked) and outcome.offenders.is_empty()
    invariant is_as_strong_as(outcome.plan, old outcome.plan)
    invariant if not has_gained {
      outcome.plan == old outcome.plan and every at, each in asked.warps {
        if at < index and each.is_kept == is_kept {
          outcome.is_settled(at)
        } else {
          identical(outcome.warps[at], (old outcome.warps)[at])
        }
      }
    }

    if warp.is_kept == is_kept and regain(asked, edit outcome, edit trials, index) {
      has_gained = true
    }
  }

  has_gained
}

// Weakens one warp again from its full strength, with the others as they stand, and stops at the
// first step that fits. Returns true if that's stronger than it was.
fn regain(asked: Plan, edit outcome: Outcome, edit trials: Trials, index: Size) -> Bool {
  proved require outcome.follows(asked) and outcome.offenders.is_empty()
  proved require index < asked.warps.size

  claim outcome.follows(asked) and outcome.offenders.is_empty()
  claim is_as_strong_as(outcome.plan, old outcome.plan)
  claim if not result {
    outcome.plan == old outcome.plan
      and outcome.is_settled(index)
      and every at, each in outcome.warps {
        at == index or identical(each, (old outcome.warps)[at])
      }
  }

  var eased = Eased.new(asked.warps[index])
  while eased.strength != outcome.warps[index].strength {
    invariant identical(outcome, old outcome) and eased.asked == asked.warps[index]
    invariant is_step(outcome.warps[index].strength, eased.strength)
    invariant is_explained(outcome.plan, index, eased)
    invariant every step: Strength {
      if is_step(step, eased.asked.strength) and not is_step(step, eased.strength) {
        not offenders_in(with_strength(outcome.plan, index, step)).is_empty()
      }
    }

    match take trials.attempt(asked, outcome, index, eased) {
      :sound(stronger) => {
        outcome = stronger
        return true
      }
      :spoiled(fault) => eased.weaken(fault)
    }
  }

  outcome.warps[index] = eased
  false
}
