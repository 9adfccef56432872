// Remembers the plans that were found to offend. Inspecting one takes most of the time, so it's
// only done once, and a lone warp's earlier steps cost nothing to try again.
import ./board { Point }
import ./flaws { Flaw }
import ./inspection { Inspection, inspect, offenders_in }
import ./plan { Plan }
import ./warps { Strength, Warp }

// What's wrong with a plan's first offending cell, and where that is.
pub data Fault { flaw: Flaw, place: Point }

pub spec fn Fault.is_first_in(self, plan: Plan) -> Bool {
  offenders_in(plan).first() is some(first)
    and @flaw == first.flaw
    and identical(@place, first.measured.place(plan))
}

pub spec fn with_strength(plan: Plan, index: Int, strength: Strength) -> Plan {
  warp = plan.warps.get(index) else return plan
  Plan { ..plan, warps: plan.warps.with_item_at(index, Warp { ..warp, strength }) }
}

pub type Verdict = sound(Inspection) | spoiled(Fault)

pub type Trials { faults: Map<Plan, Fault> }
  claim every plan, fault in @faults { fault.is_first_in(plan) }

pub fn Trials.new() -> Trials { Trials { faults: Map() } }

// Returns none if no cell offends.
pub fn Trials.record(edit self, draft: Inspection) -> Fault? {
  proved require draft.is_true()

  claim (result is none) == draft.offenders.is_empty()
  claim if result is some(fault) { fault.is_first_in(draft.plan) }

  first = try draft.offenders.first()
  fault = Fault { flaw: first.flaw, place: first.measured.place(draft.plan) }
  @faults[draft.plan] = fault
  fault
}

// Tries the plan with one warp at another strength.
pub fn Trials.attempt(edit self, plan: Plan, index: Size, strength: Strength) -> Verdict {
  proved require index < plan.warps.size

  spec tried = with_strength(plan, index, strength)
  claim match result {
    :sound(draft) => draft.is_true() and draft.offenders.is_empty() and draft.plan == tried
    :spoiled(fault) => fault.is_first_in(tried)
  }

  var changed = copy plan
  changed.warps[index].strength = strength
  if @faults.get(changed) is some(fault) { return :spoiled(fault) }
  draft = inspect(changed)
  if @record(draft) is some(fault) { :spoiled(fault) } else { :sound(draft) }
}
