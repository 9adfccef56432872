// Gives weakened warps back as much strength as fits, once no cell offends.
part of easing

spec fn is_as_strong_as(plan: Plan, draft: Plan) -> Bool {
  plan.warps.size == draft.warps.size
    and every index, warp in plan.warps { warp.strength.abs() >= draft.warps[index].strength.abs() }
}

// Some cell would offend at any stronger one of this warp's steps, with the others as they are.
spec fn has_no_room(asked: Plan, plan: Plan, index: Int) -> Bool {
  asked.warps.get(index) is some(full)
    and plan.warps.get(index) is some(now)
    and every step: Strength {
      if is_step(step, full.strength) and step.abs() > now.strength.abs() {
        not offenders_in(with_strength(plan, index, step)).is_empty()
      }
    }
}

fn give_back(asked: Plan, edit best: Inspection, edit trials: Trials) {
  proved require is_sound_easing(best, asked)

  claim is_sound_easing(best, asked) and is_as_strong_as(best.plan, old best.plan)
  claim every index, _ in asked.warps { has_no_room(asked, best.plan, index) }

  while with_one_restored(asked, best.plan, edit trials) is some(stronger) { best = stronger }

  // One warp's gain may make room for another, so this goes on until none gains.
  turns = kept_first(asked.warps)
  loop {
    var has_gained = false
    for turn, index in turns {
      invariant has_gained or every done in turns[..turn] { has_no_room(asked, best.plan, done) }

      best = with_stronger_step(asked, best.plan, index, edit trials) else continue
      has_gained = true
    }

    if not has_gained { return }
  }
}

// Returns the indexes of the kept warps, and then those of the ordinary ones.
fn kept_first(warps: [Warp]) -> List<Size> {
  claim every index in result { index < warps.size }
  claim every index, _ in warps { result.has(index) }

  var kept = List<Size>(), ordinary = List<Size>()
  for index, warp in warps {
    if warp.is_kept { kept.push(index) } else { ordinary.push(index) }
  }

  kept + ordinary
}

// A warp may have been blamed only while another was still too strong. This finds one that can have
// all its strength back.
fn with_one_restored(asked: Plan, plan: Plan, edit trials: Trials) -> Inspection? {
  proved require is_eased_from(plan, asked)

  claim if result is some(stronger) {
    is_sound_easing(stronger, asked) and is_as_strong_as(stronger.plan, plan)
  }

  for index, full in asked.warps {
    if plan.warps[index].strength == full.strength { continue }
    if take trials.attempt(plan, index, full.strength) is :sound(stronger) { return stronger }
  }

  none
}

// Weakens one warp again from its full strength, with the others as they stand, and stops at the
// first step that fits. Returns none if that's no stronger than it is.
fn with_stronger_step(asked: Plan, plan: Plan, index: Size, edit trials: Trials) -> Inspection? {
  proved require is_eased_from(plan, asked) and index < asked.warps.size

  claim match result {
    some(stronger) => is_sound_easing(stronger, asked) and is_as_strong_as(stronger.plan, plan)
    none => has_no_room(asked, plan, index)
  }

  (full, now) = (asked.warps[index].strength, plan.warps[index].strength)
  var step = full
  while step != now {
    invariant is_step(step, full) and is_step(now, step)
    invariant every tried: Strength {
      if is_step(tried, full) and not is_step(tried, step) {
        not offenders_in(with_strength(plan, index, tried)).is_empty()
      }
    }

    if take trials.attempt(plan, index, step) is :sound(stronger) { return stronger }
    proof steps.next_is_step(step, full)
    step = steps.weakened(step)
  }

  none
}
