// The strengths that a warp goes through as it's weakened. A bisection would be quicker, but flaws
// come and go as a warp weakens, so it could pass over the strong end of what can be painted.
import ./warps { Strength }

// A step takes off a sixteenth, and rounds toward 0.
pub spec fn step_below(strength: Int) -> Int { strength * 15 / 16 }

// A warp goes through this strength, if it starts at `from` and is weakened for long enough.
pub spec fn is_step(strength: Int, from: Int) -> Bool {
  claim if result { 0 <= strength <= from or from <= strength <= 0 }
  decreases from.abs()

  strength == from or (from != 0 and is_step(strength, step_below(from)))
}

pub proof fn next_is_step(strength: Int, from: Int) {
  require is_step(strength, from)

  claim is_step(step_below(strength), from)
  decreases from.abs()

  if strength != from { next_is_step(strength, step_below(from)) }
}

pub fn weakened(strength: Strength) -> Strength {
  require strength != 0

  claim result == step_below(strength)
  claim result.abs() < strength.abs()

  loss = strength.abs().ceil_div(16)
  if strength > 0 { strength - loss } else { strength + loss }
}

// Returns the step that comes just before this one, or none if it's the first.
pub fn above(strength: Strength, from: Strength) -> Strength? {
  proved require is_step(strength, from)

  claim (result is none) == (strength == from)
  claim if result is some(step) { is_step(step, from) and step_below(step) == strength }

  if strength == from { return none }
  var step = from
  while weakened(step) != strength {
    proof next_is_step(step, from)
    step = weakened(step)
  }

  step
}

expect [120, 112, 1, -100].map(strength => Int(weakened(strength))) == [112, 105, 0, -93]
expect above(105, 120) == 112 and above(0, -100) == -1 and above(120, 120) is none
