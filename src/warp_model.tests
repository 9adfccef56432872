// A plain model of the warps, with formulas of its own. It works in a distance and an angle from
// each warp's center, and finds folds and squeezes from how nearby points move.
import ./board { Point }
import ./warps { Warp }

// What one warp does on a point's way back. `warp` is its index in the plan.
pub data Step { warp: Int, is_folded: Bool, squeeze: F64 }

// `is_close_call` is true if rounding may have decided whether a warp reaches the point or folds
// it.
pub data Origin { point: Point, steps: List<Step> = [], is_close_call: Bool = false }

// Two ways to work out the same length, or the same slope, differ by less than this.
pub const rounding = 1e-6

pub fn origin_of(warp_list: [Warp], point: Point) -> Origin {
  var origin = Origin { point }
  for index in reverse 0..warp_list.size {
    warp = warp_list[index]
    if warp.strength == 0 { continue }
    across = origin.point.x - F64(warp.x)
    up = origin.point.y - F64(warp.y)
    distance = (across * across + up * up).sqrt()
    (inner, outer) = rims_of(warp)

    // A pixel's center is exact until some warp moves it.
    is_on_rim =
      (distance - outer).abs() < rounding or (inner > 0.0 and (distance - inner).abs() < rounding)
    if is_on_rim and not origin.steps.is_empty() { origin.is_close_call = true }
    if distance < inner or distance >= outer { continue }

    was_at = earlier_distance(warp, distance)
    angle = up.atan2(across) - turn(warp, distance)
    origin.point = Point {
      x: F64(warp.x) + was_at * angle.cos(),
      y: F64(warp.y) + was_at * angle.sin(),
    }

    nudge = (outer - inner) * 1e-6
    outward = slope(at => earlier_distance(warp, at), distance, nudge)
    around = if distance > nudge { was_at / distance } else { outward }
    shear = was_at * slope(at => turn(warp, at), distance, nudge)
    flattest = min(outward, around)
    if flattest.abs() <= rounding and warp.strength > 100 { origin.is_close_call = true }
    origin.steps.push(Step {
      warp: index,
      is_folded: flattest < -rounding,
      squeeze: ((outward + around).hypot(shear) + (outward - around).hypot(shear)) / 2.0,
    })
  }

  origin
}

fn slope(curve: fn(F64) -> F64, at: F64, nudge: F64) -> F64 {
  (curve(at + nudge) - curve(at - nudge)) / (2.0 * nudge)
}

fn rims_of(warp: Warp) -> (F64, F64) {
  :ring(width) = warp.kind else return (0.0, F64(warp.radius))
  (F64(2 * warp.radius - width) / 2.0, F64(2 * warp.radius + width) / 2.0)
}

// How far from the center a point was before the warp. It's negative on the opposite side.
fn earlier_distance(warp: Warp, distance: F64) -> F64 {
  radius = F64(warp.radius)
  pushed_out = match warp.kind {
    :swell => push_of_ball(distance, radius)
    :ring(width) => push_of_ball(distance - radius, F64(width) / 2.0)
    :pinch => -3.0 * distance * ((radius - distance) / radius).powi(2)
    :twist => 0.0
  }

  distance - pushed_out * F64(warp.strength) / 100.0
}

// The wall cuts a ball of radius 41 at 9 from its center, which leaves a cap that's 40 to its rim
// and 32 high. A point is pushed in proportion to the cap's height there.
fn push_of_ball(from_middle: F64, to_rim: F64) -> F64 {
  out = 40.0 * from_middle / to_rim
  from_middle * ((41.0 * 41.0 - out * out).sqrt() - 9.0) / 32.0
}

// The radians that the warp turns a point counterclockwise.
fn turn(warp: Warp, distance: F64) -> F64 {
  if warp.kind != :twist { return 0.0 }
  (F64(warp.strength) * (1.0 - (distance / F64(warp.radius)).powi(2)).powi(2)).to_radians()
}

// The program's answer, in the model's terms.
pub fn traced_by_program(warp_list: [Warp], point: Point) -> Origin {
  var steps = List<Step>()
  source = warps.trace_back(warp_list, point, (warp, effect) => {
    steps.push(Step { warp, is_folded: effect.is_folded, squeeze: effect.squeeze })
  })

  Origin { point: source, steps }
}
