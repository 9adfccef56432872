// The distortions. Each is defined backward: given a point of the result, it says where that point
// was before. Each fades to nothing at its rim, so it never tears the board.
import ./board { Point }

// A ring is a band of this width, whose middle is a circle of the warp's radius.
pub type Kind = swell | pinch | twist | ring(width: Int)

// For a twist, this is the degrees that its center turns counterclockwise. For the others it's a
// percentage, and they fold over above 100.
pub type Strength = Int where -max_strength <= it <= max_strength

pub const max_strength = 10_000

// `line` is where the plan has it.
pub data Warp { line: Int, kind: Kind, x: Int, y: Int, radius: Int, strength: Strength }

// Returns where on the plain board this point of the wall came from. The warps are applied in
// order, so they're undone in reverse.
pub fn trace_back(warps: [Warp], point: Point) -> Point {
  var at = point
  for _, warp in reverse warps {
    if warp.reaches(at) { at = warp.source_of(at) }
  }

  at
}

fn Warp.center(self) -> Point { Point { x: F64(@x), y: F64(@y) } }

// Returns false if the warp leaves this point alone.
pub fn Warp.reaches(self, point: Point) -> Bool {
  radius = F64(@radius)
  (inner, outer) = match @kind {
    :ring(width) => (radius - F64(width) / 2.0, radius + F64(width) / 2.0)
    :swell | :pinch | :twist => (0.0, radius)
  }

  @strength != 0 and inner * inner <= (point - @center()).length_squared() < outer * outer
}

// The warp has to reach the point.
fn Warp.source_of(self, point: Point) -> Point {
  offset = point - @center()
  distance = offset.length()
  radius = F64(@radius)
  amount = F64(@strength) / 100.0
  @center() + match @kind {
    :swell => offset.scale(dome(distance / radius, amount))
    :pinch => offset.scale(funnel(distance / radius, amount))
    :twist => {
      angle = -F64(@strength).to_radians() * swirl(distance / radius)
      offset.rotate(Point { x: angle.cos(), y: angle.sin() })
    }
    :ring(width) => {
      across = distance - radius
      source = radius + across * dome(across / (F64(width) / 2.0), amount)
      offset.normalize_or_zero().scale(source)
    }
  }
}

// In these profiles, t is 0 in the middle of the warp and 1 at its rim. `dome` and `funnel` return
// what a point's distance from the middle is multiplied by.

// It's steep at the rim, which gives a swell the outline of a ball, and a ring that of a tube.
fn dome(t: F64, amount: F64) -> F64 { 1.0 - amount * (sphere_height(t) - cap_base) / cap_height }

// A dome is a cap that's cut from a sphere. A whole hemisphere would be vertical at its rim, and
// would smear a corner that lay there however weak the warp was.
const cap_base = 0.225
const cap_height = 0.8

fn sphere_height(t: F64) -> F64 { (1.0 + cap_base * cap_base - t * t).sqrt() }

// The 3 makes it start to fold at an amount of 1, as a dome does.
fn funnel(t: F64, amount: F64) -> F64 { 1.0 + 3.0 * amount * (1.0 - t) * (1.0 - t) }

// Returns the share of a twist's full angle.
fn swirl(t: F64) -> F64 { (1.0 - t * t) * (1.0 - t * t) }
