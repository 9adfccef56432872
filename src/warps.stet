// The distortions. Each is defined backward: given a point of the result, it says where that point
// was before. Each fades to nothing at its rim, so it never tears the board.
import ./board { Point }

// A ring is a band of this width, whose middle is a circle of the warp's radius.
pub type Kind = swell | pinch | twist | ring(width: Int)

// For a twist, this is the degrees that its center turns counterclockwise. For the others it's a
// percentage, and they fold over above 100.
pub type Strength = Int where -max_strength <= it <= max_strength

pub const max_strength = 10_000

// `line` is where the plan has it. If it's kept, the ordinary warps give way to it.
pub data Warp {
  line: Int,
  kind: Kind,
  x: Int,
  y: Int,
  radius: Int,
  strength: Strength,
  is_kept: Bool = false,
}

// What a warp does around one point. `squeeze` is how many times shorter it makes things there, in
// the direction that suffers most.
pub data Effect { source: Point, squeeze: F64, is_folded: Bool }

// Where a point of the wall was before the warps from `first` on were applied.
pub spec fn undone(warps: [Warp], first: Int, point: Point) -> Point {
  decreases warps.size - first

  warp = warps.get(first) else return point
  at = undone(warps, first + 1, point)
  if warp.reaches(at) { warp.effect_at(at).source } else { at }
}

// The warp at `index` reaches this point of the wall, once the later ones are undone.
pub spec fn acts_on(warps: [Warp], index: Int, point: Point) -> Bool {
  warps.get(index) is some(warp) and warp.reaches(undone(warps, index + 1, point))
}

// Returns where on the plain board this point of the wall came from.
pub fn source_of(warps: [Warp], point: Point) -> Point {
  trace_back(warps, point, (_, _) => {})
}

// Returns the point's source, and passes `visit` the index and effect of each warp on the way. The
// warps are applied in order, so they're undone in reverse.
pub fn trace_back(warps: [Warp], point: Point, visit: fn(Size, Effect)) -> Point {
  claim identical(result, undone(warps, 0, point))

  var at = point
  for index, warp in reverse warps {
    invariant identical(at, undone(warps, index, point))

    if not warp.reaches(at) { continue }
    effect = warp.effect_at(at)
    visit(index, effect)
    at = effect.source
  }

  at
}

fn Warp.center(self) -> Point { Point { x: F64(@x), y: F64(@y) } }

// Returns false if the warp leaves this point alone.
pub fn Warp.reaches(self, point: Point) -> Bool {
  radius = F64(@radius)
  (inner, outer) = match @kind {
    :ring(width) => (radius - F64(width) / 2.0, radius + F64(width) / 2.0)
    :swell | :pinch | :twist => (0.0, radius)
  }

  @strength != 0 and inner * inner <= (point - @center()).length_squared() < outer * outer
}

// The warp has to reach the point.
fn Warp.effect_at(self, point: Point) -> Effect {
  offset = point - @center()
  distance = offset.length()
  radius = F64(@radius)
  amount = F64(@strength) / 100.0
  match @kind {
    :swell => @scaled(offset, dome(distance / radius, amount))
    :pinch => @scaled(offset, funnel(distance / radius, amount))
    :twist => @turned(offset, distance / radius)
    :ring(width) => {
      across = distance - radius
      tube = dome(across / (F64(width) / 2.0), amount)

      // At the center of a ring with no hole, this would divide one rounding error by another.
      is_at_center = distance < radius * 1e-9
      scale = if is_at_center { tube.slope } else { (radius + across * tube.scale) / distance }
      @scaled(offset, Profile { scale, slope: tube.slope })
    }
  }
}

// A point's source is `scale` times as far from the warp's middle, and moves outward `slope` times
// as fast as the point does. In the profiles below, t is 0 in the middle and 1 at the rim.
data Profile { scale: F64, slope: F64 }

fn Warp.scaled(self, offset: Point, profile: Profile) -> Effect {
  Effect {
    source: @center() + offset.scale(profile.scale),
    squeeze: max(profile.scale.abs(), profile.slope.abs()),
    is_folded: profile.scale < 0.0 or profile.slope < 0.0,
  }
}

// A twist turns each circle as a whole, so it shears the board but never folds it.
fn Warp.turned(self, offset: Point, t: F64) -> Effect {
  full_angle = F64(@strength).to_radians()
  fade = 1.0 - t * t
  angle = -full_angle * fade * fade
  shear = (4.0 * full_angle * t * t * fade).abs()
  Effect {
    source: @center() + offset.rotate(Point { x: angle.cos(), y: angle.sin() }),
    squeeze: (shear + (shear * shear + 4.0).sqrt()) / 2.0,
    is_folded: false,
  }
}

// A dome is a cap that's cut from a sphere. A whole hemisphere would be vertical at its rim, and
// would smear a corner that lay there however weak the warp was.
const cap_base = 0.225
const cap_height = 0.8

// It's steep at the rim, which gives a swell the outline of a ball, and a ring that of a tube.
fn dome(t: F64, amount: F64) -> Profile {
  sphere_height = (1.0 + cap_base * cap_base - t * t).sqrt()
  scale = 1.0 - amount * (sphere_height - cap_base) / cap_height
  Profile { scale, slope: scale + amount * t * t / (sphere_height * cap_height) }
}

// The 3 makes it start to fold at an amount of 1, as a dome does. The slope is written around a
// square, so that rounding can't take it below 0 any sooner.
fn funnel(t: F64, amount: F64) -> Profile {
  pull = 3.0 * amount * (1.0 - t)
  past_flattest = 3.0 * t - 2.0
  slope = 1.0 - amount + amount * past_flattest * past_flattest
  Profile { scale: 1.0 + pull * (1.0 - t), slope }
}
