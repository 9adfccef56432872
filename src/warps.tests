import ./helpers { AnyKind }
import ./warp_model

fn warp(kind: Kind, strength: Strength) -> Warp {
  Warp { line: 1, kind, x: 1000, y: 500, radius: 100, strength }
}

// Returns whether the warps take the first offset from the center back to the second.
fn came_from(warps: [Warp], now: (F64, F64), before: (F64, F64)) -> Bool {
  source = source_of(warps, Point { x: 1000.0 + now.0, y: 500.0 + now.1 })
  (source - Point { x: 1000.0 + before.0, y: 500.0 + before.1 }).length() < 1e-9
}

test "a swell pushes the board out, and a pinch draws it in" {
  expect came_from([warp(:swell, 50)], (61.5, 0.0), (38.6296875, 0.0))
  expect came_from([warp(:pinch, 40)], (0.0, -50.0), (0.0, -65.0))
}

test "a ring spreads the board to both sides of its circle, and leaves its hole alone" {
  ring = [warp(:ring(40), 50)]
  expect came_from(ring, (100.0, 0.0), (100.0, 0.0))
  expect came_from(ring, (112.3, 0.0), (107.7259375, 0.0))
  expect came_from(ring, (87.7, 0.0), (92.2740625, 0.0))
  expect came_from(ring, (79.0, 0.0), (79.0, 0.0))
}

test "a twist turns counterclockwise" {
  expect came_from([warp(:twist, 160)], (0.0, 50.0), (50.0, 0.0))
  expect came_from([warp(:twist, -160)], (0.0, 50.0), (-50.0, 0.0))
}

test "a later warp acts on what the earlier ones made" {
  pinch = warp(:pinch, 40)
  twist = Warp { ..warp(:twist, 160), x: 1050, y: 550 }
  expect came_from([pinch, twist], (50.0, 0.0), (0.0, 65.0))
  expect not came_from([twist, pinch], (50.0, 0.0), (0.0, 65.0))
}

test "no warp tears at its rim, or moves its own center" (kind: AnyKind, strength: u8) {
  warps = [warp(kind.of_width(200), strength)]
  rim = if kind == :ring { 200.0 } else { 100.0 }
  inside = Point { x: 1000.0 + rim - 1e-9, y: 500.0 }
  expect (source_of(warps, inside) - inside).length() < 0.01
  expect came_from(warps, (rim, 0.0), (rim, 0.0))
  expect came_from(warps, (0.0, 0.0), (0.0, 0.0))
}

test "the squeeze and the folds agree with how nearby points move" (kind: AnyKind, strength: u8) {
  bent = warp(kind.of_width(200), Int(strength) + 1)
  step = 1e-5
  for distance in 1..100 {
    point = Point { x: 999.7 + F64(distance), y: 500.0 }
    effect = bent.effect_at(point)
    outward =
      (source_of([bent], point + Point { x: step, y: 0.0 }) - effect.source).scale(1.0 / step)
    around =
      (source_of([bent], point + Point { x: 0.0, y: step }) - effect.source).scale(1.0 / step)

    // This is the larger singular value of the matrix with those two columns.
    squares = outward.length_squared() + around.length_squared()
    area = outward.cross(around)
    squeeze = ((squares + 2.0 * area).abs().sqrt() + (squares - 2.0 * area).abs().sqrt()) / 2.0
    expect effect.squeeze.is_near(squeeze, 0.01)
    if area < -0.001 { expect effect.is_folded }
    if strength < 100 { expect not effect.is_folded }
  }
}

// Returns false if it was too close a call to compare more than the source.
fn compare_with_model(warps: [Warp], point: Point) -> Bool {
  traced = warp_model.traced_by_program(warps, point)
  modeled = warp_model.origin_of(warps, point)
  expect (traced.point - modeled.point).length() < warp_model.rounding
  if modeled.is_close_call { return false }
  expect traced.steps.map(step => (step.warp, step.is_folded))
    == modeled.steps.map(step => (step.warp, step.is_folded))
  for at, step in traced.steps {
    expect (step.squeeze - modeled.steps[at].squeeze).abs() < 0.001
  }

  true
}

test "one warp reaches and folds the points that the model says, even on its rims" {
  strength = each(0, 1, 99, 100, 101, 250, max_strength)
  kind = each(AnyKind.all)
  for radius in 1..=6 {
    for width in [1, radius, 2 * radius] {
      warps = [Warp { line: 1, kind: kind.of_width(width), x: 2, y: -1, radius, strength }]
      for x in -26..30 {
        for y in -2..8 {
          expect compare_with_model(warps, Point { x: F64(x) / 2.0, y: F64(y) / 2.0 })
        }
      }
    }
  }
}

test "a ring with no hole squeezes a point a hair from its center as it does the center" {
  // The origin is on the second ring's rim, which moves it by a rounding error.
  warps = [
    Warp { line: 1, kind: :ring(2), x: 0, y: 0, radius: 1, strength: 1 },
    Warp { line: 2, kind: :ring(26), x: 0, y: 2, radius: 15, strength: 595 },
  ]
  expect compare_with_model(warps, Point { x: 0.0, y: 0.0 })
}

type Near = Int where -12 <= it <= 12
type Extent = Int where 1 <= it <= 30
type Signed = Int where -600 <= it <= 600

data AnyWarp { kind: AnyKind, x: Near, y: Near, radius: Extent, width: Extent, strength: Signed }

test "several warps are undone as the model says" (drawn: [AnyWarp; 4]) {
  warps = drawn.map(each => Warp {
    line: 1,
    kind: each.kind.of_width(min(each.width, 2 * each.radius)),
    x: each.x,
    y: each.y,
    radius: each.radius,
    strength: if each.kind == :twist { each.strength } else { each.strength.abs() },
  })

  for x in -12..=12 {
    for y in -12..=12 {
      _ = compare_with_model(warps, Point { x: 1.5 * F64(x), y: 1.5 * F64(y) })
    }
  }
}
