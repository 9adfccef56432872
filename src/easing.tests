import ./plan

fn strengths_of(warp_lines: [Str]) -> List<Int> {
  asked = plan.parse("wall 600 300\ncell 100\n{warp_lines.join("\n")}")
  ease(asked).plan.warps.map(warp => Int(warp.strength))
}

test "a design that can be painted is left as it is" {
  expect strengths_of([
    "swell at 150 150 radius 140 strength 70",
    "twist at 200 150 radius 150 degrees -40",
  ]) == [70, -40]
}

test "a fold is eased by no more than it takes" {
  // The steps from 120 are 112, 105 and 98, which is the first that doesn't fold.
  expect strengths_of(["swell at 150 150 radius 140 strength 120"]) == [98]
}

test "rounding doesn't fold a pinch at full strength" {
  // The pixel at 201 201 is a hair from two thirds of the radius, where the pinch is flattest.
  asked = plan.parse("wall 400 400\ncell 700\npinch at -1230 -4880 radius 7918 strength 100")
  expect ease(asked).plan == asked
}

test "warps that are elsewhere, or gentle, keep their strength" {
  [far, gentle, harsh] = strengths_of([
    "pinch at 480 150 radius 100 strength 60",
    "swell at 150 150 radius 300 strength 10",
    "twist at 150 150 radius 140 degrees -3000",
  ]) else panic("there are three warps")
  expect far == 60 and gentle == 10 and -3000 < harsh < -90
}

test "warps that only offend together share the loss" {
  pinch = "pinch at 250 150 radius 250 strength 70"
  expect strengths_of([pinch]) == [70]
  expect strengths_of([pinch, pinch]).all(strength => 30 < strength < 70)
}

test "a warp gets its strength back once the one that made it offend is eased" {
  // At first the swell is blamed for slivers where it overlaps the twist.
  expect strengths_of([
    "twist at 250 150 radius 250 degrees 900",
    "swell at 350 150 radius 100 strength 80",
  ])[1] == 80
}

test "a kept warp that can be painted alone loses nothing to a decoration, before it or after it" {
  kept = each(
    "swell at 250 150 radius 140 strength 70 keep",
    "pinch at 250 150 radius 250 strength 70 keep",
    "ring at 250 150 radius 100 width 120 strength 70 keep",
    "twist at 250 150 radius 140 degrees 70 keep",
  )
  decoration = each(
    "swell at 300 150 radius 140 strength 300",
    "pinch at 250 150 radius 250 strength 100",
    "ring at 200 100 radius 100 width 80 strength 150",
    "twist at 250 150 radius 150 degrees -900",
  )
  expect strengths_of([kept, decoration])[0] == 70
  expect strengths_of([decoration, kept])[1] == 70
}

test "a kept warp loses nothing to an ordinary one that's more than a cell off the wall" {
  [twist, swell] = strengths_of([
    "twist at 400 0 radius 500 degrees 200 keep",
    "swell at 1005 125 radius 300 strength 60",
  ]) else panic("there are two warps")
  expect twist == 200 and 0 < swell < 60
}

test "a kept warp that folds by itself is eased as an ordinary one is" {
  expect strengths_of([
    "swell at 150 150 radius 140 strength 120 keep",
    "pinch at 480 150 radius 100 strength 60",
  ]) == [98, 60]
}

test "a warp that gave way in vain gets back as much of its strength as fits" {
  kept = "swell at 150 150 radius 140 strength 120 keep"
  expect strengths_of([kept, "twist at 150 150 radius 140 degrees 10"]) == [98, 10]
  expect strengths_of([kept, "twist at 150 150 radius 140 degrees 900"]) == [98, 693]
}

test "a warp that only takes pixels from a cell is still eased" {
  // These cells have no pixel to spare.
  asked = plan.parse("wall 30 30\ncell 3\nbrush 3\npixel 1\ntwist at 15 15 radius 2 degrees 170")
  outcome = ease(asked)
  expect outcome.warps[0].strength < 170
  expect outcome.cells.size == 100 and outcome.cells.all(each => each.width == 3)
}

test "a sound cell that pokes only its tip onto the wall weakens nothing" {
  // This turns the whole board, so every cell is still a square of 100 mm.
  asked = plan.parse("wall 600 600\ncell 100\nbrush 90\ntwist at 500 500 radius 100000 degrees 42")
  outcome = ease(asked)
  expect outcome.warps[0].strength == 42
  expect outcome.cells.all(each => each.width == 98)
}

type Small = Int where 1 <= it <= 9

// Easing relies on this to end.
test "the plain board has no offenders at the smallest cell that's accepted" (
  pixel: Small,
  spare: Small,
  width: Small,
) {
  brush = 3 * pixel + spare - 1
  var accepted = 0
  for cell in brush..brush + 3 * pixel {
    text = "wall {width * 13} 50\npixel {pixel}\nbrush {brush}\ncell {cell}"
    asked = plan.parse(text) catch plan.Mistake(_) { continue }
    expect inspect(asked).offenders.is_empty()
    accepted += 1
  }

  expect accepted > 0
}
