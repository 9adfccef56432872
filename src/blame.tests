import ./inspection { inspect }
import ./plan

// Returns the indexes of the warps that are blamed for any cell.
fn blamed(warp_lines: [Str]) -> List<Int> {
  asked = plan.parse("wall 600 500\ncell 100\nbrush 40\n{warp_lines.join("\n")}")
  Set.of(inspect(asked).offenders.map(offender => Int(culprit(asked, offender)))).keys().sorted()
}

test "a gentle warp isn't blamed for a harsh one that it overlaps, in either order" {
  gentle = "swell at 300 250 radius 400 strength 15"
  harsh = each(
    "pinch at 250 250 radius 250 strength 90",
    "swell at 250 250 radius 100 strength 150",
    "twist at 200 200 radius 30 degrees 3000",
  )
  expect blamed([gentle, harsh]) == [1]
  expect blamed([harsh, gentle]) == [0]
}

test "a lone warp is blamed, whether it covers a cell or is all inside one" {
  lone = each("pinch at 250 250 radius 250 strength 90", "swell at 250 250 radius 20 strength 110")
  expect blamed([lone]) == [0]
}

test "a fold is blamed on the warp that folds, though another squeezes harder" {
  expect blamed([
    "twist at 250 250 radius 30 degrees 600",
    "swell at 250 250 radius 20 strength 110",
  ]) == [1]
}

test "a narrow cell is blamed on what squeezes all of it, and not on a small, sharp twist" {
  expect blamed([
    "twist at 250 250 radius 10 degrees 900",
    "pinch at 250 250 radius 250 strength 60",
  ]) == [1]
}

test "a thin cell is blamed on what draws all of it out, and not on a small, sharp twist" {
  asked = plan.parse("""
    wall 600 400
    twist at 300 200 radius 95 degrees 900
    twist at 240 40 radius 10 degrees 3000
    """)
  offenders = inspect(asked).offenders
  expect offenders.map(each => (each.flaw, culprit(asked, each))) == [(:thin, 0), (:thin, 0)]
}

test "a warp that's applied first is blamed where a later one has carried it" {
  expect blamed([
    "swell at 350 250 radius 20 strength 300",
    "twist at 300 250 radius 2000 degrees 180",
  ]) == [0]
}

test "an ordinary warp is blamed for a kept one that it overlaps, in either order" {
  gentle = "swell at 300 250 radius 400 strength 15"
  kept = each(
    "pinch at 250 250 radius 250 strength 90 keep",
    "swell at 250 250 radius 100 strength 150 keep",
    "ring at 250 250 radius 100 width 80 strength 150 keep",
    "twist at 200 200 radius 30 degrees 3000 keep",
  )
  expect blamed([gentle, kept]) == [0]
  expect blamed([kept, gentle]) == [1]
}

test "a kept warp that folds has no say in which ordinary one is blamed" {
  gentle = "swell at 300 250 radius 400 strength 15"
  kept = "swell at 250 250 radius 20 strength 150 keep"
  sharp = "twist at 250 250 radius 30 degrees 600"
  expect blamed([gentle, kept, sharp]) == [2]
  expect blamed([sharp, kept, gentle]) == [0]
}

test "the harsher of two kept warps is blamed, if no ordinary one touches the cell" {
  gentle = "swell at 300 250 radius 400 strength 15 keep"
  harsh = "swell at 250 250 radius 100 strength 150 keep"
  idle = each("twist at 550 50 radius 40 degrees 30", "twist at 250 250 radius 200 degrees 0")
  expect blamed([idle, gentle, harsh]) == [2]
  expect blamed([harsh, gentle, idle]) == [0]
}
