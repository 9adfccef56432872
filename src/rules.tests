// Checks the rules in NOTES.md on generated plans, against a plain model that looks at every pixel.
import ./blame
import ./board { Cell, Paint }
import ./easing
import ./flaws { Flaw }
import ./inspection { inspect }
import ./picture
import ./plan { Plan }
import ./samples { Overhang, Rivals, Sample, Spiral }
import ./wall_model { Wall }
import ./warp_model { Step }
import ./warps { Warp }

test "the wall is painted as the model says, and no cell offends" (sample: Sample) {
  outcome = easing.ease(sample.plan())
  design = picture.paint_wall(outcome.plan, outcome.traced)
  wall = Wall.of(outcome.plan)
  expect wall.offenders().is_empty()
  expect outcome.cells.size == wall.cells().size
  paints = wall.paints()
  expect design.rows == paints
  for paint in Paint.all {
    expect design.count(paint) == paints.flat_map(row => row).count(each => each == paint)
  }
}

test "cells are measured as the model says" (sample: Sample) { check_measures(sample.plan()) }

test "a spiral's cells are measured as the model says" (spiral: Spiral) {
  check_measures(spiral.plan())
}

fn check_measures(asked: Plan) {
  cells = inspect(asked).cells
  wall = Wall.of(asked)
  modeled = wall.cells()
  expect Set.of(cells.map(each => each.cell)) == Set.of(modeled.keys())
  for each in cells {
    spots = modeled[each.cell]
    expect each.width == wall.width_of(each.cell, spots)
    expect each.thin_area == wall.thin_area(each.cell, spots)
    expect each.is_cut == wall.is_cut(spots)
    expect each.is_scrap == (wall.is_cut(spots) and wall.is_scrap(spots))
  }
}

test "the brush can paint all that shows of each cell, but for ten times its width squared" (
  sample: Sample,
  spiral: Spiral,
) {
  for asked in [sample.plan(), spiral.plan()] {
    wall = Wall.of(easing.ease(asked).plan)
    for cell, spots in wall.cells() {
      expect wall.thin_area(cell, spots) <= 10 * asked.brush * asked.brush
    }
  }
}

test "cutting cells to scraps, by an opening or the wall's edge, makes none offend" (
  sample: Sample,
  spiral: Spiral,
) {
  for asked in [sample.plan(), spiral.plan()] { check_cuts(asked) }
}

test "a speck that a harsh pinch breaks off a cell isn't a scrap" {
  check_cuts(plan.parse("wall 3 3\npixel 1\nbrush 6\ncell 7\npinch at 0 0 radius 10 strength 367"))
}

fn check_cuts(asked: Plan) {
  blank = Plan { ..asked, openings: [] }
  expect offending_cells(blank).has_all(offending_cells(asked))

  // A harsh warp may break a speck off a cell. That's no scrap, and it's measured alone if the
  // rest is far off the wall.
  larger = Plan { ..blank, width: asked.width + asked.cell, height: asked.height + asked.cell }
  for cell in offending_cells(blank).difference(offending_cells(larger)) {
    expect wall_model.is_in_pieces(Wall.of(larger).cells()[cell])
  }
}

fn offending_cells(plan: Plan) -> Set<Cell> {
  Set.of(inspect(plan).offenders.map(each => each.measured.cell))
}

type Turn = Int where -180 <= it <= 180

test "turning the whole board leaves each cell as wide as it was" (sample: Sample, degrees: Turn) {
  var turned = sample.plan()
  turned.cell = 4 * turned.cell
  turned.warps = [Warp { line: 1, kind: :twist, x: 0, y: 0, radius: 1_000_000, strength: degrees }]
  for each in inspect(turned).cells {
    // A brush is centered on a pixel, and is an odd number of them wide.
    expect (each.width - turned.cell).abs() < 4 * turned.pixel
  }
}

// Returns the program's blame for one round, after checking it against the model. The model can't
// choose for itself, since rounding decides between two warps that squeeze a cell equally.
fn checked_blame(wall: Wall) -> List<Size> {
  offenders = inspect(wall.plan).offenders
  expect Map.of(offenders, each => (each.measured.cell, each.flaw)) == wall.offenders()
  cells = wall.cells()
  offenders.map(offender => {
    warp = blame.culprit(wall.plan, offender)
    cell = offender.measured.cell
    expect deserves_blame(
      warp,
      offender.flaw,
      open_to_blame(wall.plan, wall.steps_near(cell, cells[cell])),
    )
    warp
  })
}

fn open_to_blame(plan: Plan, steps: [Step]) -> List<Step> {
  ordinary = steps.filter(step => not plan.warps[step.warp].is_kept)
  if ordinary.is_empty() { steps } else { ordinary }
}

fn deserves_blame(warp: Int, flaw: Flaw, steps: [Step]) -> Bool {
  has_fold = steps.any(step => step.is_folded)
  suspects = Set.of(steps.filter(step => step.is_folded or not has_fold).map(step => step.warp))
  suspects.has(warp)
    and suspects.all(other => strain_by(other, flaw, steps) < strain_by(warp, flaw, steps) + 0.001)
}

fn strain_by(warp: Int, flaw: Flaw, steps: [Step]) -> F64 {
  squeezes = steps.filter(step => step.warp == warp).map(step => step.squeeze)
  if flaw is :narrow(_) | :thin { return squeezes.sum(squeeze => max(squeeze, 1.0).ln()) }
  squeezes.max() else panic("a suspect has a step")
}

test "the model's offenders are found, and only warps that touch them are blamed" (sample: Sample) {
  _ = checked_blame(Wall.of(sample.plan()))
}

test "cells that run far past the wall's edge are found and blamed as the model says" (
  overhang: Overhang,
) {
  _ = checked_blame(Wall.of(overhang.plan()))
}

test "each warp is weakened in the rounds that blame it, and gets back what fits" (sample: Sample) {
  check_rounds(sample.plan())
}

test "a spiral's warps are weakened and given back as the model says" (spiral: Spiral) {
  check_rounds(spiral.plan())
}

test "warps that compete are weakened and given back as the model says" (rivals: Rivals) {
  check_rounds(rivals.plan())
}

// Easing one warp moves the cells of the others, so a warp may come to touch an offender only in a
// later round.
fn check_rounds(asked: Plan) {
  var eased = copy asked
  loop {
    blamed = Set.of(checked_blame(Wall.of(eased)))
    if blamed.is_empty() { break }
    for warp in blamed {
      eased.warps[warp].strength = eased.warps[warp].strength * 15 / 16
    }
  }

  indexes = List.filled_by(asked.warps.size, index => index)
  loop {
    index = indexes.first_where(each => {
      full = asked.warps[each].strength
      eased.warps[each].strength != full and wall_with(eased, each, full).is_sound()
    }) else break

    eased.warps[index] = asked.warps[index]
  }

  loop {
    before = copy eased
    for index in indexes.sorted_by(each => not asked.warps[each].is_kept) {
      steps = steps_above(eased.warps[index].strength, asked.warps[index].strength)
      best = steps.first_where(step => wall_with(eased, index, step).is_sound()) else continue
      eased.warps[index].strength = best
    }

    if eased == before { break }
  }

  expect easing.ease(asked).plan == eased
}

test "no warp has room for a stronger step, and its reason is the next one's first offender" (
  sample: Sample,
) {
  check_no_room(sample.plan())
}

test "a spiral's warps end with true reasons, and no room for a step" (spiral: Spiral) {
  check_no_room(spiral.plan())
}

test "warps that compete end with true reasons, and no room for a step" (rivals: Rivals) {
  check_no_room(rivals.plan())
}

fn check_no_room(asked: Plan) {
  outcome = easing.ease(asked)
  for index, eased in outcome.warps {
    steps = steps_above(eased.strength, asked.warps[index].strength)
    for step in steps { expect not wall_with(outcome.plan, index, step).is_sound() }
    next = steps.last() else continue
    reason = eased.reason else panic("a changed warp has a reason")
    wall = wall_with(outcome.plan, index, next)
    expect reason.strength == next
    expect wall.offenders().entry_list().first() is some(first)
      and reason.fault.flaw == first.value
      and wall.shown_at(reason.fault.place) == first.key
  }
}

// Returns the strengths that a warp goes through on its way down to this one.
fn steps_above(strength: Int, full: Int) -> List<Int> {
  var steps = List<Int>(), step = full
  while step != strength {
    expect step != 0
    steps.push(step)
    step = step * 15 / 16
  }

  steps
}

fn wall_with(plan: Plan, index: Int, strength: Int) -> Wall {
  var changed = copy plan
  changed.warps[index].strength = strength
  Wall.of(changed)
}
