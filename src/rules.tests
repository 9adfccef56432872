// Checks the rules in NOTES.md on generated plans, against a plain model that looks at every pixel.
import ./blame
import ./board { Paint }
import ./easing
import ./flaws { Offender }
import ./picture
import ./plan { Plan }
import ./samples { Sample }
import ./survey
import ./tracing
import ./wall_model { Wall }

test "the wall is painted as the model says, and no cell offends" (sample: Sample) {
  outcome = easing.ease(sample.plan())
  design = picture.paint_wall(outcome.plan, outcome.traced)
  wall = Wall.of(outcome.plan)
  expect wall.offenders().is_empty()
  expect outcome.cells.size == wall.cells().size
  paints = wall.paints()
  expect design.rows == paints
  for paint in Paint.all {
    expect design.count(paint) == paints.flat_map(row => row).count(each => each == paint)
  }
}

test "cells are measured as the model says" (sample: Sample) {
  asked = sample.plan()
  cells = survey.measure(asked, tracing.trace(asked))
  wall = Wall.of(asked)
  expect Map.of(cells, each => (each.cell, (each.width, each.is_cut)))
    == Map.of_pairs(wall.cells().map((cell, spots) => {
      (cell, (wall.width_of(cell, spots), spots.any(((x, y)) => not wall.pixels[y][x].is_shown)))
    }))
}

fn offenders_in(asked: Plan) -> List<Offender> {
  traced = tracing.trace(asked)
  flaws.find(asked, traced, survey.measure(asked, traced))
}

// Easing one warp moves the cells of the others, so a warp may come to touch an offender only in a
// later round. This checks one round, from any strengths.
test "the model's offenders are found, and only warps that touch them are blamed" (sample: Sample) {
  asked = sample.plan()
  offenders = offenders_in(asked)
  wall = Wall.of(asked)
  expect Map.of(offenders, each => (each.measured.cell, each.flaw)) == wall.offenders()
  cells = wall.cells()
  for offender in offenders {
    culprit = blame.culprit(asked, offender)
    expect wall.steps_near(cells[offender.measured.cell]).any(step => step.warp == culprit)
  }
}

test "a warp stays weakened only if its full strength would spoil a cell" (sample: Sample) {
  asked = sample.plan()
  eased = easing.ease(asked).plan
  for index, warp in asked.warps {
    if eased.warps[index] == warp { continue }
    var restored = copy eased
    restored.warps[index] = warp
    expect not Wall.of(restored).offenders().is_empty()
  }
}
