// Finds the cell that each pixel shows, by tracing its center back through the warps.
import parallel
import ./board { Cell }
import ./plan { Plan }
import ./warps

// The pixels of one row from `start` up to `end`, which all show the same cell. It's folded if
// any warp folds at any of them, since two folds may undo each other's mirroring.
pub data Run { start: Int, end: Int, cell: Cell, is_folded: Bool = false }

// This covers the wall and `margin` more pixels all around, which holds all of a plain cell at the
// wall's edge. The rows go upward, and each has its runs from left to right, with no gaps.
pub data Tracing { margin: Size, rows: List<List<Run>> }

// The cell that a pixel's center came from.
pub spec fn cell_of(plan: Plan, x: Int, y: Int) -> Cell {
  board.cell_at(warps.undone(plan.warps, 0, plan.center_of(x, y)), plan.cell)
}

// Every pixel of the row from `start` up to `end` is in a run, and each run has its pixels' cell.
pub spec fn is_traced(runs: [Run], plan: Plan, y: Int, start: Int, end: Int) -> Bool {
  every x in start..end {
    any run in runs { run.start <= x < run.end }
  }
    and every run in runs {
      every x in run.start..run.end { run.cell == cell_of(plan, x, y) }
    }
}

pub spec fn Tracing.is_of(self, plan: Plan) -> Bool {
  @rows.size == plan.rows() + 2 * @margin and every index, runs in @rows {
    is_traced(runs, plan, index - @margin, -@margin, plan.columns() + @margin)
  }
}

pub fn trace(plan: Plan) -> Tracing {
  claim result.is_of(plan)

  // The margin is one plain cell, rounded up to whole pixels.
  claim plan.cell <= result.margin * plan.pixel < plan.cell + plan.pixel

  margin = plan.cell.ceil_div(plan.pixel)
  rows = parallel.filled_by(plan.rows() + 2 * margin, row => trace_row(plan, row - margin, margin))
  Tracing { margin, rows }
}

fn trace_row(plan: Plan, y: Int, margin: Int) -> List<Run> {
  claim is_traced(result, plan, y, -margin, plan.columns() + margin)

  var runs = List<Run>()
  for x in -margin..plan.columns() + margin {
    invariant is_traced(runs, plan, y, -margin, x)
    invariant if runs.last() is some(run) { run.end == x and run.start < x }

    var is_folded = false
    source = warps.trace_back(plan.warps, plan.center_of(x, y), (_, effect) => {
      if effect.is_folded { is_folded = true }
    })

    cell = board.cell_at(source, plan.cell)
    if edit runs.last() is some(run) and run.cell == cell {
      run.end = x + 1
      if is_folded { run.is_folded = true }
    } else {
      runs.push(Run { start: x, end: x + 1, cell, is_folded })
    }
  }

  runs
}
