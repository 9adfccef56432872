// Finds the cell that each pixel shows, by tracing its center back through the warps.
import parallel
import ./board { Cell }
import ./plan { Plan }
import ./warps

// The pixels of one row from `start` up to `end`, which all show the same cell.
pub data Run { start: Int, end: Int, cell: Cell }

// The rows go up from the floor, and each has its runs from left to right, with no gaps.
pub data Tracing { rows: List<List<Run>> }

pub fn trace(plan: Plan) -> Tracing {
  Tracing { rows: parallel.filled_by(plan.rows(), y => trace_row(plan, y)) }
}

fn trace_row(plan: Plan, y: Int) -> List<Run> {
  var runs = List<Run>()
  for x in 0..plan.columns() {
    cell = board.cell_at(warps.trace_back(plan.warps, plan.center_of(x, y)), plan.cell)
    if edit runs.last() is some(run) and run.cell == cell {
      run.end = x + 1
    } else {
      runs.push(Run { start: x, end: x + 1, cell })
    }
  }

  runs
}
