// Finds the cells that can't be painted as they are.
import ./board { Cell }
import ./plan { Plan }
import ./survey { Measured }
import ./tracing { Run, Tracing }

pub type Flaw =
  | folded
  | narrow(width: Int)  // The brush doesn't fit.
  | crushed  // It touches a cell that isn't its neighbor, so the one between them has vanished.
  | merged  // It shares more than a corner with a cell of its own color.
  | thin  // The brush fits somewhere, but can't reach enough of what shows.

// The brush may miss this many times the square of its width, which allows for sharp corners.
const thin_limit = 10

pub data Offender { measured: Measured, flaw: Flaw }

// Returns the offending cells among those that were measured, each with its worst flaw.
pub fn find(plan: Plan, traced: Tracing, cells: [Measured]) -> List<Offender> {
  contacts = Contacts.of(traced)
  merged = contacts.merged_cells(plan.brush / plan.pixel)
  cells.filter_map(measured => {
    flaw: Flaw = if measured.is_folded {
      :folded
    } else if measured.width < plan.brush {
      :narrow(measured.width)
    } else if contacts.crushed.has(measured.cell) {
      :crushed
    } else if merged.has(measured.cell) {
      :merged
    } else if measured.thin_area > thin_limit * plan.brush * plan.brush {
      :thin
    } else {
      return none
    }

    Offender { measured, flaw }
  })
}

// `seams` has the number of pixel sides that each pair of diagonal neighbors shares.
type Contacts { crushed: Set<Cell> = Set(), seams: Map<(Cell, Cell), Int> = Map() }

fn Contacts.of(traced: Tracing) -> Contacts {
  var contacts = Contacts {}
  for index, runs in traced.rows {
    for at in 1..runs.size { contacts.add(runs[at - 1].cell, runs[at].cell, 1) }
    if index > 0 { contacts.add_between(traced.rows[index - 1], runs) }
  }

  contacts
}

// Runs that only meet at a pixel's corner count too, since a cell could vanish into that point.
fn Contacts.add_between(edit self, below: [Run], above: [Run]) {
  var first = 0
  for lower in below {
    while above[first].end < lower.start { first += 1 }
    for upper in above[first..] {
      if upper.start > lower.end { break }
      @add(lower.cell, upper.cell, min(lower.end, upper.end) - max(lower.start, upper.start))
    }
  }
}

fn Contacts.add(edit self, a: Cell, b: Cell, sides: Int) {
  across = (a.column - b.column).abs()
  up = (a.row - b.row).abs()
  if across > 1 or up > 1 {
    @crushed.extend([a, b])
  } else if across == 1 and up == 1 {
    @seams.get_or_insert(if a.row < b.row { (a, b) } else { (b, a) }, 0) += sides
  }
}

fn Contacts.merged_cells(self, longest_corner: Int) -> Set<Cell> {
  var merged = Set<Cell>()
  for (a, b), sides in @seams {
    if sides > longest_corner { merged.extend([a, b]) }
  }

  merged
}
