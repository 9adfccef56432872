// The checkerboard before any warp. It has no edges, and cell 0, 0 is in the wall's bottom left
// corner.
import vectors { Vec2 }

// A place on the wall or on the board, in millimeters.
pub type Point = Vec2<F64>

pub data Cell { column: Int, row: Int }

// A pixel in a door or a window is bare.
pub type Paint = first | second | bare

pub fn cell_at(point: Point, side: Int) -> Cell {
  Cell { column: index_of(point.x, side), row: index_of(point.y, side) }
}

fn index_of(distance: F64, side: Int) -> Int {
  (distance / F64(side)).floor().to_int() else panic("a traced point is always finite")
}

pub fn Cell.paint(self) -> Paint {
  claim result != :bare

  if @column.floor_mod(2) == @row.floor_mod(2) { :first } else { :second }
}

pub spec fn Cell.shares_a_side_with(self, other: Cell) -> Bool {
  (@column - other.column).abs() + (@row - other.row).abs() == 1
}

pub proof fn cells_that_share_a_side_differ(a: Cell, b: Cell) {
  require a.shares_a_side_with(b)

  claim a.paint() != b.paint()
}

expect cell_at(Point { x: -0.5, y: 200.0 }, 100) == Cell { column: -1, row: 2 }
expect Cell { column: 0, row: 0 }.paint() == :first
expect Cell { column: -1, row: 0 }.paint() == :second
