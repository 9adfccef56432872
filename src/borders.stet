// Follows the borders between a picture's paints, along the sides of its pixels.
import ./board { Paint }
import ./picture { Picture }

// The bottom left corner of the pixel in this column and row.
pub data Corner { x: Int, y: Int }

// Each corner is one side away from the last. A closed border ends with the one that it began with.
pub type Border = List<Corner>

// They go counterclockwise.
table Heading | dx: Int | dy: Int | bit: u8 {
  east        | 1       | 0       | 1
  north       | 0       | 1       | 2
  west        | -1      | 0       | 4
  south       | 0       | -1      | 8
}

fn Heading.turned(self, quarters: Size) -> Heading { Heading.all[(Int(self) + quarters) % 4] }

// Joins up the sides whose two pixels are divided. Where two borders cross, both go straight on.
pub fn follow(picture: Picture, divides: fn(Paint, Paint) -> Bool) -> List<Border> {
  var sides = Sides.of(picture, divides), borders = List<Border>()

  // Borders that have ends go first, so that none is begun in its middle.
  for needs_an_end in [true, false] {
    for y in 0..=picture.height() {
      for x in 0..=picture.width {
        exits = sides.exits[y][x]
        if exits == 0 or (needs_an_end and exits.count_ones() > 1) { continue }
        borders.push(sides.walk_from(Corner { x, y }))
      }
    }
  }

  borders
}

// The sides that are still to be followed. Each corner has a bit for each one that leaves it.
type Sides { exits: List<List<u8>> }

fn Sides.of(picture: Picture, divides: fn(Paint, Paint) -> Bool) -> Sides {
  blank = List.filled(picture.width + 1, u8(0))
  var sides = Sides { exits: List.filled(picture.height() + 1, blank) }
  for y, row in picture.rows {
    for x, paint in row {
      if x > 0 and divides(row[x - 1], paint) { sides.toggle(Corner { x, y }, :north) }
      if y > 0 and divides(picture.rows[y - 1][x], paint) { sides.toggle(Corner { x, y }, :east) }
    }
  }

  sides
}

fn Sides.toggle(edit self, from: Corner, heading: Heading) {
  @exits[from.y][from.x] ^= heading.bit
  @exits[from.y + heading.dy][from.x + heading.dx] ^= heading.turned(2).bit
}

// Removes the sides that it follows.
fn Sides.walk_from(edit self, start: Corner) -> Border {
  var border: Border = [start], at = start, heading = Heading.east
  loop {
    exits = @exits[at.y][at.x]
    turn =
      [0, 1, 3, 2].first_where(each => (exits & heading.turned(each).bit) != 0) else return border
    heading = heading.turned(turn)
    @toggle(at, heading)
    at = Corner { x: at.x + heading.dx, y: at.y + heading.dy }
    border.push(at)
  }
}
