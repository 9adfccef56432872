import ./helpers { sketch }

fn are_both_paints(a: Paint, b: Paint) -> Bool { (a, b) is (:first, :second) | (:second, :first) }

fn borders_of(lines: [Str]) -> List<Text> {
  follow(sketch(lines), are_both_paints).map(border => border.map(at => "{at.x}{at.y}").join(" "))
}

test "borders go straight through a crossing" {
  expect borders_of([".#", "#."]) == ["10 11 12", "01 11 21"]
}

test "a border is followed from its end, or else all the way around" {
  expect borders_of([".#.", "..."]) == ["12 11 21 22"]
  expect borders_of(["...", ".#.", "..."]) == ["11 21 22 12 11"]
  expect borders_of(["...", ".#o", "..."]) == ["21 11 12 22"]
}

test "each side is in one border, and no two borders could be joined" (rows: [[Paint; 5]; 4]) {
  picture = Picture { width: 5, rows: rows.map(row => copy row[..]) }
  var middles = List<(Int, Int)>(), expected = List<(Int, Int)>(), ends = Set<Corner>()
  for border in follow(picture, are_both_paints) {
    for at in 1..border.size {
      (a, b) = (border[at - 1], border[at])
      expect (a.x - b.x).abs() + (a.y - b.y).abs() == 1
      middles.push((a.x + b.x, a.y + b.y))  // Places are doubled, to keep them whole.
    }

    own = Set.of([border[0], border[border.size - 1]])
    expect not ends.has_any(own)
    ends.add_all(own)
  }

  for y, row in rows {
    for x, paint in row {
      if x < 4 and are_both_paints(paint, row[x + 1]) { expected.push((2 * x + 2, 2 * y + 1)) }
      if y < 3 and are_both_paints(paint, rows[y + 1][x]) { expected.push((2 * x + 1, 2 * y + 2)) }
    }
  }

  expect middles.sorted() == expected.sorted()
}
