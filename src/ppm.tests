import ./helpers { sketch }

test "writes the top row first" {
  var file = List<u8>()
  palette = Palette { first: ['a', 'b', 'c'], second: ['x', 'y', 'z'] }
  write(sketch(["##.", ".#."]), palette, 1, bytes => file.extend(bytes))
  expect file == "P6\n3 2\n255\nabcabcxyzxyzabcxyz".bytes
}

test "enlarges by repeating pixels" {
  var file = List<u8>()
  palette = Palette { first: ['a', 'b', 'c'], second: ['x', 'y', 'z'] }
  write(sketch(["#."]), palette, 2, bytes => file.extend(bytes))
  expect file == "P6\n4 2\n255\nabcabcxyzxyzabcabcxyzxyz".bytes
}
