import ./helpers { sketch }

test "writes the top row first" {
  var file = List<u8>()
  palette = Palette { first: ['a', 'b', 'c'], second: ['x', 'y', 'z'] }
  write(sketch(["##.", ".#."]), palette, bytes => file.extend(bytes))
  expect file == "P6\n3 2\n255\nabcabcxyzxyzabcxyz".bytes
}
