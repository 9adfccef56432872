// The largest wall, in the smallest panels, has a million each way.
type Index = Int where 0 <= it < 1_000_000

// Two tiles of one name would be saved in one file.
test "a tile's column and row can be read back from its name" (column: Index, row: Index) {
  name = Tile { column, row, area: Rect { left: 0, right: 1, bottom: 0, top: 1 } }.name()
  letters = name.bytes.filter(byte => byte.is_letter())
  var number = 0
  for letter in letters { number = 26 * number + Int(letter - 'A') + 1 }
  expect number == column + 1 and name[letters.size..] == "{row + 1}"
}
