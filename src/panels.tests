test "the last column and row take what's left" {
  panels = Tiling { width: 25, height: 11, panel_width: 10, panel_height: 10 }.panels()
  expect panels.map(panel => panel.name()) == ["A1", "B1", "C1", "A2", "B2", "C2"]
  expect panels[5].area == Rect { left: 20, right: 25, bottom: 10, top: 11 }
}

test "every panel has a name of its own" {
  panels = Tiling { width: 800, height: 12, panel_width: 1, panel_height: 1 }.panels()
  expect [25, 26, 701, 702].map(index => panels[index].name()) == ["Z1", "AA1", "ZZ1", "AAA1"]
  expect Set.of(panels.map(panel => panel.name())).size == panels.size
}

// The largest wall, in the smallest panels, has a million each way.
type Index = Int where 0 <= it < 1_000_000

// Two panels of one name would be saved in one file.
test "a panel's column and row can be read back from its name" (column: Index, row: Index) {
  name = Panel { column, row, area: Rect { left: 0, right: 1, bottom: 0, top: 1 } }.name()
  letters = name.bytes.filter(byte => byte.is_letter())
  var number = 0
  for letter in letters { number = 26 * number + Int(letter - 'A') + 1 }
  expect number == column + 1 and name[letters.size..] == "{row + 1}"
}
