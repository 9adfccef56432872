test "the last column and row take what's left" {
  panels = Tiling { width: 25, height: 11, panel_width: 10, panel_height: 10 }.panels()
  expect panels.map(panel => panel.name()) == ["A1", "B1", "C1", "A2", "B2", "C2"]
  expect panels[5].area == Rect { left: 20, right: 25, bottom: 10, top: 11 }
}

test "every panel has a name of its own" {
  panels = Tiling { width: 800, height: 12, panel_width: 1, panel_height: 1 }.panels()
  expect [25, 26, 701, 702].map(index => panels[index].name()) == ["Z1", "AA1", "ZZ1", "AAA1"]
  expect Set.of(panels.map(panel => panel.name())).size == panels.size
}
