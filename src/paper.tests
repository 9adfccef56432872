test stretches {
  1, 10, 3  => [(0, 1)]
  10, 10, 3 => [(0, 10)]
  11, 10, 3 => [(0, 10), (7, 11)]
  17, 10, 3 => [(0, 10), (7, 17)]
  9, 4, 2   => [(0, 4), (2, 6), (4, 8), (6, 9)]
}

test "sheets are named as panels are, and the last ones are cut off" {
  sheets = Paper { width: 250, height: 200, overlap: 10 }.sheets(490, 391)
  expect sheets.map(sheet => sheet.name()) == ["A1", "B1", "A2", "B2", "A3", "B3"]
  expect sheets[5].area == Rect { left: 240, right: 490, bottom: 380, top: 391 }
}
