import ./plan
import ./rect { Rect }
import ./tiles { Tile }

// The largest wall, in the smallest panels, has this many each way.
const most_panels = 1_000_000

// This spells any column and row, even one that no wall has.
fn file_name(column: Size, zeros: Size, number: Size, format: Format) -> Text {
  panel = Tile { column, row: 0, area: Rect { left: 0, right: 1, bottom: 0, top: 1 } }
  "panel-{panel.name().trim_suffix("1")}{"0".repeat(zeros)}{number}.{format.name}"
}

type Place = Int where 0 <= it <= 2 * most_panels

test "a name is a panel's exactly if some mural has that panel" (
  any_column: Place,
  any_number: Place,
  format: Format,
) {
  for column in [any_column, most_panels - 1, most_panels, 1000 * any_column] {
    for number in [any_number, 0, 1, most_panels, most_panels + 1] {
      for zeros in 0..3 {
        expect is_mural_file(file_name(column, zeros, number, format))
          == (column < most_panels and zeros == 0 and 1 <= number <= most_panels)
      }
    }
  }
}

test "a name is a pattern's up to the last sheet of the longest wall, and no further" {
  wall = each("1000000 1", "1 1000000")
  sheets = plan.parse("wall {wall}\npixel 1\npaper 4 4 overlap 2").sheets()
  var sheet = copy sheets[sheets.size - 1]
  expect is_mural_file("pattern-{sheet.name()}.svg")
  if sheet.row > 0 { sheet.row += 1 } else { sheet.column += 1 }
  expect not is_mural_file("pattern-{sheet.name()}.svg")
}
