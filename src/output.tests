import ./panels { Panel }
import ./rect { Rect }

// The largest wall, in the smallest panels, has this many each way.
const most_panels = 1_000_000

// This spells any column and row, even one that no wall has.
fn file_name(column: Size, zeros: Size, number: Size, format: Format) -> Text {
  panel = Panel { column, row: 0, area: Rect { left: 0, right: 1, bottom: 0, top: 1 } }
  "panel-{panel.name().trim_suffix("1")}{"0".repeat(zeros)}{number}.{format.name}"
}

type Place = Int where 0 <= it <= 2 * most_panels

test "a name is a panel's exactly if some mural has that panel" (
  any_column: Place,
  any_number: Place,
  format: Format,
) {
  for column in [any_column, most_panels - 1, most_panels, 1000 * any_column] {
    for number in [any_number, 0, 1, most_panels, most_panels + 1] {
      for zeros in 0..3 {
        expect is_mural_file(file_name(column, zeros, number, format))
          == (column < most_panels and zeros == 0 and 1 <= number <= most_panels)
      }
    }
  }
}
