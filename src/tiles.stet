// A tile is a named part of the design. Panels and sheets of paper are both tiles, and are named
// alike. Panels meet edge to edge, and sheets overlap.
import ./rect { Rect }

pub data Tile { column: Size, row: Size, area: Rect }

// Columns are lettered as in a spreadsheet, and rows are numbered up from the floor.
pub fn Tile.name(self) -> Text { "{column_letters(@column)}{@row + 1}" }

fn column_letters(column: Size) -> Text {
  var letters = "", rest = column + 1
  while rest > 0 {
    letters = "{Char('A' + u8((rest - 1) % 26))}{letters}"
    rest = (rest - 1) / 26
  }

  letters
}

const capitals = ascii_set_where(c => c is 'A'..='Z')

// Returns true if a wall that has `count` tiles each way has one of this name.
pub fn is_name(text: Str, count: Size) -> Bool {
  letters = text.first_bytes(text.bytes.skip(0, capitals))
  digits = text.trim_prefix(letters)
  number = digits.parse_digits(10) else return false
  if letters.is_empty() or digits.starts_with("0") { return false }
  last = column_letters(count - 1)
  number <= count and (letters.size, letters) <= (last.size, last[..])
}
