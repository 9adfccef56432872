import ./board { Paint }
import ./picture { Picture }
import ./warps { Kind }

// Builds a picture from lines such as "#.o", the top one first.
pub fn sketch(lines: [Str]) -> Picture {
  rows = lines.reversed().map(line => line.bytes.map(mark => paint_of_mark(mark)))
  Picture { width: lines[0].size, rows }
}

table paint_of_mark(mark: u8) -> Paint {
  '#'  => :first
  '.'  => :second
  else => :bare
}

// Reads an attribute of an SVG element.
pub fn attribute(element: Str, name: Str) -> Str {
  (_, some(value)) = element.cut_text(" {name}=\"") else panic("{element} has no {name}")
  value.cut('"').0
}

pub fn number_in(element: Str, name: Str) -> F64 {
  attribute(element, name).to_float() else panic("{element} has a bad {name}")
}

// Counts A to Z, then AA to ZZ, and so on.
pub fn next_column(letters: Str) -> Text {
  last = letters.bytes.last() else return "A"
  rest = letters.first_bytes(letters.size - 1)
  if last == 'Z' { "{next_column(rest)}A" } else { "{rest}{Char(last + 1)}" }
}

pub type AnyKind = swell | pinch | twist | ring

pub fn AnyKind.of_width(self, width: Int) -> Kind {
  match self {
    :swell => :swell
    :pinch => :pinch
    :twist => :twist
    :ring => :ring(width)
  }
}
