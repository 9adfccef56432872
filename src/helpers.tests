import ./board { Paint }
import ./picture { Picture }
import ./warps { Kind }

// Builds a picture from lines such as "#.o", the top one first.
pub fn sketch(lines: [Str]) -> Picture {
  rows = lines.reversed().map(line => line.bytes.map(mark => paint_of_mark(mark)))
  Picture { width: lines[0].size, rows }
}

table paint_of_mark(mark: u8) -> Paint {
  '#'  => :first
  '.'  => :second
  else => :bare
}

// Reads an attribute of an SVG element.
pub fn attribute(element: Str, name: Str) -> Str {
  (_, some(value)) = element.cut_text(" {name}=\"") else panic("{element} has no {name}")
  value.cut('"').0
}

pub type AnyKind = swell | pinch | twist | ring

pub fn AnyKind.of_width(self, width: Int) -> Kind {
  match self {
    :swell => :swell
    :pinch => :pinch
    :twist => :twist
    :ring => :ring(width)
  }
}
