import ./board { Paint }
import ./picture { Picture }
import ./warps { Kind }

// Builds a picture from lines such as "#.o", the top one first.
pub fn sketch(lines: [Str]) -> Picture {
  rows = lines.reversed().map(line => line.bytes.map(mark => paint_of_mark(mark)))
  Picture { width: lines[0].size, rows }
}

table paint_of_mark(mark: u8) -> Paint {
  '#'  => :first
  '.'  => :second
  else => :bare
}

pub type AnyKind = swell | pinch | twist | ring

pub fn AnyKind.of_width(self, width: Int) -> Kind {
  match self {
    :swell => :swell
    :pinch => :pinch
    :twist => :twist
    :ring => :ring(width)
  }
}
