// Writes pictures as binary PPM.
import ./board { Paint }
import ./picture { Picture }
import ./plan { Palette }

// Draws each pixel as a square of `zoom` on a side. The file is passed to `add` a row at a time,
// since it may not fit in memory.
pub fn write<E>(picture: Picture, palette: Palette, zoom: Int, add: fn([u8]) fails E) {
  colors = Paint.all.map(paint => palette.color_of(paint))
  add("P6\n{picture.width * zoom} {picture.height() * zoom}\n255\n")
  var line = List<u8>()
  for _, row in reverse picture.rows {
    line.clear()
    for paint in row {
      for _ in 0..zoom { line.extend(colors[Int(paint)]) }
    }

    for _ in 0..zoom { add(line) }
  }
}
