// Writes pictures as binary PPM.
import ./board { Paint }
import ./picture { Picture }
import ./plan { Palette }

// Passes the file to `add` a row at a time, since a whole wall may not fit in memory as RGB.
pub fn write<E>(picture: Picture, palette: Palette, add: fn([u8]) fails E) {
  colors = Paint.all.map(paint => palette.color_of(paint))
  add("P6\n{picture.width} {picture.height()}\n255\n")
  var line = List<u8>()
  for _, row in reverse picture.rows {
    line.clear()
    for paint in row { line.extend(colors[Int(paint)]) }
    add(line)
  }
}
