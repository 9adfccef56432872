// What the muralist is told about his design.
import codec
import ./board { Paint }
import ./picture { Picture }
import ./plan { Plan }
import ./survey { Measured }

pub fn describe(plan: Plan, cells: [Measured], design: Picture) -> Text {
  """
    Wall: {plan.width} x {plan.height} mm, in {design.width} x {design.height()} pixels
    {cell_summary(cells)}

    {areas(plan, design)}
    """
}

fn cell_summary(cells: [Measured]) -> Text {
  widths = cells.map(each => each.width)
  (some(narrowest), some(widest)) = (widths.min(), widths.max()) else return "Cells: none"
  cut = cells.count(each => each.is_cut)
  "Cells: {cells.size}, from {narrowest} to {widest} mm wide, of which edges cut {cut}"
}

fn areas(plan: Plan, design: Picture) -> Text {
  var text = "Areas:\n"
  for paint in Paint.all {
    name = if paint == :bare { "openings" } else { "#{codec.hex(plan.palette.color_of(paint))}" }
    pixels = design.count(paint)
    area = square_meters(pixels * plan.pixel * plan.pixel)
    text.add("  {name.pad_end(8)} {area.pad_start(9)} m2 ({pixels.with_noun("pixel", "pixels")})\n")
  }

  text
}

fn square_meters(square_millimeters: Int) -> Text {
  thousandths = (square_millimeters + 500) / 1000
  "{thousandths / 1000}.{(thousandths % 1000).zero_pad(3)}"
}

expect square_meters(12_034_499) == "12.034"
expect square_meters(999_500) == "1.000"
