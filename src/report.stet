// What the muralist is told about his design.
import codec
import ./board { Paint }
import ./easing { Eased, Outcome }
import ./patterns { Pattern }
import ./picture { Picture }
import ./plan { Plan }
import ./survey { Measured }
import ./warps { Warp }

// The text has a line for each warp that differs between the plans, with both of its strengths.
pub spec fn tells_each_change(text: [u8], asked: Plan, used: Plan) -> Bool {
  used.warps.size == asked.warps.size and every index, warp in asked.warps {
    if used.warps[index] != warp { text.contains(change_line(warp, used.warps[index].strength)) }
  }
}

spec fn change_line(warp: Warp, now: Int) -> [u8] {
  match warp.kind {
    :swell => "  line {warp.line}: swell from {warp.strength}% to {now}%\n"
    :pinch => "  line {warp.line}: pinch from {warp.strength}% to {now}%\n"
    :ring(_) => "  line {warp.line}: ring from {warp.strength}% to {now}%\n"
    :twist => "  line {warp.line}: twist from {warp.strength} degrees to {now} degrees\n"
  }
}

spec fn lists_changes(text: [u8], warps: [Eased]) -> Bool {
  every eased in warps {
    if eased.strength != eased.asked.strength {
      text.contains(change_line(eased.asked, eased.strength))
    }
  }
}

pub spec fn counts_panels(text: [u8], plan: Plan) -> Bool {
  text.contains("Panels: {plan.tiling().panels().size},")
}

pub spec fn counts_patterns(text: [u8], plan: Plan, patterns: [Pattern]) -> Bool {
  plan.paper is none or text.contains("Patterns: {patterns.size} of {plan.sheets().size} ")
}

pub fn describe(outcome: Outcome, design: Picture, patterns: [Pattern]) -> Text {
  claim lists_changes(result, outcome.warps)
  claim counts_panels(result, outcome.plan)
  claim counts_patterns(result, outcome.plan, patterns)

  plan = outcome.plan
  """
    Wall: {plan.width} x {plan.height} mm, in {design.width} x {design.height()} pixels
    {cell_summary(outcome.cells)}
    {panel_summary(plan)}
    {pattern_summary(plan, patterns)}
    {changes(outcome.warps)}
    {areas(plan, design)}
    """
}

fn changes(warps: [Eased]) -> Text {
  claim lists_changes(result, warps)

  entries = warps.filter_map(eased => change_to(eased))
  if entries.is_empty() { return "No warp was weakened.\n" }
  "Weakened {entries.size} of {warps.size.with_noun("warp", "warps")}:\n{entries.join("")}"
}

fn change_to(eased: Eased) -> Text? {
  claim (result is not none) == (eased.strength != eased.asked.strength)
  claim if result is some(entry) {
    entry.bytes.starts_with(change_line(eased.asked, eased.strength))
  }

  reason = try eased.reason
  warp = eased.asked
  (name, unit) = match warp.kind {
    :swell => ("swell", "%")
    :pinch => ("pinch", "%")
    :ring(_) => ("ring", "%")
    :twist => ("twist", " degrees")
  }

  harm = match reason.fault.flaw {
    :folded => "folded a cell over"
    :narrow(width) => "left a cell {width} mm wide"
    :crushed => "crushed a cell to nothing"
    :merged => "ran two cells of one color together"
    :thin => "drew a cell out thinner than the brush"
  }

  place = "{reason.fault.place.x.to_fixed(0)} {reason.fault.place.y.to_fixed(0)}"
  """
      line {warp.line}: {name} from {warp.strength}{unit} to {eased.strength}{unit}
        at {reason.strength}{unit} it {harm}, near {place}

    """
}

fn cell_summary(cells: [Measured]) -> Text {
  widths = cells.map(each => each.width)
  (some(narrowest), some(widest)) = (widths.min(), widths.max()) else return "Cells: none"
  cut = cells.count(each => each.is_cut)
  scraps = cells.count(each => each.is_scrap)
  ending = if scraps == 0 { "" } else { ", leaving {scraps} too small for the brush" }
  "Cells: {cells.size}, from {narrowest} to {widest} mm wide, of which edges cut {cut}{ending}"
}

fn panel_summary(plan: Plan) -> Text {
  panels = plan.tiling().panels()
  last = panels.last() else panic("a wall has a pixel")
  "Panels: {panels.size}, from A1 at the bottom left to {last.name()}, at zoom {plan.zoom}"
}

// Returns a whole line, or nothing if there's no paper.
fn pattern_summary(plan: Plan, patterns: [Pattern]) -> Text {
  if plan.paper is none { return "" }
  total = plan.sheets().size
  noun = if total == 1 { "sheet" } else { "sheets" }
  pixels = patterns.sum(each => each.sheet.area.width() * each.sheet.area.height())
  area = square_meters(pixels * plan.pixel * plan.pixel)
  "Patterns: {patterns.size} of {total} {noun}, on {area} m2 of paper\n"
}

fn areas(plan: Plan, design: Picture) -> Text {
  var text = "Areas:\n"
  for paint in Paint.all {
    name = if paint == :bare { "openings" } else { "#{codec.hex(plan.palette.color_of(paint))}" }
    pixels = design.count(paint)
    area = square_meters(pixels * plan.pixel * plan.pixel)
    text.add("  {name.pad_end(8)} {area.pad_start(9)} m2 ({pixels.with_noun("pixel", "pixels")})\n")
  }

  text
}

fn square_meters(square_millimeters: Int) -> Text {
  thousandths = (square_millimeters + 500) / 1000
  "{thousandths / 1000}.{(thousandths % 1000).zero_pad(3)}"
}

expect square_meters(12_034_499) == "12.034"
expect square_meters(999_500) == "1.000"
