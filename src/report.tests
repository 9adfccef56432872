import ./samples { Sample }

test "each entry ends with the reason that easing gave" (sample: Sample) {
  for eased in easing.ease(sample.plan()).warps {
    reason = eased.reason else continue
    unit = if eased.asked.kind == :twist { " degrees" } else { "%" }
    harm = match reason.fault.flaw {
      :folded => "folded a cell over"
      :narrow(width) => "left a cell {width} mm wide"
      :crushed => "crushed a cell to nothing"
      :merged => "ran two cells of one color together"
      :thin => "drew a cell out thinner than the brush"
    }

    entry = change_to(eased) else panic("a changed warp has an entry")
    (_, some(place)) = entry.cut_text("\n    at {reason.strength}{unit} it {harm}, near ")
      else panic("{entry} has the wrong reason")
    [some(x), some(y)] = place.words().map(word => word.to_float()) else panic("there's no place")
    expect x.is_near(reason.fault.place.x, 0.5) and y.is_near(reason.fault.place.y, 0.5)
  }
}
