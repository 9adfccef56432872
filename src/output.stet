// Saves a mural's files in a folder.
import io
import ./paper { least_overlap }
import ./pattern_svg
import ./patterns { Pattern }
import ./picture { Picture }
import ./plan { Plan, max_length }
import ./ppm
import ./svg
import ./tiles { Tile }

pub type Format = svg | ppm

const report_name = "report.txt"

// A wall has up to this many each way. The smallest sheet is two overlaps long, and adds one.
const most_sheets = max_length / least_overlap - 1

// Replaces the mural in the folder. The old one is removed first, so that panels of two designs are
// never mixed. The report goes first and comes last, so a folder that has one is complete.
pub fn save(
  folder: Path,
  format: Format,
  plan: Plan,
  design: Picture,
  patterns: [Pattern],
  report: Str,
) {
  // Every panel is saved, and nothing is removed once one has been.
  claim if succeeds {
    every panel in plan.tiling().panels() {
      save_panel(folder, format, plan, design, panel) returned _
    }
  }

  claim before io.remove(_, _) { save_panel never called }

  // The same goes for the patterns, and no other is saved.
  claim if succeeds {
    every pattern in patterns { save_pattern(folder, plan, pattern) returned _ }
  }

  claim before save_pattern(_, _, saved) {
    any pattern in patterns { identical(pattern, saved) }
  }

  claim before io.remove(_, _) { save_pattern never called }

  io.make_folders(folder)
  _lock = io.lock("{folder}/")
  io.remove("{folder}/{report_name}")
  for name in mural_files(folder) { io.remove("{folder}/{name}") }
  save_pictures(folder, format, plan, design)
  save_patterns(folder, plan, design, patterns)
  io.save("{folder}/{report_name}", report)
}

// Returns true if saving a mural in the folder would destroy this file.
pub fn would_replace(folder: Path, file: Path) -> Bool {
  if not io.exists(folder) { return false }
  mural_files(folder).any(name => io.is_same_file("{folder}/{name}", file))
}

fn mural_files(folder: Path) -> List<Text> {
  io.list_names(folder).filter(name => is_mural_file(name))
}

fn is_mural_file(name: Str) -> Bool {
  if name == report_name or name == "key.svg" { return true }
  (stem, some(extension)) = name.cut('.') else return false
  if Format.from_name(extension) is none { return false }
  if stem.strip_prefix("pattern-") is some(sheet) {
    return extension == "svg" and (sheet == "key" or tiles.is_name(sheet, most_sheets))
  }

  panel = stem.strip_prefix("panel-") else return stem == "design"
  tiles.is_name(panel, max_length)  // A panel is at least a millimeter.
}

expect ["design.ppm", "panel-A1.svg", "panel-AB12.ppm"].all(name => is_mural_file(name))

expect not ["design.png", "design.svg.bak", "panel-A.svg", "panel-1.svg", "panel-A1-final.svg"].any(
  name => is_mural_file(name)
)

fn save_pictures(folder: Path, format: Format, plan: Plan, design: Picture) {
  io.save_with("{folder}/design.{format.name}", add => match format {
    :svg => add(svg.design(plan, design))
    :ppm => ppm.write(design, plan.palette, 1, add)
  })

  io.save("{folder}/key.svg", svg.key(plan, design))
  for panel in plan.tiling().panels() { save_panel(folder, format, plan, design, panel) }
}

fn save_panel(folder: Path, format: Format, plan: Plan, design: Picture, panel: Tile) {
  claim if succeeds { io.save_with(panel_path(folder, format, panel)) returned _ }

  // It's drawn from its own part of the design.
  claim before svg.enlarged_panel(_, drawn, picture) {
    drawn == panel and picture == design.crop(panel.area)
  }

  claim before ppm.write(picture, _, _, _) { picture == design.crop(panel.area) }

  part = design.crop(panel.area)
  io.save_with(panel_path(folder, format, panel), add => match format {
    :svg => add(svg.enlarged_panel(plan, panel, part))
    :ppm => ppm.write(part, plan.palette, plan.zoom, add)
  })
}

fn panel_path(folder: Path, format: Format, panel: Tile) -> Path {
  "{folder}/panel-{panel.name()}.{format.name}"
}

fn save_patterns(folder: Path, plan: Plan, design: Picture, patterns: [Pattern]) {
  if plan.paper is some(paper) {
    sheets = patterns.map(pattern => pattern.sheet)
    io.save("{folder}/pattern-key.svg", svg.pattern_key(plan, design, paper, sheets))
  }

  for pattern in patterns { save_pattern(folder, plan, pattern) }
}

fn save_pattern(folder: Path, plan: Plan, pattern: Pattern) {
  claim if succeeds { io.save(pattern_path(folder, pattern.sheet)) returned _ }

  io.save(pattern_path(folder, pattern.sheet), pattern_svg.draw(pattern, plan.pixel))
}

fn pattern_path(folder: Path, sheet: Tile) -> Path { "{folder}/pattern-{sheet.name()}.svg" }
