// Saves a mural's files in a folder.
import io
import ./picture { Picture }
import ./plan { Plan }
import ./ppm
import ./svg

pub type Format = svg | ppm

pub fn save(folder: Path, format: Format, plan: Plan, design: Picture) {
  io.make_folders(folder)
  io.save_with("{folder}/design.{format.name}", add => match format {
    :svg => add(svg.design(plan, design))
    :ppm => ppm.write(design, plan.palette, 1, add)
  })

  io.save("{folder}/key.svg", svg.key(plan, design))
  for panel in plan.tiling().panels() {
    part = design.crop(panel.area)
    io.save_with("{folder}/panel-{panel.name()}.{format.name}", add => match format {
      :svg => add(svg.sheet(plan, panel, part))
      :ppm => ppm.write(part, plan.palette, plan.zoom, add)
    })
  }
}
