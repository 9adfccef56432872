import cli
import io
import system
import ./easing
import ./picture
import ./plan { Mistake }
import ./ppm
import ./report

// Designs the checkerboard mural that PLAN describes, and saves it in FOLDER.
data Options { plan: cli.File, folder: cli.File }

Options is cli.Cli { plan as "PLAN", folder as "FOLDER" }

fn report_error(exit_code: u8, message: Str) -> u8 {
  io.report(exit_code, "mural: {system.unquoted_line(message)}")
}

fn main() -> u8 {
  options = cli.read<Options>("mural") catch e { return cli.report(e) }
  text = io.read_text(options.plan.path()) catch e { return report_error(2, "{e}") }
  asked = plan.parse(text) catch Mistake(mistake) {
    place = if mistake.line is some(line) { "line {line}: " } else { "" }
    return report_error(1, "{place}{mistake.message}")
  }

  outcome = easing.ease(asked)
  design = picture.paint_wall(outcome.plan, outcome.traced)
  folder = options.folder.path()
  {
    io.make_folders(folder)
    io.save_with("{folder}/design.ppm", add => ppm.write(design, asked.palette, 1, add))
    for panel in asked.tiling().panels() {
      io.save_with("{folder}/panel-{panel.name()}.ppm", add => {
        ppm.write(design.crop(panel.area), asked.palette, asked.zoom, add)
      })
    }

    io.write_stdout(report.describe(outcome, design))
  } catch e {
    return report_error(3, "{e}")
  }

  0
}
