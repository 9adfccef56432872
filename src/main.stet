import cli
import io
import system
import ./easing
import ./output { Format }
import ./picture
import ./plan { Mistake }
import ./report

// Designs the checkerboard mural that PLAN describes, and saves it in FOLDER.
data Options {
  plan: cli.File,
  folder: cli.File,
  format: Format = :svg,  // the format of the design and its panels
}

Options is cli.Cli { plan as "PLAN", folder as "FOLDER", format as "--format" }

fn report_error(exit_code: u8, message: Str) -> u8 {
  io.report(exit_code, "mural: {system.unquoted_line(message)}")
}

fn main() -> u8 {
  options = cli.read<Options>("mural") catch e { return cli.report(e) }
  text = io.read_text(options.plan.path()) catch e { return report_error(2, "{e}") }
  asked = plan.parse(text) catch Mistake(mistake) {
    place = if mistake.line is some(line) { "line {line}: " } else { "" }
    return report_error(1, "{place}{mistake.message}")
  }

  outcome = easing.ease(asked)
  design = picture.paint_wall(outcome.plan, outcome.traced)
  {
    output.save(options.folder.path(), options.format, outcome.plan, design)
    io.write_stdout(report.describe(outcome, design))
  } catch e {
    return report_error(3, "{e}")
  }

  0
}
