import cli
import io
import system
import ./plan { Mistake, Plan }

// Checks the plan of a checkerboard mural.
data Options { plan: cli.File }

Options is cli.Cli { plan as "PLAN" }

fn report_error(exit_code: u8, message: Str) -> u8 {
  io.report(exit_code, "mural: {system.unquoted_line(message)}")
}

fn main() -> u8 {
  options = cli.read<Options>("mural") catch e { return cli.report(e) }
  text = io.read_text(options.plan.path()) catch e { return report_error(2, "{e}") }
  asked = plan.parse(text) catch Mistake(mistake) {
    place = if mistake.line is some(line) { "line {line}: " } else { "" }
    return report_error(1, "{place}{mistake.message}")
  }

  Console.print("Wall: {asked.width} x {asked.height} mm")
  0
}
