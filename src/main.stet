import cli
import io
import system
import ./easing
import ./output { Format }
import ./patterns
import ./picture
import ./plan { Mistake }
import ./report

// Designs the checkerboard mural that PLAN describes, and saves it in FOLDER.
data Options {
  plan: cli.File,
  folder: cli.File,
  format: Format = :svg,  // the format of the design and its panels
}

Options is cli.Cli { plan as "PLAN", folder as "FOLDER", format as "--format" }

type Failure = bad_plan(Mistake) | unusable_input(Text)

fn run(options: Options) {
  // What's handed over to be saved is the eased plan's design, and patterns and a report to match.
  claim before output.save(_, _, used, design, drawn, summary) {
    any easing.ease(asked) returned outcome {
      (any plan.parse returned parsed { parsed == asked })
        and used == outcome.plan
        and design.shows(used)
        and report.tells_each_change(summary, asked, used)
        and report.counts_panels(summary, used)
        and patterns.are_for(drawn, used, design)
        and report.counts_patterns(summary, used, drawn)
    }
  }

  // That same report is printed.
  claim if succeeds {
    any output.save(_, _, _, _, _, summary) returned _ { io.printed() == summary.bytes }
  }

  file = options.plan.path()
  folder = folder_path(options.folder)
  text = io.read_text(file) catch e { fail Failure.unusable_input("{e}") }
  asked = plan.parse(text) catch Mistake(mistake) { fail Failure.bad_plan(mistake) }
  if output.would_replace(folder, file) {
    fail Failure.unusable_input("the mural's files would replace the plan")
  }

  outcome = easing.ease(asked)
  design = picture.paint_wall(outcome.plan, outcome.traced)
  drawn = patterns.draw(outcome.plan, outcome.traced, design)
  summary = report.describe(outcome, design, drawn)
  output.save(folder, options.format, outcome.plan, design, drawn, summary)
  io.write_stdout(summary)
}

// Inside a Path, "/./" marks where the names that came from data begin, so that they can't leave
// the folder before it. Adding a slash to the Path "out/.", as saving does to lock the folder,
// would spell that marker by accident, and make the Path invalid. If the slash is added to what the
// user typed, it's read as plain "out/". Other names are left as they are, since messages quote
// them.
fn folder_path(folder: cli.File) -> Path {
  typed = folder.setting()
  if typed.ends_with("/.") { "{typed}/" } else { folder.path() }
}

fn report_error(exit_code: u8, message: Str) -> u8 {
  io.report(exit_code, "mural: {system.unquoted_line(message)}")
}

fn main() -> u8 {
  options = cli.read<Options>("mural") catch e { return cli.report(e) }
  run(options) catch e {
    return match e {
      Failure(:bad_plan(mistake)) => {
        place = if mistake.line is some(line) { "line {line}: " } else { "" }
        report_error(1, "{place}{mistake.message}")
      }
      Failure(:unusable_input(message)) => report_error(2, message)
      io.Error(error) => report_error(3, "{error}")
    }
  }

  0
}
