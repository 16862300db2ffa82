// wetsize STUDIO [--out FILE]
//
// Reads a studio's file, prints a measuring card for each piece, and saves its templates.
import cli
import io
import system
import ./booklet { booklet }
import ./plan { plan }
import ./report { report }
import ./studio

// Works back from finished pots to their wet and trimming sizes, and prints a card for each.
data Options {
  studio: cli.File,  // the JSON file that describes the clays and forms
  out: cli.File?,    // also save the cards and full-size templates, as an HTML page to print
}

Options is cli.Cli { studio as "STUDIO", out as "-o --out FILE" }

data WouldOverwriteStudio {}

fn run(options: Options) {
  // Nothing is saved unless every piece can be made.
  claim before io.save(_, _) { plan returned _ }

  // What's saved and printed is the plan for the studio that was read, with that studio's waste and
  // its scale's step.
  claim before io.save(_, page) {
    last studio.read returned given
      and last plan(planned) returned made
      and identical(planned, given)
      and page == booklet(made, given.weighing()).text().bytes
  }

  claim before io.write_stdout(cards) {
    last studio.read returned given
      and last plan(planned) returned made
      and identical(planned, given)
      and cards == report(made, given.weighing()).bytes
  }

  source = options.studio.path()
  described = studio.read(io.read_text(source))
  sets = plan(described)
  weighing = described.weighing()
  if options.out is some(out) {
    if io.is_same_file(source, out.path()) { fail WouldOverwriteStudio {} }
    io.save(out.path(), booklet(sets, weighing).text())
  }

  io.write_stdout(report(sets, weighing))
}

fn report_error(exit_code: u8, message: Str) -> u8 {
  io.report(exit_code, "wetsize: {system.unquoted_line(message)}")
}

fn main() -> u8 {
  options = cli.read<Options>("wetsize") catch e { return cli.report(e) }
  run(options) catch failure {
    return match failure {
      studio.Mistake(mistake) => report_error(1, mistake.message)
      WouldOverwriteStudio(_) => report_error(2, "--out names the studio's own file")
      io.Error(problem) => report_error(2, "{problem}")
    }
  }

  0
}
