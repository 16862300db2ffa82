// wetsize STUDIO
//
// Reads a studio's file, and prints a measuring card for each piece.
import cli
import io
import system
import ./plan { plan }
import ./report { report }
import ./studio

// Works back from finished pots to their wet and trimming sizes.
data Options {
  studio: cli.File,  // the JSON file that describes the clays and forms
}

Options is cli.Cli { studio as "STUDIO" }

fn run(options: Options) {
  described = studio.read(io.read_text(options.studio.path()))
  sets = plan(described)
  io.write_stdout(report(sets, described.waste_percent.units))
}

fn report_error(exit_code: u8, message: Str) -> u8 {
  io.report(exit_code, "wetsize: {system.unquoted_line(message)}")
}

fn main() -> u8 {
  options = cli.read<Options>("wetsize") catch e { return cli.report(e) }
  run(options) catch failure {
    return match failure {
      studio.Mistake(mistake) => report_error(1, mistake.message)
      io.Error(problem) => report_error(2, "{problem}")
    }
  }

  0
}
