// terrain-paint WORLD OUT
//
// Exits with 1 if there are conflicts, 2 for a bad input, and 3 if the output can't be written.
import cli
import io
import system
import ./job
import ./world { BadInput }

// Paints a world's ground from its rules and its artists' strokes.
data Options {
  world: cli.File,  // the folder that has rules.txt, the grids and strokes/
  out: cli.File,    // the folder to write to
}

Options is cli.Cli { world as "WORLD", out as "OUT" }

fn report_error(exit_code: u8, message: Str) -> u8 {
  io.report(exit_code, "terrain-paint: {system.unquoted_line(message)}")
}

pub fn main() -> u8 {
  options = cli.read<Options>("terrain-paint") catch e { return cli.report(e) }
  report = job.run(options.world.path(), options.out.path()) catch e {
    return match e {
      BadInput(bad) => report_error(2, bad.message)
      io.Error(error) => report_error(3, error.unquoted())
    }
  }

  io.write_stdout("{report.summary()}\n") catch e { return report_error(3, e.unquoted()) }
  if report.has_conflicts() { 1 } else { 0 }
}
