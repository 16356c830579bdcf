// The command: it reads a description, and writes what the other modules make of it.
import cli
import io
import system
import ./pipeline
import ./report
import ./route { Route }
import ./study { Study }

const exit_none_safe: u8 = 1
const exit_bad_input: u8 = 2
const exit_output_lost: u8 = 3

// Finds the shortest valve closing time that keeps a pipeline within its pressure limits.
data Options {
  file: cli.FileOrDash,  // the pipeline's description in JSON, or - for standard input
}

Options is cli.Cli { file as "FILE" }

fn complain(exit_code: u8, message: Str) -> u8 {
  io.report(exit_code, "hammer: {system.unquoted_line(message)}")
}

fn read_and_study(file: cli.FileOrDash) -> Study {
  Study(Route(pipeline.parse(io.reader_or_stdin(file.path()).read_all())))
}

fn main() -> u8 {
  options = cli.read<Options>("hammer") catch e { return cli.report(e) }
  study = read_and_study(options.file) catch e { return complain(exit_bad_input, "{e}") }
  parts = [
    report.cells(study.route.line, study.route.grid),
    report.runs(study),
    report.recommendation(study),
  ]

  io.write_stdout(parts.join("\n")) catch e {
    return complain(exit_output_lost, "the report is incomplete: {e}")
  }

  if study.recommended is none { exit_none_safe } else { 0 }
}
