// The command: it reads a description, and writes what the other modules make of it.
import cli
import io
import system
import ./pipeline
import ./report
import ./route { Route }

const exit_bad_input: u8 = 2
const exit_output_lost: u8 = 3

// Finds the shortest valve closing time that keeps a pipeline within its pressure limits.
data Options {
  file: cli.FileOrDash,  // the pipeline's description in JSON, or - for standard input
}

Options is cli.Cli { file as "FILE" }

fn complain(exit_code: u8, message: Str) -> u8 {
  io.report(exit_code, "hammer: {system.unquoted_line(message)}")
}

fn main() -> u8 {
  options = cli.read<Options>("hammer") catch e { return cli.report(e) }
  line = pipeline.parse(io.reader_or_stdin(options.file.path()).read_all()) catch e {
    return complain(exit_bad_input, "{e}")
  }

  route = Route(line) catch e { return complain(exit_bad_input, "{e}") }
  io.write_stdout(report.cells(line, route.grid)) catch e {
    return complain(exit_output_lost, "the report is incomplete: {e}")
  }

  0
}
