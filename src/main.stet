// The command: it reads a description, and writes what the other modules make of it.
import cli
import cores
import io
import system
import ./picture_file
import ./pipeline { Bar, PositiveBar }
import ./report
import ./route { Route }
import ./study { Study }
import ./svg_plot
import ./text_plot

const exit_none_safe: u8 = 1
const exit_bad_input: u8 = 2
const exit_output_lost: u8 = 3
const exit_rough_look: u8 = 4

// Finds the shortest valve closing time that keeps a pipeline within its pressure limits.
data Options {
  file: cli.FileOrDash,    // the pipeline's description in JSON, or - for standard input
  plot_all: Bool,          // print a plot for every closing time, and not just one
  plot_top: PositiveBar?,  // end each pressure plot at BAR, or at its peak if that's higher
  svg: cli.File?,          // also save a picture of every closing time
}

Options is cli.Cli {
  file as "FILE", plot_top as "--plot-top BAR", svg as "--svg OUT"
}

fn complain(exit_code: u8, message: Str) -> u8 {
  io.report(exit_code, "hammer: {system.unquoted_line(message)}")
}

fn read_and_study(options: Options) -> Study {
  // The study is of the description that was read.
  claim if succeeds {
    any pipeline.parse(_) returned line { identical(result.route.line, line) }
  }

  // If a job has a notice, that's printed before its runs start.
  claim before Study.new(_, _) {
    report.slow_notice(_, _) returned none or io.print_error(_) called
  }

  if options.svg is some(picture) { picture_file.check(picture.path()) }
  line = pipeline.parse(io.reader_or_stdin(options.file.path()).read_all())
  route = Route(line)
  study.check_start(route)  // A job that will be refused isn't announced.
  if report.slow_notice(line, route.grid) is some(notice) { io.print_error("hammer: {notice}") }
  Study(route, cores.count())
}

// Unless `plot_all` is set, this plots only the shortest run that passes, or else the longest.
fn full_report(study: Study, plot_all: Bool, top_bar: Bar?) -> Text {
  // No option for the plots changes the advice or its cautions.
  claim result.ends_with(report.recommendation(study))

  setup = report.cells(study.route.line, study.route.grid) + report.throttling(study.route)
  var parts: List<Text> = [setup, report.runs(study)]
  featured = study.shortest_passing() else (study.runs.size - 1)
  for index, run in study.runs {
    if plot_all or index == featured { parts.push(text_plot.plot(study.route, run, top_bar)) }
  }

  parts.push(report.recommendation(study))
  parts.join("\n")
}

fn main() -> u8 {
  // Once it has a study, it never exits with 0 if no time will do, or with 1 if one will.
  claim every read_and_study(_) returned study {
    if study.recommended is none { result != 0 } else { result != exit_none_safe }
  }

  // A rough look says neither that a time will do nor that none will, and no other study is one.
  claim every read_and_study(_) returned study {
    if study.route.grid.is_coarse { result > 1 } else { result != exit_rough_look }
  }

  // It never exits with 0 or 1 after refusing the description, or without reading it.
  claim cli.read<Options>(_) called
  claim after cli.read<Options>(_) returned _ { result > 1 or read_and_study(_) returned _ }

  options = cli.read<Options>("hammer") catch e { return cli.report(e) }
  study = read_and_study(options) catch e { return complain(exit_bad_input, "{e}") }
  io.write_stdout(full_report(study, options.plot_all, options.plot_top)) catch e {
    return complain(exit_output_lost, "the report is incomplete: {e}")
  }

  if options.svg is some(picture) {
    picture_file.save(picture.path(), svg_plot.plot(study, options.plot_top)) catch e {
      return complain(exit_output_lost, "the picture wasn't saved: {e}")
    }
  }

  if study.route.grid.is_coarse { return exit_rough_look }
  if study.recommended is none { exit_none_safe } else { 0 }
}
