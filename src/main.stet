// defects --tolerance MM FILE...
//
// Reads a bridge's inspection files, and prints the history of each defect.
import cli
import io
import system
import ./inspections
import ./report
import ./series { InspectionFile }
import ./stretches { Millimetres }
import ./tracking

type Files = List<cli.File> where it.size > 0

// Follows cracks and corrosion through a bridge's inspection files, given in any order.
data Options {
  files: Files,
  tolerance: Millimetres,  // how far two records of one position may differ, in mm
}

Options is cli.Cli { files as "FILE", tolerance as "-t --tolerance MM" }

// The ways that a run can fail. Each one holds the message for the user.
type Failure = invalid_input(Text) | read_failed(Text) | write_failed(Text)

fn read_inspection(file: cli.File) -> InspectionFile {
  claim if succeeds { result.inspection.has_distinct_elements() }

  text = io.read_text(file.path()) catch e { fail Failure.read_failed(e.unquoted()) }
  inspection = inspections.parse(text) catch mistake {
    fail Failure.invalid_input("{file.text()}:{mistake.line_number}: {mistake.problem.message}")
  }

  InspectionFile { name: file.text(), inspection }
}

fn run(options: Options) {
  files = options.files.map(read_inspection)

  // Without this step, the proof that `track` may be called needs a long search.
  prove every file in files { file.inspection.has_distinct_elements() }
  ordered = series.in_order(files) catch conflict { fail Failure.invalid_input(conflict.message()) }
  output = report.render(ordered, options.tolerance, tracking.track(ordered, options.tolerance))
  io.with_stdout(add => add(output)) catch e {
    fail Failure.write_failed("the report is incomplete: {e.text()}")
  }
}

// Prints the message on standard error, with any control characters escaped, and returns the code.
fn report_error(exit_code: u8, message: Str) -> u8 {
  io.report(exit_code, "defects: {system.unquoted_line(message)}")
}

fn main() -> u8 {
  options = cli.read<Options>("defects") catch e { return cli.report(e) }
  run(options) catch failure {
    return match failure {
      :invalid_input(message) => report_error(1, message)
      :read_failed(message) => report_error(2, message)
      :write_failed(message) => report_error(3, message)
    }
  }

  0
}
