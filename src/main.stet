// work-location TABLES CASE [--json]
//
// Reads the two JSON files, passes them to the library, and prints its report.
import cli
import io
import json { Json }
import system
import ./inputs { Case, Tables }
import ./summary
import ../work_location

// Reallocates pay and withholding after an employee's travel history is corrected.
data Options {
  tables: cli.File,  // the company's thresholds, rates, credits and policy
  case: cli.File,    // one employee's calendar and payments
  as_json: Bool,     // print the report as JSON
}

Options is cli.Cli { tables as "TABLES", case as "CASE", as_json as "--json" }

type Failure = refused(Text) | read_failed(Text) | write_failed(Text)

// Unknown names are refused, since a misspelled one would quietly leave a default in force.
fn load<T: Json + Owned>(file: cli.File) -> T {
  contents = io.read(file.path()) catch e { fail Failure.read_failed("{e}") }
  json.decode_strict<T>(contents) catch e { fail Failure.refused("{file.text()}: {e}") }
}

fn run(options: Options) {
  tables = load<Tables>(options.tables)
  case = load<Case>(options.case)
  report = work_location.correct(tables, case) catch problem { fail Failure.refused("{problem}") }
  output = if options.as_json {
    json.pretty(json.encode(report)) + "\n"
  } else {
    summary.text(report)
  }

  io.with_stdout(printer => printer(output)) catch e {
    fail Failure.write_failed("the output is incomplete: {e.text()}")
  }
}

fn report_error(exit_code: u8, message: Str) -> u8 {
  io.report(exit_code, "work-location: {system.unquoted_line(message)}")
}

fn main() -> u8 {
  options = cli.read<Options>("work-location") catch e { return cli.report(e) }
  run(options) catch failure {
    return match failure {
      :refused(message) => report_error(1, message)
      :read_failed(message) => report_error(2, message)
      :write_failed(message) => report_error(3, message)
    }
  }

  0
}
