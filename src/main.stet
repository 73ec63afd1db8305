// rebound [--csv | --orders] [--seed N] [SCENARIO]
//
// Reads a scenario from the named file, or from standard input if there's none.
import cli
import io
import system
import ./fleet { Fleet }
import ./order_file
import ./planner
import ./report
import ./scenario

// Plans a staggered release of air conditioners that avoids a second peak.
data Options {
  file: cli.File?,  // the weather, houses and program limits, as JSON (default: standard input)
  seed: u32 = 1,    // draw another set of houses and occupants
  csv: Bool,        // print only the load in each minute, as CSV
  orders: Bool,     // print only the plan's schedule, as CSV
} where not (orders and csv), "--orders can't be used with --csv"

Options is cli.Cli { file as "SCENARIO", seed as "--seed N" }

// The ways that a run can fail. Each one holds the message for the user.
type Failure = invalid_scenario(Text) | read_failed(Text) | write_failed(Text)

fn read_input(file: cli.File?) -> List<u8> { io.reader_or_stdin(file?.path()).read_all() }

fn run(options: Options) {
  input = read_input(options.file) catch e { fail Failure.read_failed("{e}") }
  given = scenario.parse(input) catch e { fail Failure.invalid_scenario("{e}") }
  plan = planner.plan(Fleet(given, options.seed))
  output = if options.orders {
    order_file.text(given, plan.chosen.orders)
  } else if options.csv {
    report.csv(plan)
  } else {
    report.text(given, plan)
  }

  io.with_stdout(printer => printer(output)) catch e {
    fail Failure.write_failed("the output is incomplete: {e.text()}")
  }
}

// Prints the message on standard error, with any control characters escaped, and returns the code.
fn report_error(exit_code: u8, message: Str) -> u8 {
  io.report(exit_code, "rebound: {system.unquoted_line(message)}")
}

fn main() -> u8 {
  options = cli.read<Options>("rebound") catch e { return cli.report(e) }
  run(options) catch failure {
    return match failure {
      :invalid_scenario(message) => report_error(1, message)
      :read_failed(message) => report_error(2, message)
      :write_failed(message) => report_error(3, message)
    }
  }

  0
}
