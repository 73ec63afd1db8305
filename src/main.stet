// rebound [--csv | --orders] [--replay FILE [--shift N]] [--seed N] [--draws N] [SCENARIO]
//
// Reads a scenario from the named file, or from standard input if there's none.
import cli
import io
import system
import ./draws
import ./fleet { Fleet }
import ./order_file
import ./planner
import ./replay
import ./report
import ./scenario { Scenario }
import ./schedule { Shift }
import ./warnings

type DrawCount = Int where 1 <= it <= 1000

// Plans a staggered release of air conditioners that avoids a second peak.
data Options {
  file: cli.File?,    // the weather, houses and program limits, as JSON (default: standard input)
  seed: u32 = 1,      // draw another set of houses and occupants
  csv: Bool,          // print only the load in each minute, as CSV
  orders: Bool,       // print only the schedule, as CSV
  replay: cli.File?,  // run the schedule in this CSV file, with no search
  shift: Shift?,      // move the file's orders N minutes later, or earlier if N is negative
  draws: DrawCount?,  // also run the schedule on N seeds, counting up from --seed
}
  where not (orders and csv), "--orders can't be used with --csv",
    not (orders and draws is not none), "--orders can't be used with --draws",
    not (csv and draws is not none), "--draws can't be used with --csv",
    shift is none or replay is not none, "--shift can only be used with --replay",
    Int(seed) + (draws else 1) - 1 <= u32.max_value(), "--draws would go past seed 4294967295"

Options is cli.Cli {
  file as "SCENARIO",
  seed as "--seed N",
  replay as "--replay FILE",
  shift as "--shift N",
  draws as "--draws N"
}

fn Options.seeds_to_draw(self) -> List<u32> {
  List.filled_by(@draws else 0, at => u32(Int(@seed) + at))
}

// The ways that a run can fail. Each one holds the message for the user.
type Failure = invalid_input(Text) | read_failed(Text) | write_failed(Text)

fn read_input(file: cli.File?) -> List<u8> {
  io.reader_or_stdin(file?.path()).read_all() catch e { fail Failure.read_failed("{e}") }
}

// What a run prints, once nothing more can be refused.
data Answer { output: Text, warnings: List<Text> }

fn answer_with_plan(given: Scenario, options: Options) -> Answer {
  plan = planner.plan(Fleet(given, options.seed))
  orders = plan.chosen.orders
  output = if options.orders {
    order_file.text(given, orders)
  } else if options.csv {
    report.plan_csv(plan)
  } else {
    report.plan_text(given, plan, draws.run(given, orders, options.seeds_to_draw()))
  }

  Answer { output, warnings: warnings.for_plan(given, plan) }
}

fn answer_with_replay(given: Scenario, file: [u8], options: Options) -> Answer {
  shift = options.shift else 0
  orders = order_file.parse(file, given, shift) catch e {
    fail Failure.invalid_input("line {e.line} of the orders: {e.problem}")
  }

  output = if options.orders {
    order_file.text(given, orders)
  } else if options.csv {
    report.replay_csv(replay.run(Fleet(given, options.seed), orders))
  } else {
    replayed = replay.run(Fleet(given, options.seed), orders)
    drawn = draws.run(given, orders, options.seeds_to_draw())
    report.replay_text(given, orders, shift, replayed, drawn)
  }

  Answer { output, warnings: warnings.for_replay(given) }
}

fn run(options: Options) {
  input = read_input(options.file)
  given = scenario.parse(input) catch e { fail Failure.invalid_input("{e}") }
  answer = match options.replay {
    some(file) => answer_with_replay(given, read_input(file), options)
    none => answer_with_plan(given, options)
  }

  // Warnings come first, since `| head` may end the run early.
  for warning in answer.warnings {
    Log.line("rebound: warning: {system.unquoted_line(warning)}")
  }

  io.with_stdout(printer => printer(answer.output)) catch e {
    fail Failure.write_failed("the output is incomplete: {e.text()}")
  }
}

// Prints the message on standard error, with any control characters escaped, and returns the code.
fn report_error(exit_code: u8, message: Str) -> u8 {
  io.report(exit_code, "rebound: {system.unquoted_line(message)}")
}

fn main() -> u8 {
  options = cli.read<Options>("rebound", reject_repeats: true) catch e { return cli.report(e) }
  run(options) catch failure {
    return match failure {
      :invalid_input(message) => report_error(1, message)
      :read_failed(message) => report_error(2, message)
      :write_failed(message) => report_error(3, message)
    }
  }

  0
}
