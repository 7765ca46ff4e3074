// aisles [PLAN] [--width WIDTH] [--no-maps] [--tables] [--failures]
//
// Exits with 0 if every destination passes, 1 if any fails, 2 if the plan or the command line can't
// be used, and 3 if output was lost.
import cli
import io
import system
import ./plan
import ./text_map
import ./report
import ./survey { Survey }
import ./width_option { RequiredWidth, default_width }

// Finds the widest round footprint that can get from a hall's entrance to each destination, and the
// gaps that set the limit. It reads standard input if there's no PLAN.
// WIDTH is in centimeters, or in inches as in 36in. The report's widths are in the same unit.
data Options {
  file: cli.File?,
  // the width that every destination needs
  width: RequiredWidth = default_width,
  no_maps: Bool,   // list the barriers without drawing them
  tables: Bool,    // make every table that has chairs a destination
  failures: Bool,  // print only the destinations that fail, and their barriers
}

Options is cli.Cli { file as "PLAN", width as "-w --width WIDTH" }

// The ways that a run can fail. Each one holds the message for the user.
type Failure = bad_input(Text) | write_failed(Text)

fn read_plan(file: cli.File?, every_seated_table: Bool) -> plan.Plan {
  input = io.reader_or_stdin(file?.path()).read_all() catch e { fail Failure.bad_input("{e}") }
  plan.parse(input, every_seated_table) catch mistake {
    place = mistake.line_number.map(number => "line {number}: ") else ""
    fail Failure.bad_input("{place}{mistake.problem.message}")
  }
}

// Returns whether every destination passes.
fn run(options: Options) -> Bool {
  floor = read_plan(options.file, options.tables)
  required = options.width.length
  found = Survey(floor, required.unit)
  io.with_stdout(print => {
    print(report.summary(floor, found, required, options.failures))
    for number in 0..found.barriers.size {
      // The destinations behind a barrier all have its width, so they pass or fail together.
      if options.failures and found.barriers[number].width.is_at_least(required) { continue }
      print("\n" + report.barrier_details(floor, found, number, required.unit))
      if not options.no_maps { print("\n" + text_map.draw(floor, found, number)) }
    }
  }) catch e {
    fail Failure.write_failed("the output is incomplete: {e}")
  }

  found.failure_count(required) == 0
}

// Prints the message on standard error, with any control characters escaped, and returns the code.
fn report_error(exit_code: u8, message: Str) -> u8 {
  io.report(exit_code, "aisles: {system.unquoted_line(message)}")
}

// A loose unit is reported before any other mistake, since it may be why there are too many
// arguments. `--help` still wins, because `cli.read` ends the program once it has printed that.
fn read_options() -> Options {
  loose_unit = width_option.loose_unit_error("aisles", Env.args())
  options = cli.read<Options>("aisles") catch mistake { fail loose_unit else mistake }
  if loose_unit is some(mistake) { fail mistake }
  options
}

fn main() -> u8 {
  options = read_options() catch e { return cli.report(e) }
  all_pass = run(options) catch failure {
    return match failure {
      :bad_input(message) => report_error(2, message)
      :write_failed(message) => report_error(3, message)
    }
  }

  if all_pass { 0 } else { 1 }
}
