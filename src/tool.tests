// Helpers for the tests that run the real main, on a simulated machine.
import server/scenarios { CommandResult, run_command }
import ./main

// Runs a test's commands on a machine that has these files, each with its name.
pub fn with_tool(files: [(Str, [u8])] = [], scene: fn()) {
  scenarios.run(main.main, autostart: false, files: files, scene)
}

// Runs one command, with the plan on standard input.
pub fn run_on(plan: Str, options: Str = "") -> CommandResult {
  var ran = CommandResult { exit_code: 0 }
  with_tool(() => { ran = run_command(options, input: plan) })
  ran
}

// Each line, without the spaces that line up its columns.
pub fn words_by_line(text: Str) -> List<Text> {
  text.lines().map(line => line.words().list().join(" "))
}

// The first destination's row, with one space between its words.
pub fn first_row(plan: Str, options: Str = "") -> Text {
  words_by_line(run_on(plan, options).stdout)[3]
}

pub fn refusal(message: Str) -> CommandResult {
  CommandResult { exit_code: 2, stderr: "aisles: {message}\n" }
}

// A mistake on the command line also points to the help.
pub fn refusal_with_help(message: Str) -> CommandResult { refusal("{message} (see --help)") }
