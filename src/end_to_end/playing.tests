// How a test plays a script. The tests in this folder run the real main on a simulated machine.
import server/scenarios { CommandResult, run_command }
import ../main { with_tool }

// Runs the command on a new machine that has no files.
pub fn run(arguments: Str, input: Str = "") -> CommandResult {
  var outcome = CommandResult {}
  with_tool(() => { outcome = run_command(arguments, input: input) })
  outcome
}

// All that a command prints. It has to succeed.
pub fn output_of(arguments: Str, input: Str = "") -> Text {
  outcome = run(arguments, input)
  expect outcome == CommandResult { stdout: outcome.stdout }
  outcome.stdout
}

pub fn play(script: Str) -> Text { output_of("run -", script) }

pub fn refused(message: Str) -> CommandResult {
  CommandResult { exit_code: 2, stderr: "beds: {message}\n" }
}
