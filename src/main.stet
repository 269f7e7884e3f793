import cli
import io
import system
import ./script
import ./simulation

// Simulates shelters and the readers of their bed count, and prints each range beside the truth.
type Command =
  | run(script: cli.FileOrDash, RunOptions)  // play a script, or - for standard input

data RunOptions {
  seed: Int = 1,  // decides which messages are lost, repeated or delayed
}

Command is cli.Cli
RunOptions is cli.Cli

fn run_script(file: cli.FileOrDash, seed: Int) -> u8 {
  bytes = io.reader_or_stdin(file.path()).read_all() catch e { return refuse("{e}") }
  text = bytes.utf8() else return refuse("the script isn't UTF-8")
  scenario = script.parse(text) catch e { return refuse(e.message) }

  var run = simulation.start(scenario.setup, seed)
  for step in scenario.steps { run.apply(step) }
  run.finish()
  0
}

fn refuse(message: Str) -> u8 { io.report(2, "beds: {system.unquoted_line(message)}") }

fn main() -> u8 {
  command = cli.read<Command>("beds") catch e { return cli.report(e) }
  match command {
    :run(file, options) => run_script(file, options.seed)
  }
}
