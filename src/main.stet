import cli
import io
import system
import ./generator { Generator }
import ./network { Conditions, Delay, Percent }
import ./register { Beds }
import ./script
import ./simulation

// Simulates shelters and the readers of their bed count, and prints each range beside the truth.
type Command =
  | run(script: cli.FileOrDash, RunOptions)  // play a script, or - for standard input
  | random(RandomOptions)  // make up arrivals, outages and shifts, and then let them settle

data RunOptions {
  seed: Int = 1,  // decides which messages are lost, repeated or delayed
}

// Each needs a bed of every tolerance, so there can be no more than the largest one.
type ShelterCount = Int where 1 <= it <= 1_000_000

data RandomOptions {
  seed: Int = 1,                      // the same seed gives the same run
  ticks: Size = 30,                   // how long the trouble lasts
  shelters: ShelterCount = 3,         // how many shelters there are
  tolerances: List<Beds> = [12, 30],  // one for each reader (12 and 30 by default)
  loss: Percent = 20,                 // the percentage of messages that are lost
  repeats: Percent = 10,              // the percentage of messages that are sent twice
  delay: Delay = 3,                   // the most ticks that a message takes
  lend: Bool,                         // have every reader lend share to where people are waiting
}
  where tolerances.all(tolerance => tolerance >= shelters),
    "give each reader a --tolerance of at least --shelters"

Command is cli.Cli
RunOptions is cli.Cli
RandomOptions is cli.Cli { tolerances as "--tolerance" }

fn run_script(file: cli.FileOrDash, seed: Int) -> u8 {
  bytes = io.reader_or_stdin(file.path()).read_all() catch e { return refuse("{e}") }
  text = bytes.utf8() else return refuse("the script isn't UTF-8")
  scenario = script.parse(text) catch e { return refuse(e.message) }

  var run = simulation.start(scenario.setup, seed)
  for step in scenario.steps { run.apply(step) }
  run.finish()
  0
}

fn run_random(options: RandomOptions) -> u8 {
  var generator = Generator.new(options.shelters, options.tolerances, options.seed)
  var run = simulation.start(generator.setup, options.seed)
  run.set_conditions(Conditions {
    loss: options.loss,
    repeats: options.repeats,
    max_delay: options.delay,
  })

  if options.lend {
    for reader in 0..options.tolerances.size { run.apply(:lend(reader, true)) }
  }

  for _ in 0..options.ticks {
    for step in generator.next_steps() { run.apply(step) }
  }

  run.apply(:show)
  run.apply(:settle)
  run.finish()
  0
}

fn refuse(message: Str) -> u8 { io.report(2, "beds: {system.unquoted_line(message)}") }

fn main() -> u8 {
  command = cli.read<Command>("beds") catch e { return cli.report(e) }
  match command {
    :run(file, options) => run_script(file, options.seed)
    :random(options) => run_random(options)
  }
}
