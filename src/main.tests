// These tests run the real main on a simulated machine. end_to_end/ has more, by subject.
import server/scenarios { CommandResult, run_command, write_file }
import ./end_to_end/openings { four_shelters, two_shelters_one_nearly_empty, two_tiny_shelters }
import ./end_to_end/playing { output_of, refused, run }
import ./end_to_end/rows { expect_rules_hold, rows_of }

const storm_script: [u8] = embed "../examples/storm.txt"
const storm_output: [u8] = embed "../examples/storm.out"

pub fn with_tool(scene: fn()) { scenarios.run(main, autostart: false, scene) }

test "the example prints what it's said to" with scenarios {
  with_tool(() => {
    write_file("storm.txt", storm_script)
    expect run_command("run storm.txt") == CommandResult { stdout: storm_output.utf8_lossy() }
  })
}

test "a script that can't be read is refused before anything runs" with scenarios {
  expect run("run x") == refused("\"x\": no such file or folder")
  expect run("run -", two_tiny_shelters + "tick\ncut r")
    == refused("line 5: expected a shelter, but found \"r\"")
  with_tool(() => {
    write_file("binary", [u8(255)])
    expect run_command("run binary") == refused("the script isn't UTF-8")
  })
}

test "a shift from a shelter to itself is a mistake in the script" with scenarios {
  steps = each(
    "arrive west 2\nshift county 2 from west to west",
    "arrive west 2\nshift county 4 from west to west",
    "crash county\nshift county 0 from north to north",
  )
  expect run("run -", four_shelters + steps)
    == refused("line 7: a shift can't be from a shelter to itself")
}

test "a lend step needs a reader, and on or off" with scenarios {
  expect run("run -", four_shelters + "arrive north 3\nlend county yes")
    == refused("line 7: expected lend READER on|off, but found \"lend county yes\"")
  expect run("run -", four_shelters + "lend north on")
    == refused("line 6: expected a reader, but found \"north\"")
}

test "a recount needs a shelter, and a figure within its beds" with scenarios {
  setup = two_shelters_one_nearly_empty
  expect run("run -", setup + "arrive south 1\nrecount south 21")
    == refused("line 5: south has more free beds than beds")
  expect run("run -", setup + "recount north")
    == refused("line 4: expected recount SHELTER FREE, but found \"recount north\"")
  expect run("run -", setup + "recount county 3")
    == refused("line 4: expected a shelter, but found \"county\"")
}

test "every row of a random run keeps the rules" (
  seed: Int,
  size: u8,
  loss: Percent,
  repeats: Percent,
  delay: Delay,
) with scenarios {
  shelters = 1 + Int(size) % 4
  arguments = "random --seed={seed} --ticks 80 --shelters {shelters} --tolerance 4 --tolerance 13"
    + " --loss {loss} --repeats {repeats} --delay {delay}"
  output = output_of(arguments)
  expect output.contains("network: {loss}% lost, {repeats}% repeated, delay up to {delay}\n")
  expect_rules_hold(output, [4, 13])
  expect_rules_hold(output_of(arguments + " --lend"), [4, 13])
}

test "the default random run has each kind of trouble, and its seed repeats it" with scenarios {
  output = output_of("random")
  expect_rules_hold(output, [12, 30])
  for words in ["crashes", "cut off", "gives up", "gains", "pending at"] {
    expect output.contains(words)
  }

  expect output_of("random --seed 1") == output
  expect output_of("random --seed 2") != output
}

// The tick and the step of each row that has one.
fn steps_in(output: Str) -> List<Text> {
  news = [" accepts ", " gives up ", " gains ", " updates", " lends ", " returns "]
  var steps = List<Text>()
  for row in rows_of(output) {
    event = row.events[0]
    if event != "end" and not news.any(verb => event.contains(verb)) {
      steps.push("{row.tick} {event}")
    }
  }

  steps
}

test "a random run with lending turns it on, and then plays the same steps" with scenarios {
  plain = steps_in(output_of("random --ticks 200"))
  output = output_of("random --ticks 200 --lend")
  starts: List<Text> = ["0 reader1 starts lending", "0 reader2 starts lending"]
  expect plain[1].starts_with("0 network: ")
  expect steps_in(output) == plain[..2] + starts + plain[2..]
  expect output.contains("reader1 lends ") and output.contains("reader1 returns ")
}

test "options that would leave a shelter with no share are refused" with scenarios {
  options = each("--shelters 0", "--shelters 13", "--tolerance 9 --tolerance 2")
  outcome = run("random {options}")
  expect outcome.exit_code == 2 and outcome.stdout == ""
}

test "the help gives the numbers of shelters that are allowed" with scenarios {
  help = output_of("random --help")
  expect help.contains("how many shelters there are (1 to 1000000) (3 by default)")
}
