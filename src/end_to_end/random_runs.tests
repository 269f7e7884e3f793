// The runs that `random` makes up, and its options.
import server/scenarios
import ../network { Delay, Percent }
import ./playing { output_of, refused, run }
import ./rows { expect_rules_hold, rows_of }

test "every row of a random run keeps the rules" (
  seed: Int,
  size: u8,
  loss: Percent,
  repeats: Percent,
  delay: Delay,
) with scenarios {
  shelters = 1 + Int(size) % 4
  arguments = "random --seed={seed} --ticks 80 --shelters {shelters} --tolerance 4 --tolerance 13"
    + " --loss {loss} --repeats {repeats} --delay {delay}"
  output = output_of(arguments)
  expect output.contains("network: {loss}% lost, {repeats}% repeated, delay up to {delay}\n")
  expect_rules_hold(output, [4, 13])
  expect_rules_hold(output_of(arguments + " --lend"), [4, 13])
}

test "the default random run has each kind of trouble, and its seed repeats it" with scenarios {
  output = output_of("random")
  expect_rules_hold(output, [12, 30])
  for words in ["crashes", "cut off", "gives up", "gains", "pending at"] {
    expect output.contains(words)
  }

  expect output_of("random --seed 1") == output
  expect output_of("random --seed 2") != output
}

// The tick and the step of each row that has one.
fn steps_in(output: Str) -> List<Text> {
  news = [" accepts ", " gives up ", " gains ", " updates", " lends ", " returns "]
  var steps = List<Text>()
  for row in rows_of(output) {
    event = row.events[0]
    if event != "end" and not news.any(verb => event.contains(verb)) {
      steps.push("{row.tick} {event}")
    }
  }

  steps
}

test "a random run with lending turns it on, and then plays the same steps" with scenarios {
  plain = steps_in(output_of("random --ticks 200"))
  output = output_of("random --ticks 200 --lend")
  starts: List<Text> = ["0 reader1 starts lending", "0 reader2 starts lending"]
  expect plain[1].starts_with("0 network: ")
  expect steps_in(output) == plain[..2] + starts + plain[2..]
  expect output.contains("reader1 lends ") and output.contains("reader1 returns ")
}

test "options that would leave a shelter with no share are refused" with scenarios {
  options = each("--shelters 0", "--shelters 13", "--tolerance 9 --tolerance 2")
  outcome = run("random {options}")
  expect outcome.exit_code == 2 and outcome.stdout == ""
}

test "the refusal of too many shelters names the option that makes room" with scenarios {
  expect run("random --shelters 13")
    == refused("give each reader a --tolerance of at least --shelters (see --help)")
}

test "the help gives the numbers of shelters that are allowed" with scenarios {
  help = output_of("random --help")
  expect help.contains("how many shelters there are (1 to 1000000) (3 by default)")
}
