// These tests run the real main on a simulated machine. end_to_end/ has more, by subject.
import server/scenarios { CommandResult, run_command, write_file }
import ./end_to_end/openings {
  four_shelters, two_shelters, two_shelters_one_nearly_empty, two_tiny_shelters,
}
import ./end_to_end/playing { output_of, play, refused, run }
import ./end_to_end/rows { expect_rules_hold, row_with, rows_of }

const storm_script: [u8] = embed "../examples/storm.txt"
const storm_output: [u8] = embed "../examples/storm.out"

pub fn with_tool(scene: fn()) { scenarios.run(main, autostart: false, scene) }

test "the example prints what it's said to" with scenarios {
  with_tool(() => {
    write_file("storm.txt", storm_script)
    expect run_command("run storm.txt") == CommandResult { stdout: storm_output.utf8_lossy() }
  })
}

test "each refusal is shown, and what's still pending is listed at the end" with scenarios {
  steps = "crash a\narrive a 3\nleave b 1\nshift r 1 from a to b\ncrash r\nshift r 1 from a to b"
  timeline = """
    tick  true  r ±2  shares  pending  event
    0     5     3..6  1/1     0/0      start
    0     5     3..6  1/1     0/0      a crashes
    0     5     3..6  1/1     2/0      3 arrivals at a (1 refused: it's full)
    0     5     3..6  1/1     2/0      1 departure at b (1 refused: it's empty)
    0     5     3..6  1/1     2/0      r shifts 1 from a to b (refused: it would leave no share)
    0     5     down  1/1     2/0      r crashes
    0     5     down  1/1     2/0      r shifts 1 from a to b (refused: the reader is down)
    0     5     down  1/1     2/0      end
      pending at a: 2 arrivals
    messages: 0 sent, 0 repeated, 0 lost
    changes: 2 recorded, 0 accepted, 2 pending

    """
  expect play(two_tiny_shelters + steps) == timeline
}

table Outage | begin: Str | end: Str {
  one_link   | "cut a q"  | "mend a q"
  every_link | "cut a"    | "mend a"
  reader     | "crash q"  | "restart q"
  total_loss | "loss 100" | "loss 0\nrepeats 100\ndelay 3"
}

test "a change waits for as long as an outage lasts, and is then accepted" with scenarios {
  outage = each(Outage.all)
  during = two_tiny_shelters + "reader q 2\n{outage.begin}\narrive a 2\ntick 50\n"
  expect play(during).ends_with("1 accepted, 1 pending\n")
  after = during + "{outage.end}\ntick 10"
  expect play(after).ends_with("2 accepted, 0 pending\n")
}

test "settling finishes a backlog and a shift, at whichever tick it begins" with scenarios {
  crowd = each(0, 1, 2, 9, 30)
  input = "shelter a 30 of 30\nshelter b 5 of 5\nreader r 8\nreader q 40\n"
    + "{each("cut a", "crash b", "delay 100")}\narrive a {crowd}\nshift r 3 from a to b\n"
    + "tick {each(0..10)}\nsettle"
  end = row_with(play(input), "end")
  expect end.true_count == 35 - crowd and end.readers[0].shares == [1, 7] and end.pending == [0, 0]
}

test "settle finishes a ring of shifts, though it changes nobody's own share" with scenarios {
  input = """
    shelter a 5 of 9
    shelter b 5 of 9
    shelter c 5 of 9
    reader r 12
    shift r 2 from b to c
    shift r 2 from a to b
    shift r 2 from c to a
    settle
    """
  timeline = """
    tick  true  r ±12   shares    pending  event
    0     15    3..27   4/4/4     0/0/0    start
    0     15    3..27   4/4/4     0/0/0    r shifts 2 from b to c
    0     15    3..27   4/4/4     0/0/0    r shifts 2 from a to b
    0     15    3..27   4/4/4     0/0/0    r shifts 2 from c to a
    0     15    3..27   4/4/4     0/0/0    all outages end
    2     15    3..27   2/2/4     0/0/0    a gives up 2 to r; b gives up 2 to r
    4     15    3..27   4/4/4     0/0/0    a gains 2 from r; b gains 2 from r
    4     15    3..27   4/4/4     0/0/0    end
      nothing is pending
    messages: 12 sent, 0 repeated, 0 lost
    changes: 0 recorded, 0 accepted, 0 pending

    """
  expect play(input) == timeline
}

test "every shelter's pending list is shown, and a single accepted change gets a row"
    with scenarios {
  steps = "arrive north 5\nleave south 5\nshow\ntick 5"
  timeline = """
    tick  true  county ±8  shares  pending  event
    0     50    42..58     4/4     0/0      start
    0     46    42..58     4/4     1/0      5 arrivals at north; north accepts 4
    0     50    42..58     4/4     1/1      5 departures at south; south accepts 4
      pending at north: 1 arrival
      pending at south: 1 departure
    3     50    42..58     4/4     0/0      north accepts 1; south accepts 1
    5     50    42..58     4/4     0/0      end
      nothing is pending
    messages: 8 sent, 0 repeated, 0 lost
    changes: 10 recorded, 10 accepted, 0 pending

    """
  expect play(two_shelters + steps) == timeline
}

test "each network setting leaves the others alone, and settle ends them all" with scenarios {
  steps = "loss 30\nrepeats 10\ndelay 4\nloss 5\nrepeats 6\nsettle\nloss 1"
  timeline = """
    tick  true  county ±8  shares  pending  event
    0     50    42..58     4/4     0/0      start
    0     50    42..58     4/4     0/0      network: 30% lost, 0% repeated, delay up to 1
    0     50    42..58     4/4     0/0      network: 30% lost, 10% repeated, delay up to 1
    0     50    42..58     4/4     0/0      network: 30% lost, 10% repeated, delay up to 4
    0     50    42..58     4/4     0/0      network: 5% lost, 10% repeated, delay up to 4
    0     50    42..58     4/4     0/0      network: 5% lost, 6% repeated, delay up to 4
    0     50    42..58     4/4     0/0      all outages end
    0     50    42..58     4/4     0/0      network: 1% lost, 0% repeated, delay up to 1
    0     50    42..58     4/4     0/0      end
      nothing is pending
    messages: 0 sent, 0 repeated, 0 lost
    changes: 0 recorded, 0 accepted, 0 pending

    """
  expect play(two_shelters + steps) == timeline
}

test "cutting one link leaves the shelter's other readers up to date" with scenarios {
  input = "shelter a 5 of 10\nreader p 2\nreader q 2\nreader r 2\ncut a q\narrive a 2\ntick 2"
  expect play(input).contains("  p updates; r updates\n")
}

test "the seed decides what a script's network loses" with scenarios {
  input = two_tiny_shelters + "loss 50\narrive a 2\ntick 200"
  output = play(input)
  expect output_of("run - --seed 1", input) == output
  expect output_of("run - --seed 2", input) != output
}

test "a script that can't be read is refused before anything runs" with scenarios {
  expect run("run x") == refused("\"x\": no such file or folder")
  expect run("run -", two_tiny_shelters + "tick\ncut r")
    == refused("line 5: expected a shelter, but found \"r\"")
  with_tool(() => {
    write_file("binary", [u8(255)])
    expect run_command("run binary") == refused("the script isn't UTF-8")
  })
}

test "a shift from a shelter to itself is a mistake in the script" with scenarios {
  steps = each(
    "arrive west 2\nshift county 2 from west to west",
    "arrive west 2\nshift county 4 from west to west",
    "crash county\nshift county 0 from north to north",
  )
  expect run("run -", four_shelters + steps)
    == refused("line 7: a shift can't be from a shelter to itself")
}

test "a lend step needs a reader, and on or off" with scenarios {
  expect run("run -", four_shelters + "arrive north 3\nlend county yes")
    == refused("line 7: expected lend READER on|off, but found \"lend county yes\"")
  expect run("run -", four_shelters + "lend north on")
    == refused("line 6: expected a reader, but found \"north\"")
}

test "a recount needs a shelter, and a figure within its beds" with scenarios {
  setup = two_shelters_one_nearly_empty
  expect run("run -", setup + "arrive south 1\nrecount south 21")
    == refused("line 5: south has more free beds than beds")
  expect run("run -", setup + "recount north")
    == refused("line 4: expected recount SHELTER FREE, but found \"recount north\"")
  expect run("run -", setup + "recount county 3")
    == refused("line 4: expected a shelter, but found \"county\"")
}

// North's queue moves a bed every other tick, and loses two ticks when south's loan is ended.
fn held_up_queue(ticks_before: Int) -> Text {
  """
    shelter north 50 of 60
    shelter south 50 of 60
    reader county 7
    reader state 2
    shift county 3 from north to south
    lend county on
    arrive north 20
    crash state
    tick {ticks_before}
    arrive south 5
    settle
    """
}

test "settle keeps its deadline when the end of a loan has held a queue up" with scenarios {
  start = each(10..20)
  output = play(held_up_queue(start))
  expect row_with(output, "all outages end").pending == [19, 4]
  end = row_with(output, "end")
  expect end.tick <= start + 25 + 2 * 19
  expect end.readers[0].shares == [1, 6] and end.pending == [0, 0]
  expect not output.contains("lent by")
}

test "a held-up queue that misses a tenth tick's report waits for the next" with scenarios {
  timeline = """
    tick  true  county ±7  shares  state ±2  shares  pending  event
    0     100   93..107    4/3     98..102   1/1     0/0      start
    0     100   93..107    4/3     98..102   1/1     0/0      county shifts 3 from north to south
    0     100   93..107    4/3     98..102   1/1     0/0      county starts lending
    0     99    93..107    4/3     98..102   1/1     19/0     20 arrivals at north; north accepts 1
    0     99    93..107    4/3     down      1/1     19/0     state crashes
    2     99    93..107    1/3     down      1/1     19/0     north gives up 3 to county
    3     99    92..106    1/3     down      1/1     19/0     county updates; county lends 3 from south to north
    4     99    92..106    4/3     down      1/1     19/0     north gains 3 from county
    10    98    92..106    4/3     down      1/1     19/4     5 arrivals at south; south accepts 1
    10    98    92..106    4/3     98..102   1/1     19/4     all outages end
    12    98    92..106    4/3     96..100   1/1     19/4     state updates
    13    96    92..106    4/3     96..100   1/1     18/3     north accepts 1; south accepts 1
    14    96    90..104    4/3     94..98    1/1     18/3     county updates; state updates; county returns 3 from north to south
    15    95    90..104    1/3     94..98    1/1     18/2     north gives up 3 to county; south accepts 1
    16    95    89..103    1/3     93..97    1/1     18/2     county updates; state updates
    17    93    89..103    1/6     93..97    1/1     17/1     north accepts 1; south gains 3 from county; south accepts 1
    18    93    88..102    1/6     91..95    1/1     17/1     county updates; state updates
    19    91    88..102    1/6     91..95    1/1     16/0     north accepts 1; south accepts 1
    20    91    84..98     1/6     89..93    1/1     16/0     county updates; state updates; county lends 3 from south to north
    21    90    84..98     1/3     89..93    1/1     15/0     north accepts 1; south gives up 3 to county
    22    90    83..97     1/3     88..92    1/1     15/0     county updates; state updates
    23    89    83..97     4/3     88..92    1/1     14/0     north gains 3 from county; north accepts 1
    24    89    83..97     4/3     87..91    1/1     14/0     state updates
    25    88    83..97     4/3     87..91    1/1     13/0     north accepts 1
    26    88    81..95     4/3     86..90    1/1     13/0     county updates; state updates
    27    87    81..95     4/3     86..90    1/1     12/0     north accepts 1
    28    87    81..95     4/3     85..89    1/1     12/0     state updates
    29    86    81..95     4/3     85..89    1/1     11/0     north accepts 1
    30    86    79..93     4/3     84..88    1/1     11/0     county updates; state updates
    31    85    79..93     4/3     84..88    1/1     10/0     north accepts 1
    32    85    79..93     4/3     83..87    1/1     10/0     state updates
    33    84    79..93     4/3     83..87    1/1     9/0      north accepts 1
    34    84    77..91     4/3     82..86    1/1     9/0      county updates; state updates
    35    83    77..91     4/3     82..86    1/1     8/0      north accepts 1
    36    83    77..91     4/3     81..85    1/1     8/0      state updates
    37    82    77..91     4/3     81..85    1/1     7/0      north accepts 1
    38    82    75..89     4/3     80..84    1/1     7/0      county updates; state updates
    39    81    75..89     4/3     80..84    1/1     6/0      north accepts 1
    40    81    75..89     4/3     79..83    1/1     6/0      state updates
    41    80    74..88     4/3     79..83    1/1     5/0      north accepts 1; county updates
    42    80    73..87     4/3     78..82    1/1     5/0      county updates; state updates
    43    79    73..87     4/3     78..82    1/1     4/0      north accepts 1
    44    79    73..87     4/3     77..81    1/1     4/0      state updates
    45    78    73..87     4/3     77..81    1/1     3/0      north accepts 1
    46    78    71..85     4/3     76..80    1/1     3/0      county updates; state updates
    47    77    71..85     4/3     76..80    1/1     2/0      north accepts 1
    48    77    71..85     4/3     75..79    1/1     2/0      state updates
    49    76    71..85     4/3     75..79    1/1     1/0      north accepts 1
    50    76    69..83     4/3     74..78    1/1     1/0      county updates; state updates
    51    75    69..83     4/3     74..78    1/1     0/0      north accepts 1
    52    75    69..83     4/3     73..77    1/1     0/0      state updates
    61    75    68..82     4/3     73..77    1/1     0/0      county updates; county returns 3 from north to south
    62    75    68..82     1/3     73..77    1/1     0/0      north gives up 3 to county
    64    75    68..82     1/6     73..77    1/1     0/0      south gains 3 from county
    64    75    68..82     1/6     73..77    1/1     0/0      end
      nothing is pending
    messages: 206 sent, 0 repeated, 0 lost
    changes: 25 recorded, 25 accepted, 0 pending

    """
  expect play(held_up_queue(10)) == timeline
}

test "settle plays a held-up queue just as mending its link and ticking would" with scenarios {
  input = """
    shelter north 50 of 60
    shelter south 50 of 60
    reader county 2
    reader state 8
    shift state 3 from north to south
    lend state on
    arrive north 12
    cut north
    tick 8
    arrive north 12
    tick 4
    arrive south 5

    """
  settled = play(input + "settle")
  left_alone = play(input + "mend north\ntick 53")
  expect settled == left_alone.replace("north is reconnected to every reader", "all outages end")
}

test "every row of a random run keeps the rules" (
  seed: Int,
  size: u8,
  loss: Percent,
  repeats: Percent,
  delay: Delay,
) with scenarios {
  shelters = 1 + Int(size) % 4
  arguments = "random --seed={seed} --ticks 80 --shelters {shelters} --tolerance 4 --tolerance 13"
    + " --loss {loss} --repeats {repeats} --delay {delay}"
  output = output_of(arguments)
  expect output.contains("network: {loss}% lost, {repeats}% repeated, delay up to {delay}\n")
  expect_rules_hold(output, [4, 13])
  expect_rules_hold(output_of(arguments + " --lend"), [4, 13])
}

test "the default random run has each kind of trouble, and its seed repeats it" with scenarios {
  output = output_of("random")
  expect_rules_hold(output, [12, 30])
  for words in ["crashes", "cut off", "gives up", "gains", "pending at"] {
    expect output.contains(words)
  }

  expect output_of("random --seed 1") == output
  expect output_of("random --seed 2") != output
}

// The tick and the step of each row that has one.
fn steps_in(output: Str) -> List<Text> {
  news = [" accepts ", " gives up ", " gains ", " updates", " lends ", " returns "]
  var steps = List<Text>()
  for row in rows_of(output) {
    event = row.events[0]
    if event != "end" and not news.any(verb => event.contains(verb)) {
      steps.push("{row.tick} {event}")
    }
  }

  steps
}

test "a random run with lending turns it on, and then plays the same steps" with scenarios {
  plain = steps_in(output_of("random --ticks 200"))
  output = output_of("random --ticks 200 --lend")
  starts: List<Text> = ["0 reader1 starts lending", "0 reader2 starts lending"]
  expect plain[1].starts_with("0 network: ")
  expect steps_in(output) == plain[..2] + starts + plain[2..]
  expect output.contains("reader1 lends ") and output.contains("reader1 returns ")
}

test "options that would leave a shelter with no share are refused" with scenarios {
  options = each("--shelters 0", "--shelters 13", "--tolerance 9 --tolerance 2")
  outcome = run("random {options}")
  expect outcome.exit_code == 2 and outcome.stdout == ""
}

test "the help gives the numbers of shelters that are allowed" with scenarios {
  help = output_of("random --help")
  expect help.contains("how many shelters there are (1 to 1000000) (3 by default)")
}
