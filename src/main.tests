// These tests run the real main on a simulated machine. end_to_end/ has more, by subject.
import random
import server/scenarios { CommandResult, run_command, write_file }
import ./end_to_end/openings {
  four_shelters, two_shelters, two_shelters_one_nearly_empty, two_tiny_shelters,
}
import ./end_to_end/playing { output_of, play, refused, run }
import ./end_to_end/rows { expect_rules_hold, number, row_with, rows_of }

const storm_script: [u8] = embed "../examples/storm.txt"
const storm_output: [u8] = embed "../examples/storm.out"

pub fn with_tool(scene: fn()) { scenarios.run(main, autostart: false, scene) }

test "the example prints what it's said to" with scenarios {
  with_tool(() => {
    write_file("storm.txt", storm_script)
    expect run_command("run storm.txt") == CommandResult { stdout: storm_output.utf8_lossy() }
  })
}

test "each refusal is shown, and what's still pending is listed at the end" with scenarios {
  steps = "crash a\narrive a 3\nleave b 1\nshift r 1 from a to b\ncrash r\nshift r 1 from a to b"
  timeline = """
    tick  true  r ±2  shares  pending  event
    0     5     3..6  1/1     0/0      start
    0     5     3..6  1/1     0/0      a crashes
    0     5     3..6  1/1     2/0      3 arrivals at a (1 refused: it's full)
    0     5     3..6  1/1     2/0      1 departure at b (1 refused: it's empty)
    0     5     3..6  1/1     2/0      r shifts 1 from a to b (refused: it would leave no share)
    0     5     down  1/1     2/0      r crashes
    0     5     down  1/1     2/0      r shifts 1 from a to b (refused: the reader is down)
    0     5     down  1/1     2/0      end
      pending at a: 2 arrivals
    messages: 0 sent, 0 repeated, 0 lost
    changes: 2 recorded, 0 accepted, 2 pending

    """
  expect play(two_tiny_shelters + steps) == timeline
}

table Outage | begin: Str | end: Str {
  one_link   | "cut a q"  | "mend a q"
  every_link | "cut a"    | "mend a"
  reader     | "crash q"  | "restart q"
  total_loss | "loss 100" | "loss 0\nrepeats 100\ndelay 3"
}

test "a change waits for as long as an outage lasts, and is then accepted" with scenarios {
  outage = each(Outage.all)
  during = two_tiny_shelters + "reader q 2\n{outage.begin}\narrive a 2\ntick 50\n"
  expect play(during).ends_with("1 accepted, 1 pending\n")
  after = during + "{outage.end}\ntick 10"
  expect play(after).ends_with("2 accepted, 0 pending\n")
}

test "settling finishes a backlog and a shift, at whichever tick it begins" with scenarios {
  crowd = each(0, 1, 2, 9, 30)
  input = "shelter a 30 of 30\nshelter b 5 of 5\nreader r 8\nreader q 40\n"
    + "{each("cut a", "crash b", "delay 100")}\narrive a {crowd}\nshift r 3 from a to b\n"
    + "tick {each(0..10)}\nsettle"
  end = row_with(play(input), "end")
  expect end.true_count == 35 - crowd and end.readers[0].shares == [1, 7] and end.pending == [0, 0]
}

test "settle finishes a ring of shifts, though it changes nobody's own share" with scenarios {
  input = """
    shelter a 5 of 9
    shelter b 5 of 9
    shelter c 5 of 9
    reader r 12
    shift r 2 from b to c
    shift r 2 from a to b
    shift r 2 from c to a
    settle
    """
  timeline = """
    tick  true  r ±12   shares    pending  event
    0     15    3..27   4/4/4     0/0/0    start
    0     15    3..27   4/4/4     0/0/0    r shifts 2 from b to c
    0     15    3..27   4/4/4     0/0/0    r shifts 2 from a to b
    0     15    3..27   4/4/4     0/0/0    r shifts 2 from c to a
    0     15    3..27   4/4/4     0/0/0    all outages end
    2     15    3..27   2/2/4     0/0/0    a gives up 2 to r; b gives up 2 to r
    4     15    3..27   4/4/4     0/0/0    a gains 2 from r; b gains 2 from r
    4     15    3..27   4/4/4     0/0/0    end
      nothing is pending
    messages: 12 sent, 0 repeated, 0 lost
    changes: 0 recorded, 0 accepted, 0 pending

    """
  expect play(input) == timeline
}

test "every shelter's pending list is shown, and a single accepted change gets a row"
    with scenarios {
  steps = "arrive north 5\nleave south 5\nshow\ntick 5"
  timeline = """
    tick  true  county ±8  shares  pending  event
    0     50    42..58     4/4     0/0      start
    0     46    42..58     4/4     1/0      5 arrivals at north; north accepts 4
    0     50    42..58     4/4     1/1      5 departures at south; south accepts 4
      pending at north: 1 arrival
      pending at south: 1 departure
    3     50    42..58     4/4     0/0      north accepts 1; south accepts 1
    5     50    42..58     4/4     0/0      end
      nothing is pending
    messages: 8 sent, 0 repeated, 0 lost
    changes: 10 recorded, 10 accepted, 0 pending

    """
  expect play(two_shelters + steps) == timeline
}

test "each network setting leaves the others alone, and settle ends them all" with scenarios {
  steps = "loss 30\nrepeats 10\ndelay 4\nloss 5\nrepeats 6\nsettle\nloss 1"
  timeline = """
    tick  true  county ±8  shares  pending  event
    0     50    42..58     4/4     0/0      start
    0     50    42..58     4/4     0/0      network: 30% lost, 0% repeated, delay up to 1
    0     50    42..58     4/4     0/0      network: 30% lost, 10% repeated, delay up to 1
    0     50    42..58     4/4     0/0      network: 30% lost, 10% repeated, delay up to 4
    0     50    42..58     4/4     0/0      network: 5% lost, 10% repeated, delay up to 4
    0     50    42..58     4/4     0/0      network: 5% lost, 6% repeated, delay up to 4
    0     50    42..58     4/4     0/0      all outages end
    0     50    42..58     4/4     0/0      network: 1% lost, 0% repeated, delay up to 1
    0     50    42..58     4/4     0/0      end
      nothing is pending
    messages: 0 sent, 0 repeated, 0 lost
    changes: 0 recorded, 0 accepted, 0 pending

    """
  expect play(two_shelters + steps) == timeline
}

test "cutting one link leaves the shelter's other readers up to date" with scenarios {
  input = "shelter a 5 of 10\nreader p 2\nreader q 2\nreader r 2\ncut a q\narrive a 2\ntick 2"
  expect play(input).contains("  p updates; r updates\n")
}

test "the seed decides what a script's network loses" with scenarios {
  input = two_tiny_shelters + "loss 50\narrive a 2\ntick 200"
  output = play(input)
  expect output_of("run - --seed 1", input) == output
  expect output_of("run - --seed 2", input) != output
}

test "a script that can't be read is refused before anything runs" with scenarios {
  expect run("run x") == refused("\"x\": no such file or folder")
  expect run("run -", two_tiny_shelters + "tick\ncut r")
    == refused("line 5: expected a shelter, but found \"r\"")
  with_tool(() => {
    write_file("binary", [u8(255)])
    expect run_command("run binary") == refused("the script isn't UTF-8")
  })
}

test "a shift from a shelter to itself is a mistake in the script" with scenarios {
  steps = each(
    "arrive west 2\nshift county 2 from west to west",
    "arrive west 2\nshift county 4 from west to west",
    "crash county\nshift county 0 from north to north",
  )
  expect run("run -", four_shelters + steps)
    == refused("line 7: a shift can't be from a shelter to itself")
}

test "a lend step needs a reader, and on or off" with scenarios {
  expect run("run -", four_shelters + "arrive north 3\nlend county yes")
    == refused("line 7: expected lend READER on|off, but found \"lend county yes\"")
  expect run("run -", four_shelters + "lend north on")
    == refused("line 6: expected a reader, but found \"north\"")
}

test "a recount corrects the count in its own row, and only once" with scenarios {
  steps = """
    recount north 27
    recount north 27
    recount south 20
    tick 3
    """
  timeline = """
    tick  true  county ±8  shares  pending  event
    0     48    40..54     4/4     0/0      start
    0     45    40..54     4/4     0/0      recount at north finds 27 free (3 fewer); north accepts 3
    0     45    40..54     4/4     0/0      recount at north finds 27 free (no change)
    0     47    40..54     4/4     0/0      recount at south finds 20 free (2 more); south accepts 2
    2     47    39..51     4/4     0/0      county updates
    3     47    39..51     4/4     0/0      end
      nothing is pending
    messages: 8 sent, 0 repeated, 0 lost
    changes: 5 recorded, 5 accepted, 0 pending

    """
  expect play(two_shelters_one_nearly_empty + steps) == timeline
}

test "a recount goes by the register, after the people who came and went" with scenarios {
  steps = """
    reader state 20
    arrive north 2
    tick 3
    recount north 28
    leave north 1
    recount north 30
    settle
    """
  timeline = """
    tick  true  county ±8  shares  state ±20  shares  pending  event
    0     48    40..54     4/4     28..60     10/10   0/0      start
    0     46    40..54     4/4     28..60     10/10   0/0      2 arrivals at north; north accepts 2
    2     46    38..52     4/4     28..60     10/10   0/0      county updates
    3     46    38..52     4/4     28..60     10/10   0/0      recount at north finds 28 free (no change)
    3     47    38..52     4/4     28..60     10/10   0/0      1 departure at north; north accepts 1
    3     48    38..52     4/4     28..60     10/10   0/0      recount at north finds 30 free (1 more); north accepts 1
    3     48    38..52     4/4     28..60     10/10   0/0      all outages end
    5     48    40..54     4/4     28..60     10/10   0/0      county updates
    12    48    40..54     4/4     28..60     10/10   0/0      end
      nothing is pending
    messages: 16 sent, 0 repeated, 0 lost
    changes: 4 recorded, 4 accepted, 0 pending

    """
  expect play(two_shelters_one_nearly_empty + steps) == timeline
}

test "a shelter is full or empty by its recount" with scenarios {
  input = """
    shelter north 2 of 40
    shelter south 18 of 20
    reader county 12
    recount north 0
    arrive north 1
    leave north 2
    arrive north 3
    recount south 20
    leave south 1
    settle
    """
  timeline = """
    tick  true  county ±12  shares  pending  event
    0     20    12..28      6/6     0/0      start
    0     18    12..28      6/6     0/0      recount at north finds 0 free (2 fewer); north accepts 2
    0     18    12..28      6/6     0/0      1 arrival at north (1 refused: it's full)
    0     20    12..28      6/6     0/0      2 departures at north; north accepts 2
    0     18    12..28      6/6     0/0      3 arrivals at north (1 refused: it's full); north accepts 2
    0     20    12..28      6/6     0/0      recount at south finds 20 free (2 more); south accepts 2
    0     20    12..28      6/6     0/0      1 departure at south (1 refused: it's empty)
    0     20    12..28      6/6     0/0      all outages end
    2     20    12..26      6/6     0/0      county updates
    11    20    14..26      6/6     0/0      county updates
    12    20    14..26      6/6     0/0      end
      nothing is pending
    messages: 8 sent, 0 repeated, 0 lost
    changes: 8 recorded, 8 accepted, 0 pending

    """
  expect play(input) == timeline
}

test "a shelter saves at a recount, even with no change" with scenarios {
  steps = """
    shift county 2 from south to north
    tick 3
    recount north 30
    recount north 25
    settle
    """
  timeline = """
    tick  true  county ±8  shares  pending  event
    0     48    40..54     4/4     0/0      start
    0     48    40..54     4/4     0/0      county shifts 2 from south to north
    2     48    40..54     4/2     0/0      south gives up 2 to county
    3     48    40..56     4/2     0/0      county updates
    3     48    40..56     6/2     0/0      recount at north finds 30 free (no change); north gains 2 from county
    3     43    40..56     6/2     0/0      recount at north finds 25 free (5 fewer); north accepts 5
    3     43    40..56     6/2     0/0      all outages end
    5     43    35..51     6/2     0/0      county updates
    6     43    35..51     6/2     0/0      end
      nothing is pending
    messages: 11 sent, 0 repeated, 0 lost
    changes: 5 recorded, 5 accepted, 0 pending

    """
  expect play(two_shelters_one_nearly_empty + steps) == timeline
}

test "what doesn't fit of a recount is pending, and isn't entered twice" with scenarios {
  steps = """
    recount north 20
    recount north 20
    show
    tick 6
    """
  timeline = """
    tick  true  county ±8  shares  pending  event
    0     48    40..54     4/4     0/0      start
    0     44    40..54     4/4     6/0      recount at north finds 20 free (10 fewer); north accepts 4
    0     44    40..54     4/4     6/0      recount at north finds 20 free (no change)
      pending at north: 6 arrivals
    2     44    36..50     4/4     6/0      county updates
    3     40    36..50     4/4     2/0      north accepts 4
    4     40    32..46     4/4     2/0      county updates
    5     38    32..46     4/4     0/0      north accepts 2
    6     38    30..44     4/4     0/0      county updates
    6     38    30..44     4/4     0/0      end
      nothing is pending
    messages: 11 sent, 0 repeated, 0 lost
    changes: 10 recorded, 10 accepted, 0 pending

    """
  expect play(two_shelters_one_nearly_empty + steps) == timeline
}

test "a recount at a shelter that's down waits in its register" with scenarios {
  steps = """
    crash north
    recount north 28
    recount north 28
    tick 2
    restart north
    tick
    """
  timeline = """
    tick  true  county ±8  shares  pending  event
    0     48    40..54     4/4     0/0      start
    0     48    40..54     4/4     0/0      north crashes
    0     48    40..54     4/4     2/0      recount at north finds 28 free (2 fewer)
    0     48    40..54     4/4     2/0      recount at north finds 28 free (no change)
    2     48    40..54     4/4     2/0      north restarts
    3     46    40..54     4/4     0/0      north accepts 2
    3     46    40..54     4/4     0/0      end
      nothing is pending
    messages: 1 sent, 0 repeated, 0 lost
    changes: 2 recorded, 2 accepted, 0 pending

    """
  expect play(two_shelters_one_nearly_empty + steps) == timeline
}

test "a recount counts the changes that are pending, and waits behind them" with scenarios {
  steps = """
    cut north
    arrive north 10
    recount north 23
    recount north 0
    arrive north 1
    """
  timeline = """
    tick  true  county ±8  shares  pending  event
    0     48    40..54     4/4     0/0      start
    0     48    40..54     4/4     0/0      north is cut off from every reader
    0     44    40..54     4/4     6/0      10 arrivals at north; north accepts 4
    0     44    40..54     4/4     9/0      recount at north finds 23 free (3 more)
    0     44    40..54     4/4     32/0     recount at north finds 0 free (23 fewer)
    0     44    40..54     4/4     32/0     1 arrival at north (1 refused: it's full)
    0     44    40..54     4/4     32/0     end
      pending at north: 6 arrivals, 3 departures, 23 arrivals
    messages: 0 sent, 0 repeated, 0 lost
    changes: 36 recorded, 4 accepted, 32 pending

    """
  expect play(two_shelters_one_nearly_empty + steps) == timeline
}

test "a mistyped recount goes no further once it's corrected" with scenarios {
  input = """
    shelter north 0 of 40
    reader county 4
    recount north 40
    recount north 0
    show
    settle
    """
  timeline = """
    tick  true  county ±4  shares  pending  event
    0     0     0..4       4       0        start
    0     4     0..4       4       36       recount at north finds 40 free (40 more); north accepts 4
    0     4     0..4       4       4        recount at north finds 0 free (40 fewer); north accepts 72
      pending at north: 4 arrivals
    0     4     0..4       4       4        all outages end
    2     4     0..8       4       4        county updates
    3     0     0..8       4       0        north accepts 4
    4     0     0..4       4       0        county updates
    5     0     0..4       4       0        end
      nothing is pending
    messages: 8 sent, 0 repeated, 0 lost
    changes: 80 recorded, 80 accepted, 0 pending

    """
  expect play(input) == timeline
}

test "what's left of a corrected recount waits for share, and the rest uses none" with scenarios {
  input = """
    shelter north 0 of 40
    reader county 4
    recount north 40
    recount north 8
    show
    settle
    """
  timeline = """
    tick  true  county ±4  shares  pending  event
    0     0     0..4       4       0        start
    0     4     0..4       4       36       recount at north finds 40 free (40 more); north accepts 4
    0     4     0..4       4       68       recount at north finds 8 free (32 fewer)
      pending at north: 36 departures, 32 arrivals
    0     4     0..4       4       68       all outages end
    2     4     0..8       4       68       county updates
    3     8     0..8       4       0        north accepts 68
    4     8     4..12      4       0        county updates
    5     8     4..12      4       0        end
      nothing is pending
    messages: 8 sent, 0 repeated, 0 lost
    changes: 72 recorded, 72 accepted, 0 pending

    """
  expect play(input) == timeline
}

test "a stretch may hold real arrivals, and is accepted while cut off" with scenarios {
  input = """
    shelter north 3 of 40
    reader county 4
    reader state 10
    cut north
    recount north 30
    arrive north 1
    tick 3
    recount north 2
    leave north 6
    show
    mend north
    settle
    """
  timeline = """
    tick  true  county ±4  shares  state ±10  shares  pending  event
    0     3     0..7       4       0..13      10      0        start
    0     3     0..7       4       0..13      10      0        north is cut off from every reader
    0     7     0..7       4       0..13      10      23       recount at north finds 30 free (27 more); north accepts 4
    0     7     0..7       4       0..13      10      24       1 arrival at north
    3     7     0..7       4       0..13      10      5        recount at north finds 2 free (27 fewer); north accepts 46
    3     7     0..7       4       0..13      10      11       6 departures at north
      pending at north: 5 arrivals, 6 departures
    3     7     0..7       4       0..13      10      11       north is reconnected to every reader
    3     7     0..7       4       0..13      10      11       all outages end
    5     7     3..11      4       0..13      10      11       county updates
    6     3     3..11      4       0..13      10      7        north accepts 4
    7     3     0..7       4       0..13      10      7        county updates
    8     5     0..7       4       0..13      10      3        north accepts 4
    9     5     1..9       4       0..13      10      3        county updates
    10    8     1..9       4       0..13      10      0        north accepts 3
    11    8     4..12      4       0..18      10      0        county updates; state updates
    12    8     4..12      4       0..18      10      0        end
      nothing is pending
    messages: 27 sent, 0 repeated, 3 lost
    changes: 61 recorded, 61 accepted, 0 pending

    """
  expect play(input) == timeline
}

test "a stretch waits for a restart, and ends at the latest recount" with scenarios {
  input = """
    shelter north 30 of 40
    reader county 4
    crash north
    recount north 3
    recount north 30
    arrive north 4
    leave north 4
    tick 2
    show
    restart north
    tick
    """
  timeline = """
    tick  true  county ±4  shares  pending  event
    0     30    26..34     4       0        start
    0     30    26..34     4       0        north crashes
    0     30    26..34     4       27       recount at north finds 3 free (27 fewer)
    0     30    26..34     4       54       recount at north finds 30 free (27 more)
    0     30    26..34     4       58       4 arrivals at north
    0     30    26..34     4       62       4 departures at north
      pending at north: 27 arrivals, 27 departures, 4 arrivals, 4 departures
    2     30    26..34     4       62       north restarts
    3     26    26..34     4       4        north accepts 58
    3     26    26..34     4       4        end
      pending at north: 4 departures
    messages: 1 sent, 0 repeated, 0 lost
    changes: 62 recorded, 58 accepted, 4 pending

    """
  expect play(input) == timeline
}

test "a recount with no change lets a stretch through" with scenarios {
  input = """
    shelter north 30 of 40
    reader county 4
    cut north
    arrive north 10
    leave north 6
    arrive north 3
    leave north 3
    show
    recount north 26
    recount north 26
    """
  timeline = """
    tick  true  county ±4  shares  pending  event
    0     30    26..34     4       0        start
    0     30    26..34     4       0        north is cut off from every reader
    0     26    26..34     4       6        10 arrivals at north; north accepts 4
    0     26    26..34     4       12       6 departures at north
    0     26    26..34     4       15       3 arrivals at north
    0     26    26..34     4       18       3 departures at north
      pending at north: 6 arrivals, 6 departures, 3 arrivals, 3 departures
    0     26    26..34     4       0        recount at north finds 26 free (no change); north accepts 18
    0     26    26..34     4       0        recount at north finds 26 free (no change)
    0     26    26..34     4       0        end
      nothing is pending
    messages: 0 sent, 0 repeated, 0 lost
    changes: 22 recorded, 22 accepted, 0 pending

    """
  expect play(input) == timeline
}

test "a recount needs a shelter, and a figure within its beds" with scenarios {
  setup = two_shelters_one_nearly_empty
  expect run("run -", setup + "arrive south 1\nrecount south 21")
    == refused("line 5: south has more free beds than beds")
  expect run("run -", setup + "recount north")
    == refused("line 4: expected recount SHELTER FREE, but found \"recount north\"")
  expect run("run -", setup + "recount county 3")
    == refused("line 4: expected a shelter, but found \"county\"")
}

// North's queue moves a bed every other tick, and loses two ticks when south's loan is ended.
fn held_up_queue(ticks_before: Int) -> Text {
  """
    shelter north 50 of 60
    shelter south 50 of 60
    reader county 7
    reader state 2
    shift county 3 from north to south
    lend county on
    arrive north 20
    crash state
    tick {ticks_before}
    arrive south 5
    settle
    """
}

test "settle keeps its deadline when the end of a loan has held a queue up" with scenarios {
  start = each(10..20)
  output = play(held_up_queue(start))
  expect row_with(output, "all outages end").pending == [19, 4]
  end = row_with(output, "end")
  expect end.tick <= start + 25 + 2 * 19
  expect end.readers[0].shares == [1, 6] and end.pending == [0, 0]
  expect not output.contains("lent by")
}

test "a held-up queue that misses a tenth tick's report waits for the next" with scenarios {
  timeline = """
    tick  true  county ±7  shares  state ±2  shares  pending  event
    0     100   93..107    4/3     98..102   1/1     0/0      start
    0     100   93..107    4/3     98..102   1/1     0/0      county shifts 3 from north to south
    0     100   93..107    4/3     98..102   1/1     0/0      county starts lending
    0     99    93..107    4/3     98..102   1/1     19/0     20 arrivals at north; north accepts 1
    0     99    93..107    4/3     down      1/1     19/0     state crashes
    2     99    93..107    1/3     down      1/1     19/0     north gives up 3 to county
    3     99    92..106    1/3     down      1/1     19/0     county updates; county lends 3 from south to north
    4     99    92..106    4/3     down      1/1     19/0     north gains 3 from county
    10    98    92..106    4/3     down      1/1     19/4     5 arrivals at south; south accepts 1
    10    98    92..106    4/3     98..102   1/1     19/4     all outages end
    12    98    92..106    4/3     96..100   1/1     19/4     state updates
    13    96    92..106    4/3     96..100   1/1     18/3     north accepts 1; south accepts 1
    14    96    90..104    4/3     94..98    1/1     18/3     county updates; state updates; county returns 3 from north to south
    15    95    90..104    1/3     94..98    1/1     18/2     north gives up 3 to county; south accepts 1
    16    95    89..103    1/3     93..97    1/1     18/2     county updates; state updates
    17    93    89..103    1/6     93..97    1/1     17/1     north accepts 1; south gains 3 from county; south accepts 1
    18    93    88..102    1/6     91..95    1/1     17/1     county updates; state updates
    19    91    88..102    1/6     91..95    1/1     16/0     north accepts 1; south accepts 1
    20    91    84..98     1/6     89..93    1/1     16/0     county updates; state updates; county lends 3 from south to north
    21    90    84..98     1/3     89..93    1/1     15/0     north accepts 1; south gives up 3 to county
    22    90    83..97     1/3     88..92    1/1     15/0     county updates; state updates
    23    89    83..97     4/3     88..92    1/1     14/0     north gains 3 from county; north accepts 1
    24    89    83..97     4/3     87..91    1/1     14/0     state updates
    25    88    83..97     4/3     87..91    1/1     13/0     north accepts 1
    26    88    81..95     4/3     86..90    1/1     13/0     county updates; state updates
    27    87    81..95     4/3     86..90    1/1     12/0     north accepts 1
    28    87    81..95     4/3     85..89    1/1     12/0     state updates
    29    86    81..95     4/3     85..89    1/1     11/0     north accepts 1
    30    86    79..93     4/3     84..88    1/1     11/0     county updates; state updates
    31    85    79..93     4/3     84..88    1/1     10/0     north accepts 1
    32    85    79..93     4/3     83..87    1/1     10/0     state updates
    33    84    79..93     4/3     83..87    1/1     9/0      north accepts 1
    34    84    77..91     4/3     82..86    1/1     9/0      county updates; state updates
    35    83    77..91     4/3     82..86    1/1     8/0      north accepts 1
    36    83    77..91     4/3     81..85    1/1     8/0      state updates
    37    82    77..91     4/3     81..85    1/1     7/0      north accepts 1
    38    82    75..89     4/3     80..84    1/1     7/0      county updates; state updates
    39    81    75..89     4/3     80..84    1/1     6/0      north accepts 1
    40    81    75..89     4/3     79..83    1/1     6/0      state updates
    41    80    74..88     4/3     79..83    1/1     5/0      north accepts 1; county updates
    42    80    73..87     4/3     78..82    1/1     5/0      county updates; state updates
    43    79    73..87     4/3     78..82    1/1     4/0      north accepts 1
    44    79    73..87     4/3     77..81    1/1     4/0      state updates
    45    78    73..87     4/3     77..81    1/1     3/0      north accepts 1
    46    78    71..85     4/3     76..80    1/1     3/0      county updates; state updates
    47    77    71..85     4/3     76..80    1/1     2/0      north accepts 1
    48    77    71..85     4/3     75..79    1/1     2/0      state updates
    49    76    71..85     4/3     75..79    1/1     1/0      north accepts 1
    50    76    69..83     4/3     74..78    1/1     1/0      county updates; state updates
    51    75    69..83     4/3     74..78    1/1     0/0      north accepts 1
    52    75    69..83     4/3     73..77    1/1     0/0      state updates
    61    75    68..82     4/3     73..77    1/1     0/0      county updates; county returns 3 from north to south
    62    75    68..82     1/3     73..77    1/1     0/0      north gives up 3 to county
    64    75    68..82     1/6     73..77    1/1     0/0      south gains 3 from county
    64    75    68..82     1/6     73..77    1/1     0/0      end
      nothing is pending
    messages: 206 sent, 0 repeated, 0 lost
    changes: 25 recorded, 25 accepted, 0 pending

    """
  expect play(held_up_queue(10)) == timeline
}

test "settle plays a held-up queue just as mending its link and ticking would" with scenarios {
  input = """
    shelter north 50 of 60
    shelter south 50 of 60
    reader county 2
    reader state 8
    shift state 3 from north to south
    lend state on
    arrive north 12
    cut north
    tick 8
    arrive north 12
    tick 4
    arrive south 5

    """
  settled = play(input + "settle")
  left_alone = play(input + "mend north\ntick 53")
  expect settled == left_alone.replace("north is reconnected to every reader", "all outages end")
}

test "every row of a random run keeps the rules" (
  seed: Int,
  size: u8,
  loss: Percent,
  repeats: Percent,
  delay: Delay,
) with scenarios {
  shelters = 1 + Int(size) % 4
  arguments = "random --seed={seed} --ticks 80 --shelters {shelters} --tolerance 4 --tolerance 13"
    + " --loss {loss} --repeats {repeats} --delay {delay}"
  output = output_of(arguments)
  expect output.contains("network: {loss}% lost, {repeats}% repeated, delay up to {delay}\n")
  expect_rules_hold(output, [4, 13])
  expect_rules_hold(output_of(arguments + " --lend"), [4, 13])
}

const troubles: List<Text> = [
  "crash a",
  "restart a",
  "cut a",
  "mend a",
  "crash r",
  "restart r",
  "loss 40",
  "delay 3",
  "lend r on",
  "shift r 1 from b to a",
  "tick",
  "tick 4",
]

test "recounts keep the rules among arrivals and outages, and a repeat changes nothing" (seed: Int)
    with scenarios {
  var rng = random.new(seed), free = 10, events = List<Text>()
  var once = "shelter a 10 of 20\nshelter b 5 of 5\nreader r 8\nreader q 13\n", twice = copy once
  for _ in 0..15 {
    (came, left, figure) = (rng.below(8), rng.below(8), rng.below(21))
    free = min(max(free - came, 0) + left, 20)
    events.push(match (figure - free).sign() {
      -1 => "finds {figure} free ({free - figure} fewer)"
      0 => "finds {figure} free (no change)"
      else => "finds {figure} free ({figure - free} more)"
    })

    free = figure
    steps = "{troubles[rng.below(troubles.size)]}\narrive a {came}\nleave a {left}\n"
      + "{troubles[rng.below(troubles.size)]}\nrecount a {figure}\n"
    once.add(steps)
    twice.add(steps + "recount a {figure}\n")
  }

  output = play(once + "settle")
  expect_rules_hold(output, [8, 13])
  expect row_with(output, "end").true_count == free + 5
  found = rows_of(output).filter_map(row => row.events[0].strip_prefix("recount at a "))
  expect found.join("\n") == events.join("\n")

  // Each repeat gets a row with the same figures and no news, and the other rows stay the same.
  var expected = ""
  for line in output.lines() {
    expected.add("{line}\n")
    if line.cut_text(" free (") is (start, some(_)) { expected.add("{start} free (no change)\n") }
  }

  expect play(twice + "settle") == expected
}

test "no row takes the true count away from the latest recount" (seed: Int) with scenarios {
  var rng = random.new(seed), input = "shelter a 10 of 20\nshelter b 0 of 5\nreader r 6\n"
  for _ in 0..15 {
    input.add("arrive a {rng.below(8)}\nleave a {rng.below(8)}\nrecount a {rng.below(21)}\n")
    for _ in 0..rng.below(5) { input.add("{troubles[rng.below(troubles.size)]}\n") }
  }

  output = play(input + "settle")
  var count = 10, figure: Int? = none  // There's no figure once people have come or gone.
  for row in rows_of(output) {
    step = row.events[0].words().list()
    if step is ["recount", "at", _, "finds", found, ..] { figure = number(found) }
    if step is [_, _, "at", ..] { figure = none }
    next = row.true_count
    if figure is some(free) { expect min(count, free) <= next <= max(count, free) }
    count = next
  }

  expect figure == count
}

test "the default random run has each kind of trouble, and its seed repeats it" with scenarios {
  output = output_of("random")
  expect_rules_hold(output, [12, 30])
  for words in ["crashes", "cut off", "gives up", "gains", "pending at"] {
    expect output.contains(words)
  }

  expect output_of("random --seed 1") == output
  expect output_of("random --seed 2") != output
}

// The tick and the step of each row that has one.
fn steps_in(output: Str) -> List<Text> {
  news = [" accepts ", " gives up ", " gains ", " updates", " lends ", " returns "]
  var steps = List<Text>()
  for row in rows_of(output) {
    event = row.events[0]
    if event != "end" and not news.any(verb => event.contains(verb)) {
      steps.push("{row.tick} {event}")
    }
  }

  steps
}

test "a random run with lending turns it on, and then plays the same steps" with scenarios {
  plain = steps_in(output_of("random --ticks 200"))
  output = output_of("random --ticks 200 --lend")
  starts: List<Text> = ["0 reader1 starts lending", "0 reader2 starts lending"]
  expect plain[1].starts_with("0 network: ")
  expect steps_in(output) == plain[..2] + starts + plain[2..]
  expect output.contains("reader1 lends ") and output.contains("reader1 returns ")
}

test "options that would leave a shelter with no share are refused" with scenarios {
  options = each("--shelters 0", "--shelters 13", "--tolerance 9 --tolerance 2")
  outcome = run("random {options}")
  expect outcome.exit_code == 2 and outcome.stdout == ""
}

test "the help gives the numbers of shelters that are allowed" with scenarios {
  help = output_of("random --help")
  expect help.contains("how many shelters there are (1 to 1000000) (3 by default)")
}
