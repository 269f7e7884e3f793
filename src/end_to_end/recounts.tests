// Recounts, and the stretches that they let through.
import random
import server/scenarios
import ./openings { two_shelters_one_nearly_empty }
import ./playing { play }
import ./rows { expect_rules_hold, number, row_with, rows_of }

test "a recount corrects the count in its own row, and only once" with scenarios {
  steps = """
    recount north 27
    recount north 27
    recount south 20
    tick 3
    """
  timeline = """
    tick  true  county ±8  shares  pending  event
    0     48    40..54     4/4     0/0      start
    0     45    40..54     4/4     0/0      recount at north finds 27 free (3 fewer); north accepts 3
    0     45    40..54     4/4     0/0      recount at north finds 27 free (no change)
    0     47    40..54     4/4     0/0      recount at south finds 20 free (2 more); south accepts 2
    2     47    39..51     4/4     0/0      county updates
    3     47    39..51     4/4     0/0      end
      nothing is pending
    messages: 8 sent, 0 repeated, 0 lost
    changes: 5 recorded, 5 accepted, 0 pending

    """
  expect play(two_shelters_one_nearly_empty + steps) == timeline
}

test "a recount goes by the register, after the people who came and went" with scenarios {
  steps = """
    reader state 20
    arrive north 2
    tick 3
    recount north 28
    leave north 1
    recount north 30
    settle
    """
  timeline = """
    tick  true  county ±8  shares  state ±20  shares  pending  event
    0     48    40..54     4/4     28..60     10/10   0/0      start
    0     46    40..54     4/4     28..60     10/10   0/0      2 arrivals at north; north accepts 2
    2     46    38..52     4/4     28..60     10/10   0/0      county updates
    3     46    38..52     4/4     28..60     10/10   0/0      recount at north finds 28 free (no change)
    3     47    38..52     4/4     28..60     10/10   0/0      1 departure at north; north accepts 1
    3     48    38..52     4/4     28..60     10/10   0/0      recount at north finds 30 free (1 more); north accepts 1
    3     48    38..52     4/4     28..60     10/10   0/0      all outages end
    5     48    40..54     4/4     28..60     10/10   0/0      county updates
    12    48    40..54     4/4     28..60     10/10   0/0      end
      nothing is pending
    messages: 16 sent, 0 repeated, 0 lost
    changes: 4 recorded, 4 accepted, 0 pending

    """
  expect play(two_shelters_one_nearly_empty + steps) == timeline
}

test "a shelter is full or empty by its recount" with scenarios {
  input = """
    shelter north 2 of 40
    shelter south 18 of 20
    reader county 12
    recount north 0
    arrive north 1
    leave north 2
    arrive north 3
    recount south 20
    leave south 1
    settle
    """
  timeline = """
    tick  true  county ±12  shares  pending  event
    0     20    12..28      6/6     0/0      start
    0     18    12..28      6/6     0/0      recount at north finds 0 free (2 fewer); north accepts 2
    0     18    12..28      6/6     0/0      1 arrival at north (1 refused: it's full)
    0     20    12..28      6/6     0/0      2 departures at north; north accepts 2
    0     18    12..28      6/6     0/0      3 arrivals at north (1 refused: it's full); north accepts 2
    0     20    12..28      6/6     0/0      recount at south finds 20 free (2 more); south accepts 2
    0     20    12..28      6/6     0/0      1 departure at south (1 refused: it's empty)
    0     20    12..28      6/6     0/0      all outages end
    2     20    12..26      6/6     0/0      county updates
    11    20    14..26      6/6     0/0      county updates
    12    20    14..26      6/6     0/0      end
      nothing is pending
    messages: 8 sent, 0 repeated, 0 lost
    changes: 8 recorded, 8 accepted, 0 pending

    """
  expect play(input) == timeline
}

test "a shelter saves at a recount, even with no change" with scenarios {
  steps = """
    shift county 2 from south to north
    tick 3
    recount north 30
    recount north 25
    settle
    """
  timeline = """
    tick  true  county ±8  shares  pending  event
    0     48    40..54     4/4     0/0      start
    0     48    40..54     4/4     0/0      county shifts 2 from south to north
    2     48    40..54     4/2     0/0      south gives up 2 to county
    3     48    40..56     4/2     0/0      county updates
    3     48    40..56     6/2     0/0      recount at north finds 30 free (no change); north gains 2 from county
    3     43    40..56     6/2     0/0      recount at north finds 25 free (5 fewer); north accepts 5
    3     43    40..56     6/2     0/0      all outages end
    5     43    35..51     6/2     0/0      county updates
    6     43    35..51     6/2     0/0      end
      nothing is pending
    messages: 11 sent, 0 repeated, 0 lost
    changes: 5 recorded, 5 accepted, 0 pending

    """
  expect play(two_shelters_one_nearly_empty + steps) == timeline
}

test "what doesn't fit of a recount is pending, and isn't entered twice" with scenarios {
  steps = """
    recount north 20
    recount north 20
    show
    tick 6
    """
  timeline = """
    tick  true  county ±8  shares  pending  event
    0     48    40..54     4/4     0/0      start
    0     44    40..54     4/4     6/0      recount at north finds 20 free (10 fewer); north accepts 4
    0     44    40..54     4/4     6/0      recount at north finds 20 free (no change)
      pending at north: 6 arrivals
    2     44    36..50     4/4     6/0      county updates
    3     40    36..50     4/4     2/0      north accepts 4
    4     40    32..46     4/4     2/0      county updates
    5     38    32..46     4/4     0/0      north accepts 2
    6     38    30..44     4/4     0/0      county updates
    6     38    30..44     4/4     0/0      end
      nothing is pending
    messages: 11 sent, 0 repeated, 0 lost
    changes: 10 recorded, 10 accepted, 0 pending

    """
  expect play(two_shelters_one_nearly_empty + steps) == timeline
}

test "a recount at a shelter that's down waits in its register" with scenarios {
  steps = """
    crash north
    recount north 28
    recount north 28
    tick 2
    restart north
    tick
    """
  timeline = """
    tick  true  county ±8  shares  pending  event
    0     48    40..54     4/4     0/0      start
    0     48    40..54     4/4     0/0      north crashes
    0     48    40..54     4/4     2/0      recount at north finds 28 free (2 fewer)
    0     48    40..54     4/4     2/0      recount at north finds 28 free (no change)
    2     48    40..54     4/4     2/0      north restarts
    3     46    40..54     4/4     0/0      north accepts 2
    3     46    40..54     4/4     0/0      end
      nothing is pending
    messages: 1 sent, 0 repeated, 0 lost
    changes: 2 recorded, 2 accepted, 0 pending

    """
  expect play(two_shelters_one_nearly_empty + steps) == timeline
}

test "a recount counts the changes that are pending, and waits behind them" with scenarios {
  steps = """
    cut north
    arrive north 10
    recount north 23
    recount north 0
    arrive north 1
    """
  timeline = """
    tick  true  county ±8  shares  pending  event
    0     48    40..54     4/4     0/0      start
    0     48    40..54     4/4     0/0      north is cut off from every reader
    0     44    40..54     4/4     6/0      10 arrivals at north; north accepts 4
    0     44    40..54     4/4     9/0      recount at north finds 23 free (3 more)
    0     44    40..54     4/4     32/0     recount at north finds 0 free (23 fewer)
    0     44    40..54     4/4     32/0     1 arrival at north (1 refused: it's full)
    0     44    40..54     4/4     32/0     end
      pending at north: 6 arrivals, 3 departures, 23 arrivals
    messages: 0 sent, 0 repeated, 0 lost
    changes: 36 recorded, 4 accepted, 32 pending

    """
  expect play(two_shelters_one_nearly_empty + steps) == timeline
}

test "a mistyped recount goes no further once it's corrected" with scenarios {
  input = """
    shelter north 0 of 40
    reader county 4
    recount north 40
    recount north 0
    show
    settle
    """
  timeline = """
    tick  true  county ±4  shares  pending  event
    0     0     0..4       4       0        start
    0     4     0..4       4       36       recount at north finds 40 free (40 more); north accepts 4
    0     4     0..4       4       4        recount at north finds 0 free (40 fewer); north accepts 72
      pending at north: 4 arrivals
    0     4     0..4       4       4        all outages end
    2     4     0..8       4       4        county updates
    3     0     0..8       4       0        north accepts 4
    4     0     0..4       4       0        county updates
    5     0     0..4       4       0        end
      nothing is pending
    messages: 8 sent, 0 repeated, 0 lost
    changes: 80 recorded, 80 accepted, 0 pending

    """
  expect play(input) == timeline
}

test "what's left of a corrected recount waits for share, and the rest uses none" with scenarios {
  input = """
    shelter north 0 of 40
    reader county 4
    recount north 40
    recount north 8
    show
    settle
    """
  timeline = """
    tick  true  county ±4  shares  pending  event
    0     0     0..4       4       0        start
    0     4     0..4       4       36       recount at north finds 40 free (40 more); north accepts 4
    0     4     0..4       4       68       recount at north finds 8 free (32 fewer)
      pending at north: 36 departures, 32 arrivals
    0     4     0..4       4       68       all outages end
    2     4     0..8       4       68       county updates
    3     8     0..8       4       0        north accepts 68
    4     8     4..12      4       0        county updates
    5     8     4..12      4       0        end
      nothing is pending
    messages: 8 sent, 0 repeated, 0 lost
    changes: 72 recorded, 72 accepted, 0 pending

    """
  expect play(input) == timeline
}

test "a stretch may hold real arrivals, and is accepted while cut off" with scenarios {
  input = """
    shelter north 3 of 40
    reader county 4
    reader state 10
    cut north
    recount north 30
    arrive north 1
    tick 3
    recount north 2
    leave north 6
    show
    mend north
    settle
    """
  timeline = """
    tick  true  county ±4  shares  state ±10  shares  pending  event
    0     3     0..7       4       0..13      10      0        start
    0     3     0..7       4       0..13      10      0        north is cut off from every reader
    0     7     0..7       4       0..13      10      23       recount at north finds 30 free (27 more); north accepts 4
    0     7     0..7       4       0..13      10      24       1 arrival at north
    3     7     0..7       4       0..13      10      5        recount at north finds 2 free (27 fewer); north accepts 46
    3     7     0..7       4       0..13      10      11       6 departures at north
      pending at north: 5 arrivals, 6 departures
    3     7     0..7       4       0..13      10      11       north is reconnected to every reader
    3     7     0..7       4       0..13      10      11       all outages end
    5     7     3..11      4       0..13      10      11       county updates
    6     3     3..11      4       0..13      10      7        north accepts 4
    7     3     0..7       4       0..13      10      7        county updates
    8     5     0..7       4       0..13      10      3        north accepts 4
    9     5     1..9       4       0..13      10      3        county updates
    10    8     1..9       4       0..13      10      0        north accepts 3
    11    8     4..12      4       0..18      10      0        county updates; state updates
    12    8     4..12      4       0..18      10      0        end
      nothing is pending
    messages: 27 sent, 0 repeated, 3 lost
    changes: 61 recorded, 61 accepted, 0 pending

    """
  expect play(input) == timeline
}

test "a stretch waits for a restart, and ends at the latest recount" with scenarios {
  input = """
    shelter north 30 of 40
    reader county 4
    crash north
    recount north 3
    recount north 30
    arrive north 4
    leave north 4
    tick 2
    show
    restart north
    tick
    """
  timeline = """
    tick  true  county ±4  shares  pending  event
    0     30    26..34     4       0        start
    0     30    26..34     4       0        north crashes
    0     30    26..34     4       27       recount at north finds 3 free (27 fewer)
    0     30    26..34     4       54       recount at north finds 30 free (27 more)
    0     30    26..34     4       58       4 arrivals at north
    0     30    26..34     4       62       4 departures at north
      pending at north: 27 arrivals, 27 departures, 4 arrivals, 4 departures
    2     30    26..34     4       62       north restarts
    3     26    26..34     4       4        north accepts 58
    3     26    26..34     4       4        end
      pending at north: 4 departures
    messages: 1 sent, 0 repeated, 0 lost
    changes: 62 recorded, 58 accepted, 4 pending

    """
  expect play(input) == timeline
}

test "a recount with no change lets a stretch through" with scenarios {
  input = """
    shelter north 30 of 40
    reader county 4
    cut north
    arrive north 10
    leave north 6
    arrive north 3
    leave north 3
    show
    recount north 26
    recount north 26
    """
  timeline = """
    tick  true  county ±4  shares  pending  event
    0     30    26..34     4       0        start
    0     30    26..34     4       0        north is cut off from every reader
    0     26    26..34     4       6        10 arrivals at north; north accepts 4
    0     26    26..34     4       12       6 departures at north
    0     26    26..34     4       15       3 arrivals at north
    0     26    26..34     4       18       3 departures at north
      pending at north: 6 arrivals, 6 departures, 3 arrivals, 3 departures
    0     26    26..34     4       0        recount at north finds 26 free (no change); north accepts 18
    0     26    26..34     4       0        recount at north finds 26 free (no change)
    0     26    26..34     4       0        end
      nothing is pending
    messages: 0 sent, 0 repeated, 0 lost
    changes: 22 recorded, 22 accepted, 0 pending

    """
  expect play(input) == timeline
}

const troubles: List<Text> = [
  "crash a",
  "restart a",
  "cut a",
  "mend a",
  "crash r",
  "restart r",
  "loss 40",
  "delay 3",
  "lend r on",
  "shift r 1 from b to a",
  "tick",
  "tick 4",
]

test "recounts keep the rules among arrivals and outages, and a repeat changes nothing" (seed: Int)
    with scenarios {
  var rng = random.new(seed), free = 10, events = List<Text>()
  var once = "shelter a 10 of 20\nshelter b 5 of 5\nreader r 8\nreader q 13\n", twice = copy once
  for _ in 0..15 {
    (came, left, figure) = (rng.below(8), rng.below(8), rng.below(21))
    free = min(max(free - came, 0) + left, 20)
    events.push(match (figure - free).sign() {
      -1 => "finds {figure} free ({free - figure} fewer)"
      0 => "finds {figure} free (no change)"
      else => "finds {figure} free ({figure - free} more)"
    })

    free = figure
    steps = "{troubles[rng.below(troubles.size)]}\narrive a {came}\nleave a {left}\n"
      + "{troubles[rng.below(troubles.size)]}\nrecount a {figure}\n"
    once.add(steps)
    twice.add(steps + "recount a {figure}\n")
  }

  output = play(once + "settle")
  expect_rules_hold(output, [8, 13])
  expect row_with(output, "end").true_count == free + 5
  found = rows_of(output).filter_map(row => row.events[0].strip_prefix("recount at a "))
  expect found.join("\n") == events.join("\n")

  // Each repeat gets a row with the same figures and no news, and the other rows stay the same.
  var expected = ""
  for line in output.lines() {
    expected.add("{line}\n")
    if line.cut_text(" free (") is (start, some(_)) { expected.add("{start} free (no change)\n") }
  }

  expect play(twice + "settle") == expected
}

test "no row takes the true count away from the latest recount" (seed: Int) with scenarios {
  var rng = random.new(seed), input = "shelter a 10 of 20\nshelter b 0 of 5\nreader r 6\n"
  for _ in 0..15 {
    input.add("arrive a {rng.below(8)}\nleave a {rng.below(8)}\nrecount a {rng.below(21)}\n")
    for _ in 0..rng.below(5) { input.add("{troubles[rng.below(troubles.size)]}\n") }
  }

  output = play(input + "settle")
  var count = 10, figure: Int? = none  // There's no figure once people have come or gone.
  for row in rows_of(output) {
    step = row.events[0].words().list()
    if step is ["recount", "at", _, "finds", found, ..] { figure = number(found) }
    if step is [_, _, "at", ..] { figure = none }
    next = row.true_count
    if figure is some(free) { expect min(count, free) <= next <= max(count, free) }
    count = next
  }

  expect figure == count
}
