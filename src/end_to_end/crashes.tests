// A node that's down, and what it does when it restarts.
import server/scenarios
import ./openings { two_shelters }
import ./playing { play }

test "a reader that's down doesn't repeat a recall that was lost" with scenarios {
  steps = """
    cut south
    shift county 3 from south to north
    tick
    crash county
    mend south
    tick 5
    """
  timeline = """
    tick  true  county ±8  shares  pending  event
    0     50    42..58     4/4     0/0      start
    0     50    42..58     4/4     0/0      south is cut off from every reader
    0     50    42..58     4/4     0/0      county shifts 3 from south to north
    1     50    down       4/4     0/0      county crashes
    1     50    down       4/4     0/0      south is reconnected to every reader
    6     50    down       4/4     0/0      end
      nothing is pending
      awaited by county: 3 from south to north
    messages: 1 sent, 0 repeated, 1 lost
    changes: 0 recorded, 0 accepted, 0 pending

    """
  expect play(two_shelters + steps) == timeline
}

test "a restarted reader takes up its shift at the next tick" with scenarios {
  steps = """
    cut south
    shift county 3 from south to north
    tick
    crash county
    mend south
    tick 5
    restart county
    tick 5
    """
  timeline = """
    tick  true  county ±8  shares  pending  event
    0     50    42..58     4/4     0/0      start
    0     50    42..58     4/4     0/0      south is cut off from every reader
    0     50    42..58     4/4     0/0      county shifts 3 from south to north
    1     50    down       4/4     0/0      county crashes
    1     50    down       4/4     0/0      south is reconnected to every reader
    6     50    42..58     4/4     0/0      county restarts
    8     50    42..58     4/1     0/0      south gives up 3 to county
    10    50    42..58     7/1     0/0      north gains 3 from county
    11    50    42..58     7/1     0/0      end
      nothing is pending
    messages: 12 sent, 0 repeated, 1 lost
    changes: 0 recorded, 0 accepted, 0 pending

    """
  expect play(two_shelters + steps) == timeline
}

test "share that was given up during a reader's crash is awaited until it's saved" with scenarios {
  steps = """
    shift county 3 from south to north
    tick
    crash county
    tick 3
    restart county
    tick
    show
    tick
    show
    tick 2
    """
  timeline = """
    tick  true  county ±8  shares  pending  event
    0     50    42..58     4/4     0/0      start
    0     50    42..58     4/4     0/0      county shifts 3 from south to north
    1     50    down       4/4     0/0      county crashes
    2     50    down       4/1     0/0      south gives up 3 to county
    4     50    42..58     4/1     0/0      county restarts
      nothing is pending
      awaited by county: 3 from south to north
      nothing is pending
    7     50    42..58     7/1     0/0      north gains 3 from county
    8     50    42..58     7/1     0/0      end
      nothing is pending
    messages: 10 sent, 0 repeated, 0 lost
    changes: 0 recorded, 0 accepted, 0 pending

    """
  expect play(two_shelters + steps) == timeline
}

test "a restarted reader repeats a grant that was lost, at the next tick" with scenarios {
  steps = """
    cut north
    shift county 3 from south to north
    tick 4
    crash county
    mend north
    restart county
    tick 5
    """
  timeline = """
    tick  true  county ±8  shares  pending  event
    0     50    42..58     4/4     0/0      start
    0     50    42..58     4/4     0/0      north is cut off from every reader
    0     50    42..58     4/4     0/0      county shifts 3 from south to north
    2     50    42..58     4/1     0/0      south gives up 3 to county
    4     50    down       4/1     0/0      county crashes
    4     50    down       4/1     0/0      north is reconnected to every reader
    4     50    42..58     4/1     0/0      county restarts
    6     50    42..58     7/1     0/0      north gains 3 from county
    9     50    42..58     7/1     0/0      end
      nothing is pending
    messages: 8 sent, 0 repeated, 1 lost
    changes: 0 recorded, 0 accepted, 0 pending

    """
  expect play(two_shelters + steps) == timeline
}

test "no change is accepted on the word of a reader that's down" with scenarios {
  steps = """
    arrive south 10
    tick
    cut south
    shift county 1 from south to north
    tick
    crash county
    mend south
    tick 5
    show
    settle
    """
  timeline = """
    tick  true  county ±8  shares  pending  event
    0     50    42..58     4/4     0/0      start
    0     46    42..58     4/4     0/6      10 arrivals at south; south accepts 4
    1     46    42..58     4/4     0/6      south is cut off from every reader
    1     46    42..58     4/4     0/6      county shifts 1 from south to north
    2     46    38..54     4/4     0/6      county updates
    2     46    down       4/4     0/6      county crashes
    2     46    down       4/4     0/6      south is reconnected to every reader
      pending at south: 6 arrivals
      awaited by county: 1 from south to north
    7     46    38..54     4/4     0/6      all outages end
    9     43    38..54     4/3     0/3      south gives up 1 to county; south accepts 3
    10    43    35..51     4/3     0/3      county updates
    11    40    35..51     5/3     0/0      north gains 1 from county; south accepts 3
    12    40    32..48     5/3     0/0      county updates
    13    40    32..48     5/3     0/0      end
      nothing is pending
    messages: 22 sent, 0 repeated, 2 lost
    changes: 10 recorded, 10 accepted, 0 pending

    """
  expect play(two_shelters + steps) == timeline
}

test "what a reader sent before its crash arrives, and the shelter goes on answering it"
    with scenarios {
  steps = """
    shift county 3 from south to north
    tick
    crash county
    tick 12
    """
  timeline = """
    tick  true  county ±8  shares  pending  event
    0     50    42..58     4/4     0/0      start
    0     50    42..58     4/4     0/0      county shifts 3 from south to north
    1     50    down       4/4     0/0      county crashes
    2     50    down       4/1     0/0      south gives up 3 to county
    13    50    down       4/1     0/0      end
      nothing is pending
      awaited by county: 3 from south to north
    messages: 14 sent, 0 repeated, 0 lost
    changes: 0 recorded, 0 accepted, 0 pending

    """
  expect play(two_shelters + steps) == timeline
}

test "one reader's crash doesn't silence another" with scenarios {
  steps = """
    reader state 20
    cut south
    shift county 2 from south to north
    shift state 5 from south to north
    tick
    crash county
    mend south
    tick 6
    """
  timeline = """
    tick  true  county ±8  shares  state ±20  shares  pending  event
    0     50    42..58     4/4     30..70     10/10   0/0      start
    0     50    42..58     4/4     30..70     10/10   0/0      south is cut off from every reader
    0     50    42..58     4/4     30..70     10/10   0/0      county shifts 2 from south to north
    0     50    42..58     4/4     30..70     10/10   0/0      state shifts 5 from south to north
    1     50    down       4/4     30..70     10/10   0/0      county crashes
    1     50    down       4/4     30..70     10/10   0/0      south is reconnected to every reader
    3     50    down       4/4     30..70     10/5    0/0      south gives up 5 to state
    4     50    down       4/4     30..65     10/5    0/0      state updates
    5     50    down       4/4     30..65     15/5    0/0      north gains 5 from state
    7     50    down       4/4     30..65     15/5    0/0      end
      nothing is pending
      awaited by county: 2 from south to north
    messages: 9 sent, 0 repeated, 2 lost
    changes: 0 recorded, 0 accepted, 0 pending

    """
  expect play(two_shelters + steps) == timeline
}

test "nothing is sent while every node is down" with scenarios {
  steps = """
    cut south
    shift county 3 from south to north
    tick
    crash county
    crash north
    crash south
    tick 30
    """
  timeline = """
    tick  true  county ±8  shares  pending  event
    0     50    42..58     4/4     0/0      start
    0     50    42..58     4/4     0/0      south is cut off from every reader
    0     50    42..58     4/4     0/0      county shifts 3 from south to north
    1     50    down       4/4     0/0      county crashes
    1     50    down       4/4     0/0      north crashes
    1     50    down       4/4     0/0      south crashes
    31    50    down       4/4     0/0      end
      nothing is pending
      awaited by county: 3 from south to north
    messages: 1 sent, 0 repeated, 1 lost
    changes: 0 recorded, 0 accepted, 0 pending

    """
  expect play(two_shelters + steps) == timeline
}
