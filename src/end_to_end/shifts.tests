// Shifts that overlap, and the list of share that's awaited.
import server/scenarios
import ./openings { four_shelters }
import ./playing { play }

test "a shift whose giver is cut off takes nothing from another shift" with scenarios {
  steps = """
    cut north
    shift county 3 from north to south
    shift county 3 from east to west
    arrive west 20
    tick 8
    mend north
    tick 6
    """
  timeline = """
    tick  true  county ±16  shares       pending      event
    0     100   84..116     4/4/4/4      0/0/0/0      start
    0     100   84..116     4/4/4/4      0/0/0/0      north is cut off from every reader
    0     100   84..116     4/4/4/4      0/0/0/0      county shifts 3 from north to south
    0     100   84..116     4/4/4/4      0/0/0/0      county shifts 3 from east to west
    0     96    84..116     4/4/4/4      0/0/0/16     20 arrivals at west; west accepts 4
    2     96    80..112     4/4/1/4      0/0/0/16     east gives up 3 to county; county updates
    3     92    80..112     4/4/1/4      0/0/0/12     west accepts 4
    4     89    76..108     4/4/1/7      0/0/0/9      west gains 3 from county; west accepts 3; county updates
    5     85    73..105     4/4/1/7      0/0/0/5      west accepts 4; county updates
    6     82    69..101     4/4/1/7      0/0/0/2      west accepts 3; county updates
    7     80    66..98      4/4/1/7      0/0/0/0      west accepts 2; county updates
    8     80    64..96      4/4/1/7      0/0/0/0      county updates
    8     80    64..96      4/4/1/7      0/0/0/0      north is reconnected to every reader
    10    80    64..96      1/4/1/7      0/0/0/0      north gives up 3 to county
    12    80    64..96      1/7/1/7      0/0/0/0      south gains 3 from county
    14    80    64..96      1/7/1/7      0/0/0/0      end
      nothing is pending
    messages: 40 sent, 0 repeated, 8 lost
    changes: 20 recorded, 20 accepted, 0 pending

    """
  expect play(four_shelters + steps) == timeline
}

test "a shift with both ends out of reach takes nothing from a later shift" with scenarios {
  steps = """
    crash north
    cut south
    shift county 3 from north to south
    tick 2
    shift county 3 from east to west
    tick 6
    settle
    """
  timeline = """
    tick  true  county ±16  shares       pending      event
    0     100   84..116     4/4/4/4      0/0/0/0      start
    0     100   84..116     4/4/4/4      0/0/0/0      north crashes
    0     100   84..116     4/4/4/4      0/0/0/0      south is cut off from every reader
    0     100   84..116     4/4/4/4      0/0/0/0      county shifts 3 from north to south
    2     100   84..116     4/4/4/4      0/0/0/0      county shifts 3 from east to west
    4     100   84..116     4/4/1/4      0/0/0/0      east gives up 3 to county
    6     100   84..116     4/4/1/7      0/0/0/0      west gains 3 from county
    8     100   84..116     4/4/1/7      0/0/0/0      all outages end
    10    100   84..116     1/4/1/7      0/0/0/0      north gives up 3 to county
    12    100   84..116     1/7/1/7      0/0/0/0      south gains 3 from county
    12    100   84..116     1/7/1/7      0/0/0/0      end
      nothing is pending
    messages: 27 sent, 0 repeated, 0 lost
    changes: 0 recorded, 0 accepted, 0 pending

    """
  expect play(four_shelters + steps) == timeline
}

test "a reader's crash doesn't forget who is owed what" with scenarios {
  steps = """
    cut north
    shift county 3 from north to south
    shift county 3 from east to west
    tick 2
    crash county
    tick 2
    restart county
    tick 5
    """
  timeline = """
    tick  true  county ±16  shares       pending      event
    0     100   84..116     4/4/4/4      0/0/0/0      start
    0     100   84..116     4/4/4/4      0/0/0/0      north is cut off from every reader
    0     100   84..116     4/4/4/4      0/0/0/0      county shifts 3 from north to south
    0     100   84..116     4/4/4/4      0/0/0/0      county shifts 3 from east to west
    2     100   84..116     4/4/1/4      0/0/0/0      east gives up 3 to county
    2     100   down        4/4/1/4      0/0/0/0      county crashes
    4     100   84..116     4/4/1/4      0/0/0/0      county restarts
    7     100   84..116     4/4/1/7      0/0/0/0      west gains 3 from county
    9     100   84..116     4/4/1/7      0/0/0/0      end
      nothing is pending
      awaited by county: 3 from north to south
    messages: 18 sent, 0 repeated, 7 lost
    changes: 0 recorded, 0 accepted, 0 pending

    """
  expect play(four_shelters + steps) == timeline
}

test "when a giver gives up only a part, its oldest shift is served first" with scenarios {
  steps = """
    arrive east 3
    shift county 1 from east to west
    shift county 2 from east to south
    cut east
    tick
    mend east
    tick 8
    """
  timeline = """
    tick  true  county ±16  shares       pending      event
    0     100   84..116     4/4/4/4      0/0/0/0      start
    0     97    84..116     4/4/4/4      0/0/0/0      3 arrivals at east; east accepts 3
    0     97    84..116     4/4/4/4      0/0/0/0      county shifts 1 from east to west
    0     97    84..116     4/4/4/4      0/0/0/0      county shifts 2 from east to south
    0     97    84..116     4/4/4/4      0/0/0/0      east is cut off from every reader
    1     97    84..116     4/4/4/4      0/0/0/0      east is reconnected to every reader
    3     97    81..113     4/4/3/4      0/0/0/0      east gives up 1 to county; county updates
    4     97    81..113     4/4/1/4      0/0/0/0      east gives up 2 to county
    5     97    81..113     4/4/1/5      0/0/0/0      west gains 1 from county
    6     97    81..113     4/6/1/5      0/0/0/0      south gains 2 from county
    9     97    81..113     4/6/1/5      0/0/0/0      end
      nothing is pending
    messages: 13 sent, 0 repeated, 2 lost
    changes: 3 recorded, 3 accepted, 0 pending

    """
  expect play(four_shelters + steps) == timeline
}

test "a shelter that's owed by two givers gains from the one in reach" with scenarios {
  steps = """
    cut north
    shift county 2 from north to south
    shift county 1 from north to west
    shift county 3 from east to west
    tick 6
    settle
    """
  timeline = """
    tick  true  county ±16  shares       pending      event
    0     100   84..116     4/4/4/4      0/0/0/0      start
    0     100   84..116     4/4/4/4      0/0/0/0      north is cut off from every reader
    0     100   84..116     4/4/4/4      0/0/0/0      county shifts 2 from north to south
    0     100   84..116     4/4/4/4      0/0/0/0      county shifts 1 from north to west
    0     100   84..116     4/4/4/4      0/0/0/0      county shifts 3 from east to west
    2     100   84..116     4/4/1/4      0/0/0/0      east gives up 3 to county
    4     100   84..116     4/4/1/7      0/0/0/0      west gains 3 from county
    6     100   84..116     4/4/1/7      0/0/0/0      all outages end
    8     100   84..116     1/4/1/7      0/0/0/0      north gives up 3 to county
    10    100   84..116     1/6/1/8      0/0/0/0      south gains 2 from county; west gains 1 from county
    10    100   84..116     1/6/1/8      0/0/0/0      end
      nothing is pending
    messages: 25 sent, 0 repeated, 6 lost
    changes: 0 recorded, 0 accepted, 0 pending

    """
  expect play(four_shelters + steps) == timeline
}

test "a receiver that's cut off doesn't hold up its giver's next shift" with scenarios {
  steps = """
    cut south
    shift county 2 from east to south
    shift county 1 from east to west
    tick 6
    """
  timeline = """
    tick  true  county ±16  shares       pending      event
    0     100   84..116     4/4/4/4      0/0/0/0      start
    0     100   84..116     4/4/4/4      0/0/0/0      south is cut off from every reader
    0     100   84..116     4/4/4/4      0/0/0/0      county shifts 2 from east to south
    0     100   84..116     4/4/4/4      0/0/0/0      county shifts 1 from east to west
    2     100   84..116     4/4/1/4      0/0/0/0      east gives up 3 to county
    4     100   84..116     4/4/1/5      0/0/0/0      west gains 1 from county
    6     100   84..116     4/4/1/5      0/0/0/0      end
      nothing is pending
    messages: 8 sent, 0 repeated, 1 lost
    changes: 0 recorded, 0 accepted, 0 pending

    """
  expect play(four_shelters + steps) == timeline
}

test "a shelter that gives up and gains the same share gets a row" with scenarios {
  input = """
    shelter a 30 of 40
    shelter b 30 of 40
    reader county 8
    cut a
    shift county 2 from b to a
    tick 3
    shift county 2 from a to b
    settle
    """
  timeline = """
    tick  true  county ±8  shares  pending  event
    0     60    52..68     4/4     0/0      start
    0     60    52..68     4/4     0/0      a is cut off from every reader
    0     60    52..68     4/4     0/0      county shifts 2 from b to a
    2     60    52..68     4/2     0/0      b gives up 2 to county
    3     60    52..68     4/2     0/0      county shifts 2 from a to b
    3     60    52..68     4/2     0/0      all outages end
    5     60    52..68     4/2     0/0      a gives up 2 to county; a gains 2 from county
    7     60    52..68     4/4     0/0      b gains 2 from county
    7     60    52..68     4/4     0/0      end
      nothing is pending
    messages: 14 sent, 0 repeated, 1 lost
    changes: 0 recorded, 0 accepted, 0 pending

    """
  expect play(input) == timeline
}

test "awaited share is totaled and sorted, and is listed for a reader that's down" with scenarios {
  input = """
    shelter a 30 of 40
    shelter b 30 of 40
    shelter c 30 of 40
    reader county 24
    reader state 30
    cut c
    shift state 5 from c to a
    shift county 1 from c to b
    shift county 2 from c to a
    shift county 3 from c to b
    crash state
    show
    settle
    """
  timeline = """
    tick  true  county ±24  shares    state ±30  shares    pending   event
    0     90    66..114     8/8/8     60..120    10/10/10  0/0/0     start
    0     90    66..114     8/8/8     60..120    10/10/10  0/0/0     c is cut off from every reader
    0     90    66..114     8/8/8     60..120    10/10/10  0/0/0     state shifts 5 from c to a
    0     90    66..114     8/8/8     60..120    10/10/10  0/0/0     county shifts 1 from c to b
    0     90    66..114     8/8/8     60..120    10/10/10  0/0/0     county shifts 2 from c to a
    0     90    66..114     8/8/8     60..120    10/10/10  0/0/0     county shifts 3 from c to b
    0     90    66..114     8/8/8     down       10/10/10  0/0/0     state crashes
      nothing is pending
      awaited by county: 2 from c to a
      awaited by county: 4 from c to b
      awaited by state: 5 from c to a
    0     90    66..114     8/8/8     60..120    10/10/10  0/0/0     all outages end
    2     90    66..114     8/8/2     60..120    10/10/5   0/0/0     c gives up 6 to county; c gives up 5 to state
    3     90    66..112     8/8/2     60..115    10/10/5   0/0/0     county updates; state updates
    4     90    66..112     10/12/2   60..115    15/10/5   0/0/0     a gains 2 from county; a gains 5 from state; b gains 4 from county
    4     90    66..112     10/12/2   60..115    15/10/5   0/0/0     end
      nothing is pending
    messages: 15 sent, 0 repeated, 0 lost
    changes: 0 recorded, 0 accepted, 0 pending

    """
  expect play(input) == timeline
}
