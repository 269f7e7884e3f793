// What `settle` finishes, and how soon.
import server/scenarios
import ./playing { play }
import ./rows { row_with }

test "settling finishes a backlog and a shift, at whichever tick it begins" with scenarios {
  crowd = each(0, 1, 2, 9, 30)
  input = "shelter a 30 of 30\nshelter b 5 of 5\nreader r 8\nreader q 40\n"
    + "{each("cut a", "crash b", "delay 100")}\narrive a {crowd}\nshift r 3 from a to b\n"
    + "tick {each(0..10)}\nsettle"
  end = row_with(play(input), "end")
  expect end.true_count == 35 - crowd and end.readers[0].shares == [1, 7] and end.pending == [0, 0]
}

test "settle finishes a ring of shifts, though it changes nobody's own share" with scenarios {
  input = """
    shelter a 5 of 9
    shelter b 5 of 9
    shelter c 5 of 9
    reader r 12
    shift r 2 from b to c
    shift r 2 from a to b
    shift r 2 from c to a
    show
    settle
    """
  timeline = """
    tick  true  r ±12   shares    pending  event
    0     15    3..27   4/4/4     0/0/0    start
    0     15    3..27   4/4/4     0/0/0    r shifts 2 from b to c
    0     15    3..27   4/4/4     0/0/0    r shifts 2 from a to b
    0     15    3..27   4/4/4     0/0/0    r shifts 2 from c to a
      nothing is pending
      awaited by r: 2 from a to b
      awaited by r: 2 from b to a
    0     15    3..27   4/4/4     0/0/0    all outages end
    2     15    3..27   2/2/4     0/0/0    a gives up 2 to r; b gives up 2 to r
    4     15    3..27   4/4/4     0/0/0    a gains 2 from r; b gains 2 from r
    4     15    3..27   4/4/4     0/0/0    end
      nothing is pending
    messages: 12 sent, 0 repeated, 0 lost
    changes: 0 recorded, 0 accepted, 0 pending

    """
  expect play(input) == timeline
}

// North's queue moves a bed every other tick, and loses two ticks when south's loan is ended.
fn held_up_queue(ticks_before: Int) -> Text {
  """
    shelter north 50 of 60
    shelter south 50 of 60
    reader county 7
    reader state 2
    shift county 3 from north to south
    lend county on
    arrive north 20
    crash state
    tick {ticks_before}
    arrive south 5
    settle
    """
}

test "settle keeps its deadline when the end of a loan has held a queue up" with scenarios {
  start = each(10..20)
  output = play(held_up_queue(start))
  expect row_with(output, "all outages end").pending == [19, 4]
  end = row_with(output, "end")
  expect end.tick <= start + 25 + 2 * 19
  expect end.readers[0].shares == [1, 6] and end.pending == [0, 0]
  expect not output.contains("lent by")
}

test "a held-up queue that misses a tenth tick's report waits for the next" with scenarios {
  timeline = """
    tick  true  county ±7  shares  state ±2  shares  pending  event
    0     100   93..107    4/3     98..102   1/1     0/0      start
    0     100   93..107    4/3     98..102   1/1     0/0      county shifts 3 from north to south
    0     100   93..107    4/3     98..102   1/1     0/0      county starts lending
    0     99    93..107    4/3     98..102   1/1     19/0     20 arrivals at north; north accepts 1
    0     99    93..107    4/3     down      1/1     19/0     state crashes
    2     99    93..107    1/3     down      1/1     19/0     north gives up 3 to county
    3     99    92..106    1/3     down      1/1     19/0     county updates; county lends 3 from south to north
    4     99    92..106    4/3     down      1/1     19/0     north gains 3 from county
    10    98    92..106    4/3     down      1/1     19/4     5 arrivals at south; south accepts 1
    10    98    92..106    4/3     98..102   1/1     19/4     all outages end
    12    98    92..106    4/3     96..100   1/1     19/4     state updates
    13    96    92..106    4/3     96..100   1/1     18/3     north accepts 1; south accepts 1
    14    96    90..104    4/3     94..98    1/1     18/3     county updates; state updates; county returns 3 from north to south
    15    95    90..104    1/3     94..98    1/1     18/2     north gives up 3 to county; south accepts 1
    16    95    89..103    1/3     93..97    1/1     18/2     county updates; state updates
    17    93    89..103    1/6     93..97    1/1     17/1     north accepts 1; south gains 3 from county; south accepts 1
    18    93    88..102    1/6     91..95    1/1     17/1     county updates; state updates
    19    91    88..102    1/6     91..95    1/1     16/0     north accepts 1; south accepts 1
    20    91    84..98     1/6     89..93    1/1     16/0     county updates; state updates; county lends 3 from south to north
    21    90    84..98     1/3     89..93    1/1     15/0     north accepts 1; south gives up 3 to county
    22    90    83..97     1/3     88..92    1/1     15/0     county updates; state updates
    23    89    83..97     4/3     88..92    1/1     14/0     north gains 3 from county; north accepts 1
    24    89    83..97     4/3     87..91    1/1     14/0     state updates
    25    88    83..97     4/3     87..91    1/1     13/0     north accepts 1
    26    88    81..95     4/3     86..90    1/1     13/0     county updates; state updates
    27    87    81..95     4/3     86..90    1/1     12/0     north accepts 1
    28    87    81..95     4/3     85..89    1/1     12/0     state updates
    29    86    81..95     4/3     85..89    1/1     11/0     north accepts 1
    30    86    79..93     4/3     84..88    1/1     11/0     county updates; state updates
    31    85    79..93     4/3     84..88    1/1     10/0     north accepts 1
    32    85    79..93     4/3     83..87    1/1     10/0     state updates
    33    84    79..93     4/3     83..87    1/1     9/0      north accepts 1
    34    84    77..91     4/3     82..86    1/1     9/0      county updates; state updates
    35    83    77..91     4/3     82..86    1/1     8/0      north accepts 1
    36    83    77..91     4/3     81..85    1/1     8/0      state updates
    37    82    77..91     4/3     81..85    1/1     7/0      north accepts 1
    38    82    75..89     4/3     80..84    1/1     7/0      county updates; state updates
    39    81    75..89     4/3     80..84    1/1     6/0      north accepts 1
    40    81    75..89     4/3     79..83    1/1     6/0      state updates
    41    80    74..88     4/3     79..83    1/1     5/0      north accepts 1; county updates
    42    80    73..87     4/3     78..82    1/1     5/0      county updates; state updates
    43    79    73..87     4/3     78..82    1/1     4/0      north accepts 1
    44    79    73..87     4/3     77..81    1/1     4/0      state updates
    45    78    73..87     4/3     77..81    1/1     3/0      north accepts 1
    46    78    71..85     4/3     76..80    1/1     3/0      county updates; state updates
    47    77    71..85     4/3     76..80    1/1     2/0      north accepts 1
    48    77    71..85     4/3     75..79    1/1     2/0      state updates
    49    76    71..85     4/3     75..79    1/1     1/0      north accepts 1
    50    76    69..83     4/3     74..78    1/1     1/0      county updates; state updates
    51    75    69..83     4/3     74..78    1/1     0/0      north accepts 1
    52    75    69..83     4/3     73..77    1/1     0/0      state updates
    61    75    68..82     4/3     73..77    1/1     0/0      county updates; county returns 3 from north to south
    62    75    68..82     1/3     73..77    1/1     0/0      north gives up 3 to county
    64    75    68..82     1/6     73..77    1/1     0/0      south gains 3 from county
    64    75    68..82     1/6     73..77    1/1     0/0      end
      nothing is pending
    messages: 206 sent, 0 repeated, 0 lost
    changes: 25 recorded, 25 accepted, 0 pending

    """
  expect play(held_up_queue(10)) == timeline
}

test "settle plays a held-up queue just as mending its link and ticking would" with scenarios {
  input = """
    shelter north 50 of 60
    shelter south 50 of 60
    reader county 2
    reader state 8
    shift state 3 from north to south
    lend state on
    arrive north 12
    cut north
    tick 8
    arrive north 12
    tick 4
    arrive south 5

    """
  settled = play(input + "settle")
  left_alone = play(input + "mend north\ntick 53")
  expect settled == left_alone.replace("north is reconnected to every reader", "all outages end")
}
