// Lending, and the lists of what's lent and awaited.
import random
import server/scenarios
import ./openings { three_shelters, two_shelters }
import ./playing { play }
import ./rows { number, row_with, rows_of }

const busload_script: [u8] = embed "../../examples/busload.txt"

test "the busload is accepted in 27 ticks with lending, and in 149 without" with scenarios {
  (step, ticks) = each(("lend county on", 27), ("", 149))
  input = busload_script.utf8_lossy().replace("lend county on", step)
  output = play(input)
  accepting = rows_of(output).filter(row => row.events.any(event => event.contains(" accepts ")))
  expect accepting.last()?.tick == ticks and output.ends_with("150 accepted, 0 pending\n")
}

test "idle shelters lend to a busy one, and get their share back" with scenarios {
  steps = """
    lend county on
    arrive north 40
    tick 4
    show
    settle
    """
  timeline = """
    tick  true  county ±12  shares    pending   event
    0     130   118..142    4/4/4     0/0/0     start
    0     130   118..142    4/4/4     0/0/0     county starts lending
    0     126   118..142    4/4/4     36/0/0    40 arrivals at north; north accepts 4
    2     126   114..138    4/4/4     36/0/0    county updates; county lends 2 from south to north; county lends 2 from east to north
    3     122   114..138    4/2/2     32/0/0    north accepts 4; south gives up 2 to county; east gives up 2 to county
    4     122   110..134    4/2/2     32/0/0    county updates
      pending at north: 32 arrivals
      lent by county: 2 from south to north
      lent by county: 2 from east to north
    4     122   110..134    4/2/2     32/0/0    all outages end
    5     114   110..134    8/2/2     24/0/0    north gains 4 from county; north accepts 8
    6     114   102..126    8/2/2     24/0/0    county updates
    7     106   102..126    8/2/2     16/0/0    north accepts 8
    8     106   94..118     8/2/2     16/0/0    county updates
    9     98    94..118     8/2/2     8/0/0     north accepts 8
    10    98    86..110     8/2/2     8/0/0     county updates
    11    90    86..110     8/2/2     0/0/0     north accepts 8
    12    90    78..102     8/2/2     0/0/0     county updates; county returns 2 from north to south; county returns 2 from north to east
    13    90    78..102     4/2/2     0/0/0     north gives up 4 to county
    15    90    78..102     4/4/4     0/0/0     south gains 2 from county; east gains 2 from county
    15    90    78..102     4/4/4     0/0/0     end
      nothing is pending
    messages: 46 sent, 0 repeated, 0 lost
    changes: 40 recorded, 40 accepted, 0 pending

    """
  expect play(three_shelters + steps) == timeline
}

test "a small queue borrows nothing, and the longest is served first" with scenarios {
  input = """
    shelter north 50 of 60
    shelter south 40 of 50
    shelter east 40 of 50
    shelter west 40 of 50
    reader county 19
    lend county on
    arrive north 15
    tick 10
    arrive south 17
    arrive east 18
    tick 2
    """
  timeline = """
    tick  true  county ±19  shares       pending      event
    0     170   151..189    5/5/5/4      0/0/0/0      start
    0     170   151..189    5/5/5/4      0/0/0/0      county starts lending
    0     165   151..189    5/5/5/4      10/0/0/0     15 arrivals at north; north accepts 5
    2     165   146..184    5/5/5/4      10/0/0/0     county updates
    3     160   146..184    5/5/5/4      5/0/0/0      north accepts 5
    4     160   141..179    5/5/5/4      5/0/0/0      county updates
    5     155   141..179    5/5/5/4      0/0/0/0      north accepts 5
    6     155   136..174    5/5/5/4      0/0/0/0      county updates
    10    150   136..174    5/5/5/4      0/12/0/0     17 arrivals at south; south accepts 5
    10    145   136..174    5/5/5/4      0/12/13/0    18 arrivals at east; east accepts 5
    12    145   126..164    5/5/5/4      0/12/13/0    county updates; county lends 2 from north to east; county lends 1 from west to east; county lends 1 from west to south
    12    145   126..164    5/5/5/4      0/12/13/0    end
      pending at south: 12 arrivals
      pending at east: 13 arrivals
      lent by county: 2 from north to east
      lent by county: 1 from west to east
      lent by county: 1 from west to south
      awaited by county: 2 from north to east
      awaited by county: 1 from west to south
      awaited by county: 1 from west to east
    messages: 28 sent, 0 repeated, 0 lost
    changes: 50 recorded, 25 accepted, 25 pending

    """
  expect play(input) == timeline
}

test "a lender that gets busy has its loan ended, and lends again later" with scenarios {
  steps = """
    lend county on
    arrive north 50
    tick 4
    cut north
    arrive south 5
    tick 2
    show
    tick 3
    settle
    """
  timeline = """
    tick  true  county ±12  shares    pending   event
    0     130   118..142    4/4/4     0/0/0     start
    0     130   118..142    4/4/4     0/0/0     county starts lending
    0     126   118..142    4/4/4     46/0/0    50 arrivals at north; north accepts 4
    2     126   114..138    4/4/4     46/0/0    county updates; county lends 2 from south to north; county lends 2 from east to north
    3     122   114..138    4/2/2     42/0/0    north accepts 4; south gives up 2 to county; east gives up 2 to county
    4     122   110..134    4/2/2     42/0/0    county updates
    4     122   110..134    4/2/2     42/0/0    north is cut off from every reader
    4     120   110..134    4/2/2     42/3/0    5 arrivals at south; south accepts 2
    5     112   110..134    8/2/2     34/3/0    north gains 4 from county; north accepts 8
    6     112   108..132    8/2/2     34/3/0    county updates; county returns 2 from north to south
      pending at north: 34 arrivals
      pending at south: 3 arrivals
      lent by county: 2 from east to north
      awaited by county: 2 from north to south
    7     110   108..132    8/2/2     34/1/0    south accepts 2
    8     110   106..130    8/2/2     34/1/0    county updates
    9     109   106..130    8/2/2     34/0/0    south accepts 1
    9     109   106..130    8/2/2     34/0/0    all outages end
    10    109   105..129    8/2/2     34/0/0    county updates; county lends 2 from south to north
    11    109   97..121     8/2/2     34/0/0    county updates
    12    103   97..121     6/2/2     28/0/0    north gives up 2 to county; north accepts 6
    13    103   91..115     6/2/2     28/0/0    county updates
    14    95    91..115     8/2/2     20/0/0    north gains 2 from county; north accepts 8
    15    95    83..107     8/2/2     20/0/0    county updates
    16    87    83..107     8/2/2     12/0/0    north accepts 8
    17    87    75..99      8/2/2     12/0/0    county updates
    18    79    75..99      8/2/2     4/0/0     north accepts 8
    19    79    71..91      8/2/2     4/0/0     county updates
    20    75    71..91      8/2/2     0/0/0     north accepts 4
    21    75    71..87      8/2/2     0/0/0     county updates; county returns 2 from north to east; county returns 2 from north to south
    22    75    71..87      4/2/2     0/0/0     north gives up 4 to county
    23    75    67..87      4/2/2     0/0/0     county updates
    24    75    67..87      4/4/4     0/0/0     south gains 2 from county; east gains 2 from county
    24    75    67..87      4/4/4     0/0/0     end
      nothing is pending
    messages: 78 sent, 0 repeated, 10 lost
    changes: 55 recorded, 55 accepted, 0 pending

    """
  expect play(three_shelters + steps) == timeline
}

test "loans outlive a reader's crash, and end in the tick after lending stops" with scenarios {
  steps = """
    lend county on
    arrive north 50
    tick 2
    crash county
    lend county off
    show
    tick 2
    restart county
    tick 3
    lend county off
    show
    tick 4
    """
  timeline = """
    tick  true  county ±12  shares    pending   event
    0     130   118..142    4/4/4     0/0/0     start
    0     130   118..142    4/4/4     0/0/0     county starts lending
    0     126   118..142    4/4/4     46/0/0    50 arrivals at north; north accepts 4
    2     126   114..138    4/4/4     46/0/0    county updates; county lends 2 from south to north; county lends 2 from east to north
    2     126   down        4/4/4     46/0/0    county crashes
    2     126   down        4/4/4     46/0/0    county stops lending (refused: the reader is down)
      pending at north: 46 arrivals
      lent by county: 2 from south to north
      lent by county: 2 from east to north
      awaited by county: 2 from south to north
      awaited by county: 2 from east to north
    3     122   down        4/2/2     42/0/0    north accepts 4; south gives up 2 to county; east gives up 2 to county
    4     122   114..138    4/2/2     42/0/0    county restarts
    6     122   110..134    4/2/2     42/0/0    county updates
    7     114   110..134    8/2/2     34/0/0    north gains 4 from county; north accepts 8
    7     114   110..134    8/2/2     34/0/0    county stops lending
      pending at north: 34 arrivals
      lent by county: 2 from south to north
      lent by county: 2 from east to north
    8     114   102..126    8/2/2     34/0/0    county updates; county returns 2 from north to south; county returns 2 from north to east
    9     110   102..126    4/2/2     30/0/0    north gives up 4 to county; north accepts 4
    10    110   98..122     4/2/2     30/0/0    county updates
    11    106   98..122     4/4/4     26/0/0    north accepts 4; south gains 2 from county; east gains 2 from county
    11    106   98..122     4/4/4     26/0/0    end
      pending at north: 26 arrivals
    messages: 40 sent, 0 repeated, 0 lost
    changes: 50 recorded, 24 accepted, 26 pending

    """
  expect play(three_shelters + steps) == timeline
}

test "a shift goes by its giver's own share, and first ends that giver's loans" with scenarios {
  steps = """
    lend county on
    arrive north 50
    tick 4
    shift county 4 from north to east
    shift county 3 from south to east
    show
    tick
    show
    settle
    """
  timeline = """
    tick  true  county ±12  shares    pending   event
    0     130   118..142    4/4/4     0/0/0     start
    0     130   118..142    4/4/4     0/0/0     county starts lending
    0     126   118..142    4/4/4     46/0/0    50 arrivals at north; north accepts 4
    2     126   114..138    4/4/4     46/0/0    county updates; county lends 2 from south to north; county lends 2 from east to north
    3     122   114..138    4/2/2     42/0/0    north accepts 4; south gives up 2 to county; east gives up 2 to county
    4     122   110..134    4/2/2     42/0/0    county updates
    4     122   110..134    4/2/2     42/0/0    county shifts 4 from north to east (refused: it would leave no share)
    4     122   110..134    4/2/2     42/0/0    county shifts 3 from south to east; county returns 2 from north to south
      pending at north: 42 arrivals
      lent by county: 2 from east to north
      awaited by county: 2 from north to east
      awaited by county: 1 from south to east
    5     114   110..134    8/2/2     34/0/0    north gains 4 from county; north accepts 8; county lends 1 from east to north
      pending at north: 34 arrivals
      lent by county: 2 from east to north
      lent by county: 1 from east to north
      awaited by county: 1 from north to east
      awaited by county: 1 from south to east
    5     114   110..134    8/2/2     34/0/0    all outages end
    6     114   102..126    8/1/2     34/0/0    south gives up 1 to county; county updates
    7     107   102..126    7/1/2     27/0/0    north gives up 1 to county; north accepts 7
    8     107   95..119     7/1/3     27/0/0    east gains 1 from county; county updates
    9     100   95..119     7/1/4     20/0/0    north accepts 7; east gains 1 from county
    10    100   88..112     7/1/4     20/0/0    county updates
    11    93    88..112     7/1/4     13/0/0    north accepts 7
    12    93    81..105     7/1/4     13/0/0    county updates
    13    86    81..105     7/1/4     6/0/0     north accepts 7
    14    86    75..98      7/1/4     6/0/0     county updates
    15    80    75..98      7/1/4     0/0/0     north accepts 6
    16    80    75..92      7/1/4     0/0/0     county updates; county returns 2 from north to east; county returns 1 from north to east
    17    80    75..92      4/1/4     0/0/0     north gives up 3 to county
    18    80    72..92      4/1/4     0/0/0     county updates
    19    80    72..92      4/1/7     0/0/0     east gains 3 from county
    19    80    72..92      4/1/7     0/0/0     end
      nothing is pending
    messages: 60 sent, 0 repeated, 0 lost
    changes: 50 recorded, 50 accepted, 0 pending

    """
  expect play(three_shelters + steps) == timeline
}

test "even a shift of 0 ends its giver's loans" with scenarios {
  steps = """
    lend county on
    arrive north 30
    tick 4
    shift county 0 from south to north
    show
    tick
    """
  timeline = """
    tick  true  county ±8  shares  pending  event
    0     50    42..58     4/4     0/0      start
    0     50    42..58     4/4     0/0      county starts lending
    0     46    42..58     4/4     26/0     30 arrivals at north; north accepts 4
    2     46    38..54     4/4     26/0     county updates; county lends 2 from south to north
    3     42    38..54     4/2     22/0     north accepts 4; south gives up 2 to county
    4     42    34..50     4/2     22/0     county updates
    4     42    34..50     4/2     22/0     county shifts 0 from south to north; county returns 2 from north to south
      pending at north: 22 arrivals
      awaited by county: 2 from north to south
    5     36    34..50     6/2     16/0     north gains 2 from county; north accepts 6; county lends 2 from south to north
    5     36    34..50     6/2     16/0     end
      pending at north: 16 arrivals
      lent by county: 2 from south to north
    messages: 15 sent, 0 repeated, 0 lost
    changes: 30 recorded, 14 accepted, 16 pending

    """
  expect play(two_shelters + steps) == timeline
}

test "each reader lends by the reports that it has" with scenarios {
  input = """
    shelter north 50 of 60
    shelter south 40 of 50
    shelter east 40 of 50
    reader county 9
    reader state 12
    lend county on
    lend state on
    lend state on
    arrive east 20
    arrive south 20
    tick 2
    show
    settle
    """
  timeline = """
    tick  true  county ±9  shares  state ±12  shares    pending   event
    0     130   121..139   3/3/3   118..142   4/4/4     0/0/0     start
    0     130   121..139   3/3/3   118..142   4/4/4     0/0/0     county starts lending
    0     130   121..139   3/3/3   118..142   4/4/4     0/0/0     state starts lending
    0     130   121..139   3/3/3   118..142   4/4/4     0/0/0     state starts lending
    0     127   121..139   3/3/3   118..142   4/4/4     0/0/17    20 arrivals at east; east accepts 3
    0     124   121..139   3/3/3   118..142   4/4/4     0/17/17   20 arrivals at south; south accepts 3
    2     124   115..133   3/3/3   112..136   4/4/4     0/17/17   county updates; state updates; county lends 1 from north to south; state lends 2 from north to south
      pending at south: 17 arrivals
      pending at east: 17 arrivals
      lent by county: 1 from north to south
      lent by state: 2 from north to south
      awaited by county: 1 from north to south
      awaited by state: 2 from north to south
    2     124   115..133   3/3/3   112..136   4/4/4     0/17/17   all outages end
    3     118   115..133   2/3/3   112..136   2/4/4     0/14/14   north gives up 1 to county; north gives up 2 to state; south accepts 3; east accepts 3
    4     118   109..127   2/3/3   106..130   2/4/4     0/14/14   county updates; state updates
    5     111   109..127   2/4/3   106..130   2/6/4     0/10/11   south gains 1 from county; south gains 2 from state; south accepts 4; east accepts 3
    6     111   102..120   2/4/3   99..123    2/6/4     0/10/11   county updates; state updates
    7     104   102..120   2/4/3   99..123    2/6/4     0/6/8     south accepts 4; east accepts 3
    8     104   95..113    2/4/3   92..116    2/6/4     0/6/8     county updates; state updates
    9     97    95..113    2/4/3   92..116    2/6/4     0/2/5     south accepts 4; east accepts 3
    10    97    88..106    2/4/3   85..109    2/6/4     0/2/5     county updates; state updates
    11    92    88..106    2/4/3   85..109    2/6/4     0/0/2     south accepts 2; east accepts 3
    12    92    83..101    2/4/3   82..106    2/6/4     0/0/2     county updates; state updates; county returns 1 from south to north
    13    90    83..101    2/3/3   82..106    2/6/4     0/0/0     south gives up 1 to county; east accepts 2
    14    90    81..99     2/3/3   80..104    2/6/4     0/0/0     county updates; state updates
    15    90    81..99     3/3/3   80..104    2/6/4     0/0/0     north gains 1 from county
    21    90    81..99     3/3/3   78..102    2/6/4     0/0/0     state updates; state returns 2 from south to north
    22    90    81..99     3/3/3   78..102    2/4/4     0/0/0     south gives up 2 to state
    24    90    81..99     3/3/3   78..102    4/4/4     0/0/0     north gains 2 from state
    24    90    81..99     3/3/3   78..102    4/4/4     0/0/0     end
      nothing is pending
    messages: 139 sent, 0 repeated, 0 lost
    changes: 40 recorded, 40 accepted, 0 pending

    """
  expect play(input) == timeline
}

test "a loan that has ended is awaited until its share is given up" with scenarios {
  input = """
    shelter a 30 of 40
    shelter b 30 of 40
    shelter c 100 of 100
    reader county 24
    lend county on
    arrive c 100
    tick 2
    show
    tick 4
    cut c
    lend county off
    tick 100
    """
  timeline = """
    tick  true  county ±24  shares    pending    event
    0     160   136..176    8/8/8     0/0/0      start
    0     160   136..176    8/8/8     0/0/0      county starts lending
    0     152   136..176    8/8/8     0/0/92     100 arrivals at c; c accepts 8
    2     152   128..176    8/8/8     0/0/92     county updates; county lends 4 from a to c; county lends 4 from b to c
      pending at c: 92 arrivals
      lent by county: 4 from a to c
      lent by county: 4 from b to c
      awaited by county: 4 from a to c
      awaited by county: 4 from b to c
    3     144   128..176    4/4/8     0/0/84     a gives up 4 to county; b gives up 4 to county; c accepts 8
    4     144   120..168    4/4/8     0/0/84     county updates
    5     128   120..168    4/4/16    0/0/68     c gains 8 from county; c accepts 16
    6     128   104..152    4/4/16    0/0/68     county updates
    6     128   104..152    4/4/16    0/0/68     c is cut off from every reader
    6     128   104..152    4/4/16    0/0/68     county stops lending
    7     112   104..152    4/4/16    0/0/52     c accepts 16; county returns 4 from c to a; county returns 4 from c to b
    106   112   104..152    4/4/16    0/0/52     end
      pending at c: 52 arrivals
      awaited by county: 4 from c to a
      awaited by county: 4 from c to b
    messages: 263 sent, 0 repeated, 200 lost
    changes: 100 recorded, 48 accepted, 52 pending

    """
  expect play(input) == timeline
}

test "awaited share is listed as a chain leaves it, and an undone recall isn't" with scenarios {
  input = """
    shelter a 30 of 40
    shelter b 40 of 40
    shelter c 30 of 40
    reader county 24
    lend county on
    cut c
    shift county 4 from c to b
    arrive b 40
    tick 20
    show
    settle
    """
  timeline = """
    tick  true  county ±24  shares    pending   event
    0     100   76..116     8/8/8     0/0/0     start
    0     100   76..116     8/8/8     0/0/0     county starts lending
    0     100   76..116     8/8/8     0/0/0     c is cut off from every reader
    0     100   76..116     8/8/8     0/0/0     county shifts 4 from c to b
    0     92    76..116     8/8/8     0/32/0    40 arrivals at b; b accepts 8
    2     92    68..116     8/8/8     0/32/0    county updates; county lends 4 from a to b; county lends 2 from c to b
    3     84    68..116     4/8/8     0/24/0    a gives up 4 to county; b accepts 8
    4     84    60..108     4/8/8     0/24/0    county updates
    5     72    60..108     4/12/8    0/12/0    b gains 4 from county; b accepts 12
    6     72    48..96      4/12/8    0/12/0    county updates
    7     60    48..96      4/12/8    0/0/0     b accepts 12
    8     60    48..84      4/12/8    0/0/0     county updates; county returns 4 from b to a; county returns 2 from b to c
      nothing is pending
      awaited by county: 4 from c to a
    20    60    48..84      4/12/8    0/0/0     all outages end
    22    60    48..84      4/12/2    0/0/0     c gives up 6 to county
    24    60    48..84      8/12/4    0/0/0     a gains 4 from county; c gains 2 from county
    24    60    48..84      8/12/4    0/0/0     end
      nothing is pending
    messages: 59 sent, 0 repeated, 22 lost
    changes: 40 recorded, 40 accepted, 0 pending

    """
  expect play(input) == timeline
}

// Follows a move such as "4 from s2 to s0", or undoes it if `sign` is -1.
fn move_share(edit shares: List<Int>, move: Str, sign: Int) {
  [beds, "from", from, "to", to] = move.words().list() else panic("that isn't a move")
  shares[number(from[1..])] -= sign * number(beds)
  shares[number(to[1..])] += sign * number(beds)
}

test "the lists explain every share that's out of place, and settle empties them" (seed: Int)
    with scenarios {
  var rng = random.new(seed), is_cut = List.filled(4, false)
  var input = List.filled_by(4, at => "shelter s{at} 500 of 500\n").join("") + "reader r 32\n"
  for _ in 0..30 {
    at = rng.below(4)
    input.add(match rng.below(7) {
      0 | 1 => "shift r {rng.below(6)} from s{at} to s{(at + rng.between(1, 3)) % 4}\n"
      2 => "lend r {if rng.chance(0.8) { "on" } else { "off" }}\n"
      3 => "arrive s{at} {rng.below(60)}\n"
      4 => {
        is_cut[at] = not is_cut[at]
        "{if is_cut[at] { "cut" } else { "mend" }} s{at}\n"
      }
      else => "tick {rng.below(5)}\n"
    })
  }

  // By the end, only what waits on a cut link is unfinished.
  output = play(input + "tick 1100")
  var shares = List.filled(4, 8)
  for row in rows_of(output).filter(row => not row.events[0].contains("refused")) {
    if row.events[0].strip_prefix("r shifts ") is some(move) { move_share(edit shares, move, 1) }
  }

  for line in output.lines() {
    if line.strip_prefix("  lent by r: ") is some(move) { move_share(edit shares, move, 1) }
    if line.strip_prefix("  awaited by r: ") is some(move) { move_share(edit shares, move, -1) }
  }

  // A shelter that's cut off may have missed a grant, or given up share without being heard.
  for at, held in row_with(output, "end").readers[0].shares {
    expect held == shares[at] or (is_cut[at] and held < shares[at])
  }

  expect not play(input + "settle").contains("awaited")
}
