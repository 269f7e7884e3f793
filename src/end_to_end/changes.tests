// Arrivals and departures: which are refused, which wait, and how that's shown.
import server/scenarios
import ./openings { two_shelters, two_tiny_shelters }
import ./playing { play }

test "each refusal is shown, and what's still pending is listed at the end" with scenarios {
  steps = "crash a\narrive a 3\nleave b 1\nshift r 1 from a to b\ncrash r\nshift r 1 from a to b"
  timeline = """
    tick  true  r ±2  shares  pending  event
    0     5     3..6  1/1     0/0      start
    0     5     3..6  1/1     0/0      a crashes
    0     5     3..6  1/1     2/0      3 arrivals at a (1 refused: it's full)
    0     5     3..6  1/1     2/0      1 departure at b (1 refused: it's empty)
    0     5     3..6  1/1     2/0      r shifts 1 from a to b (refused: it would leave no share)
    0     5     down  1/1     2/0      r crashes
    0     5     down  1/1     2/0      r shifts 1 from a to b (refused: the reader is down)
    0     5     down  1/1     2/0      end
      pending at a: 2 arrivals
    messages: 0 sent, 0 repeated, 0 lost
    changes: 2 recorded, 0 accepted, 2 pending

    """
  expect play(two_tiny_shelters + steps) == timeline
}

test "every shelter's pending list is shown, and a single accepted change gets a row"
    with scenarios {
  steps = "arrive north 5\nleave south 5\nshow\ntick 5"
  timeline = """
    tick  true  county ±8  shares  pending  event
    0     50    42..58     4/4     0/0      start
    0     46    42..58     4/4     1/0      5 arrivals at north; north accepts 4
    0     50    42..58     4/4     1/1      5 departures at south; south accepts 4
      pending at north: 1 arrival
      pending at south: 1 departure
    3     50    42..58     4/4     0/0      north accepts 1; south accepts 1
    5     50    42..58     4/4     0/0      end
      nothing is pending
    messages: 8 sent, 0 repeated, 0 lost
    changes: 10 recorded, 10 accepted, 0 pending

    """
  expect play(two_shelters + steps) == timeline
}

table Outage | begin: Str | end: Str {
  one_link   | "cut a q"  | "mend a q"
  every_link | "cut a"    | "mend a"
  reader     | "crash q"  | "restart q"
  total_loss | "loss 100" | "loss 0\nrepeats 100\ndelay 3"
}

test "a change waits for as long as an outage lasts, and is then accepted" with scenarios {
  outage = each(Outage.all)
  during = two_tiny_shelters + "reader q 2\n{outage.begin}\narrive a 2\ntick 50\n"
  expect play(during).ends_with("1 accepted, 1 pending\n")
  after = during + "{outage.end}\ntick 10"
  expect play(after).ends_with("2 accepted, 0 pending\n")
}
