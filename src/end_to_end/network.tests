// Cut links, and messages that are lost, repeated or delayed.
import server/scenarios
import ./openings { two_shelters, two_tiny_shelters }
import ./playing { output_of, play }

test "each network setting leaves the others alone, and settle ends them all" with scenarios {
  steps = "loss 30\nrepeats 10\ndelay 4\nloss 5\nrepeats 6\nsettle\nloss 1"
  timeline = """
    tick  true  county ±8  shares  pending  event
    0     50    42..58     4/4     0/0      start
    0     50    42..58     4/4     0/0      network: 30% lost, 0% repeated, delay up to 1
    0     50    42..58     4/4     0/0      network: 30% lost, 10% repeated, delay up to 1
    0     50    42..58     4/4     0/0      network: 30% lost, 10% repeated, delay up to 4
    0     50    42..58     4/4     0/0      network: 5% lost, 10% repeated, delay up to 4
    0     50    42..58     4/4     0/0      network: 5% lost, 6% repeated, delay up to 4
    0     50    42..58     4/4     0/0      all outages end
    0     50    42..58     4/4     0/0      network: 1% lost, 0% repeated, delay up to 1
    0     50    42..58     4/4     0/0      end
      nothing is pending
    messages: 0 sent, 0 repeated, 0 lost
    changes: 0 recorded, 0 accepted, 0 pending

    """
  expect play(two_shelters + steps) == timeline
}

test "a repeat is counted, and can be lost too" with scenarios {
  steps = """
    loss 100
    repeats 100
    arrive north 6
    tick 3
    loss 0
    tick 4
    """
  timeline = """
    tick  true  county ±8  shares  pending  event
    0     50    42..58     4/4     0/0      start
    0     50    42..58     4/4     0/0      network: 100% lost, 0% repeated, delay up to 1
    0     50    42..58     4/4     0/0      network: 100% lost, 100% repeated, delay up to 1
    0     46    42..58     4/4     2/0      6 arrivals at north; north accepts 4
    3     46    42..58     4/4     2/0      network: 0% lost, 100% repeated, delay up to 1
    5     46    38..54     4/4     2/0      county updates
    6     44    38..54     4/4     0/0      north accepts 2
    7     44    36..52     4/4     0/0      county updates
    7     44    36..52     4/4     0/0      end
      nothing is pending
    messages: 10 sent, 10 repeated, 6 lost
    changes: 6 recorded, 6 accepted, 0 pending

    """
  expect play(two_shelters + steps) == timeline
}

test "cutting one link leaves the shelter's other readers up to date" with scenarios {
  input = "shelter a 5 of 10\nreader p 2\nreader q 2\nreader r 2\ncut a q\narrive a 2\ntick 2"
  expect play(input).contains("  p updates; r updates\n")
}

test "the seed decides what a script's network loses" with scenarios {
  input = two_tiny_shelters + "loss 50\narrive a 2\ntick 200"
  output = play(input)
  expect output_of("run - --seed 1", input) == output
  expect output_of("run - --seed 2", input) != output
}
