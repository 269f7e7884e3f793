const link = Link { shelter: 0, reader: 0 }

fn numbered(number: Size) -> Message {
  :report(Report {
    recorded: number,
    accepted: number,
    charged_changes: number,
    free: 0,
    granted: 1,
    released: 0,
  })
}

// Sends 100 numbered messages, and returns the numbers in the order that they arrive.
fn arrivals_under(conditions: Conditions) -> List<Int> {
  var network = Network.new(1), numbers = List<Int>()
  network.conditions = conditions
  for number in 0..100 { network.send(link, numbered(number)) }
  for _ in 0..conditions.max_delay {
    for packet in network.advance() {
      if packet.message is :report(report) { numbers.push(report.accepted) }
    }
  }

  traffic = network.traffic
  expect numbers.size == traffic.sent + traffic.repeated - traffic.lost
  numbers
}

test "a perfect network delivers each message once, in order" {
  expect arrivals_under(Conditions {}) == List.filled_by(100, number => number)
}

test "a poor network loses, repeats and reorders messages" {
  expect arrivals_under(Conditions { loss: 100 }).is_empty()
  expect 30 < arrivals_under(Conditions { loss: 50 }).size < 70
  expect arrivals_under(Conditions { repeats: 100 }).size == 200

  delayed = arrivals_under(Conditions { max_delay: 5 })
  expect delayed.size == 100 and not delayed.is_sorted()
}

test "a message takes from one tick up to the longest delay" {
  max_delay = each(1, 2, 5)
  var network = Network.new(1)
  network.conditions = Conditions { max_delay }
  for number in 0..100 { network.send(link, numbered(number)) }
  for _ in 0..max_delay { expect network.advance().size > 0 }
  expect network.in_flight.is_empty()
}

test "a cut link loses what's already on it, and leaves other links alone" {
  other = Link { shelter: 0, reader: 1 }
  var network = Network.new(1)
  network.send(link, numbered(1))
  network.set_cut(link, true)
  network.send(link, numbered(2))
  network.send(other, numbered(3))
  expect network.advance() == [Packet { link: other, message: numbered(3), due: 1 }]

  network.set_cut(link, false)
  network.send(link, numbered(4))
  expect network.advance() == [Packet { link, message: numbered(4), due: 2 }]
}
