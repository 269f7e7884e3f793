fn terms(granted: Size, acknowledged: Size = 0, recalled: Size = 0) -> Terms {
  Terms { acknowledged, cleared: acknowledged, granted, recalled, reclaimed: 0 }
}

// A shelter with 10 of its 20 beds free, and one reader for each share.
fn with_shares(shares: [Size]) -> Shelter {
  Shelter.new(Register.new(10, 20), shares.map(share => terms(share)))
}

fn Shelter.enter(edit self, changes: [Change]) {
  for change in changes { _ = @record(change) }
  @save()
}

fn Shelter.agree(edit self, reader: Size, heard: Terms) {
  @hear(reader, heard)
  @save()
}

test "changes beyond the share wait in order until the earlier ones are acknowledged" {
  var shelter = with_shares([2])
  shelter.enter([:arrival, :arrival, :departure, :arrival])
  expect shelter.report(0)
    == Report { recorded: 4, accepted: 2, used: 2, free: 8, granted: 2, released: 0 }
  expect shelter.pending() == [:departure, :arrival]

  shelter.agree(0, terms(2, acknowledged: 1))
  expect shelter.free == 9 and shelter.pending() == [:arrival]
}

test "the strictest reader decides" {
  var shelter = with_shares([5, 1])
  shelter.enter([:arrival, :arrival, :arrival])
  expect shelter.accepted == 1
}

test "an arrival and a departure don't cancel out" {
  var shelter = with_shares([2])
  shelter.enter([:arrival, :departure, :departure])
  expect shelter.pending() == [:departure]
}

test "a shelter pushes at half of its share, to the readers that need it" {
  var shelter = with_shares([4, 10])
  shelter.enter([:arrival])
  expect not shelter.must_push(0)
  shelter.enter([:arrival])
  expect shelter.must_push(0) and not shelter.must_push(1)
}

test "recalled share is given up only once it's out of use, and isn't used again" {
  var shelter = with_shares([4])
  shelter.enter([:arrival, :arrival, :arrival])
  shelter.agree(0, terms(4, recalled: 3))
  expect shelter.report(0).released == 1

  shelter.enter([:arrival])
  shelter.agree(0, terms(4, acknowledged: 2, recalled: 3))
  expect shelter.report(0).released == 3 and shelter.pending() == [:arrival]
}

test "share isn't reported as given up until that's saved, and then no crash brings it back" {
  var shelter = with_shares([4])
  shelter.hear(0, terms(4, recalled: 3))
  expect shelter.report(0).released == 0
  shelter.crash()
  shelter.restart()
  shelter.save()
  expect shelter.shares[0].held() == 4

  shelter.agree(0, terms(4, recalled: 3))
  shelter.crash()
  shelter.restart()
  shelter.agree(0, terms(4))  // A late copy of the opening terms.
  expect shelter.shares[0].held() == 1
}

test "a shelter pushes until the reader knows what it gave up" {
  var shelter = with_shares([4])
  shelter.agree(0, terms(4, recalled: 1))
  expect shelter.must_push(0)
  shelter.agree(0, Terms { ..terms(4, recalled: 1), reclaimed: 1 })
  expect not shelter.must_push(0)
}

test "changes wait while the node is down" {
  var shelter = with_shares([4])
  shelter.crash()
  shelter.enter([:arrival])
  expect shelter.pending() == [:arrival]
  shelter.restart()
  shelter.save()
  expect shelter.free == 9 and shelter.pending().is_empty()
}
