import random

fn terms(granted: Size, acknowledged: Size = 0, recalled: Size = 0) -> Terms {
  Terms { acknowledged, cleared_changes: acknowledged, granted, recalled, reclaimed: 0 }
}

// A shelter with 10 of its 20 beds free, and one reader for each share.
fn with_shares(shares: [Size]) -> Shelter {
  Shelter.new(Register.new(10, 20), shares.map(share => terms(share)))
}

fn Shelter.enter(edit self, changes: [Change]) {
  for change in changes { _ = @record(change) }
  @save()
}

fn Shelter.agree(edit self, reader: Size, heard: Terms) {
  @hear(reader, heard)
  @save()
}

test "changes beyond the share wait in order until the earlier ones are acknowledged" {
  var shelter = with_shares([2])
  shelter.enter([:arrival, :arrival, :departure, :arrival])
  expect shelter.report(0)
    == Report { recorded: 4, accepted: 2, charged_changes: 2, free: 8, granted: 2, released: 0 }
  expect shelter.pending() == [:departure, :arrival]

  shelter.agree(0, terms(2, acknowledged: 1))
  expect shelter.free == 9 and shelter.pending() == [:arrival]
}

test "the strictest reader decides" {
  var shelter = with_shares([5, 1])
  shelter.enter([:arrival, :arrival, :arrival])
  expect shelter.accepted == 1
}

test "an arrival and a departure don't cancel out" {
  var shelter = with_shares([2])
  shelter.enter([:arrival, :departure, :departure])
  expect shelter.pending() == [:departure]
}

test "a shelter pushes at half of its share, to the readers that need it" {
  var shelter = with_shares([4, 10])
  shelter.enter([:arrival])
  expect not shelter.must_push(0)
  shelter.enter([:arrival])
  expect shelter.must_push(0) and not shelter.must_push(1)
}

test "recalled share is given up only once it's out of use, and isn't used again" {
  var shelter = with_shares([4])
  shelter.enter([:arrival, :arrival, :arrival])
  shelter.agree(0, terms(4, recalled: 3))
  expect shelter.report(0).released == 1

  shelter.enter([:arrival])
  shelter.agree(0, terms(4, acknowledged: 2, recalled: 3))
  expect shelter.report(0).released == 3 and shelter.pending() == [:arrival]
}

test "share isn't reported as given up until that's saved, and then no crash brings it back" {
  var shelter = with_shares([4])
  shelter.hear(0, terms(4, recalled: 3))
  expect shelter.report(0).released == 0
  shelter.crash()
  shelter.restart()
  shelter.save()
  expect shelter.shares[0].held() == 4

  shelter.agree(0, terms(4, recalled: 3))
  shelter.crash()
  shelter.restart()
  shelter.agree(0, terms(4))  // A late copy of the opening terms.
  expect shelter.shares[0].held() == 1
}

test "a shelter pushes until the reader knows what it gave up" {
  var shelter = with_shares([4])
  shelter.agree(0, terms(4, recalled: 1))
  expect shelter.must_push(0)
  shelter.agree(0, Terms { ..terms(4, recalled: 1), reclaimed: 1 })
  expect not shelter.must_push(0)
}

test "changes wait while the node is down" {
  var shelter = with_shares([4])
  shelter.crash()
  shelter.enter([:arrival])
  expect shelter.pending() == [:arrival]
  shelter.restart()
  shelter.save()
  expect shelter.free == 9 and shelter.pending().is_empty()
}

test "a stretch brings no push nearer, and holds up no recall" {
  var shelter = with_shares([4])
  shelter.recount(0)
  shelter.recount(10)
  shelter.save()
  expect shelter.accepted == 20 and not shelter.must_push(0)

  shelter.agree(0, terms(4, recalled: 3))
  expect shelter.report(0).released == 3
}

// The model searches for each stretch, and remembers which changes used share.
data Model {
  pending: List<Change> = [],
  used_share: List<Bool> = [],  // By accepted change.
  recount_position: Int = 0,
  acknowledged: Size = 0,
}

fn Model.in_use(self) -> Int { @used_share[@acknowledged..].count(has_used => has_used) }

fn Model.accept(edit self, count: Size, uses_share: Bool) {
  @pending.remove_range(0, count)
  @used_share.grow_by(count, uses_share)
}

fn Model.longest_stretch(self) -> Size {
  var longest = 0
  for size in 1..=@recount_position - @used_share.size {
    if 2 * @pending[..size].count(change => change is :arrival) == size { longest = size }
  }

  longest
}

fn Model.save(edit self, share: Size) {
  @accept(@longest_stretch(), uses_share: false)
  while @pending.size > 0 and @in_use() < share {
    @accept(1, uses_share: true)
    @accept(@longest_stretch(), uses_share: false)
  }
}

test "a shelter accepts and pushes as a model does that searches for each stretch" (seed: Int) {
  var rng = random.new(seed), model = Model {}
  share = rng.between(1, 6)
  var shelter = with_shares([share]), reports: List<Report> = [shelter.report(0)]
  for _ in 0..80 {
    match rng.below(6) {
      0 => {
        (figure, free) = (rng.below(21), shelter.register.free)
        for _ in figure..free { model.pending.push(:arrival) }
        for _ in free..figure { model.pending.push(:departure) }
        model.recount_position = model.used_share.size + model.pending.size
        shelter.recount(figure)
      }
      1 | 2 => {
        change: Change = if rng.chance(0.5) { :arrival } else { :departure }
        for _ in 0..rng.below(4) {
          if shelter.record(change) { model.pending.push(change) }
        }
      }
      3 => {
        // The reader may answer a report from before some of the stretches.
        report = reports[max(reports.size - 1 - rng.below(3), 0)]
        shelter.hear(0, Terms {
          ..terms(share, report.accepted),
          cleared_changes: report.charged_changes,
        })

        model.acknowledged = max(model.acknowledged, report.accepted)
      }
      else => {
        shelter.save()
        model.save(share)
        reports.push(shelter.report(0))
        expect shelter.pending() == model.pending
        expect shelter.must_push(0) == (2 * model.in_use() >= share)
      }
    }
  }
}
