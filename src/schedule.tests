import random
import ./register { Beds, Change, Register }
import ./settling { Plan }

const tolerances: List<Beds> = [4, 9]

// Three shelters, each with 5 of its 10 beds free.
fn new_region(seed: Int) -> Region {
  Region.new(List.filled(3, Register.new(5, 10)), tolerances, seed)
}

// The model: what each desk has taken in, and each reader's shares once its shifts are complete.
data Model {
  changes: List<List<Change>> = [[], [], []],
  shares: List<List<Int>> = [[2, 1, 1], [3, 3, 3]],
}

fn free_after(changes: [Change]) -> Int {
  5 + changes.sum(change => if change is :arrival { -1 } else { 1 })
}

// What can happen at random, with its weight in each mix. The plain mix has no whole ticks, so the
// nodes act with no regard for the order that `tick` keeps. Loans need crowds, and time to be made.
table Action  | plain: Int | lending: Int {
  crash       | 40         | 40
  restart     | 120        | 120
  set_cut     | 40         | 40
  shift       | 40         | 40
  record      | 40         | 40
  recount     | 12         | 12
  send_report | 160        | 160
  send_terms  | 160        | 160
  deliver     | 120        | 120
  save        | 240        | 240
  set_lending | 0          | 50
  crowd       | 0          | 4
  whole_tick  | 0          | 200
}

type Mix = plain | lending

fn Mix.weight(self, action: Action) -> Int {
  match self {
    :plain => action.plain
    :lending => action.lending
  }
}

fn Mix.draw(self, edit rng: random.Rng) -> Action {
  var left = rng.below(Action.all.sum(action => @weight(action)))
  for action in Action.all {
    left -= @weight(action)
    if left < 0 { return action }
  }

  panic("the draw should be below the total weight")
}

// Does one thing at random, to both the region and the model.
fn act(edit region: Region, edit model: Model, mix: Mix, edit rng: random.Rng) {
  shelter = rng.below(3)
  reader = rng.below(2)
  link = Link { shelter, reader }
  node: Node = if rng.chance(0.5) { :shelter(shelter) } else { :reader(reader) }
  free = free_after(model.changes[shelter])
  match mix.draw(edit rng) {
    :crash => region.crash(node)
    :restart => region.restart(node)
    :set_cut => region.set_cut(link, rng.chance(0.3))
    :shift => {
      beds = rng.below(4)
      to = (shelter + rng.between(1, 2)) % 3
      can_begin = region.readers[reader].is_up and beds < model.shares[reader][shelter]
      expect (region.shift(reader, beds, shelter, to) is :begun) == can_begin
      if can_begin {
        model.shares[reader][shelter] -= beds
        model.shares[reader][to] += beds
      }
    }
    :record => {
      change: Change = if rng.chance(0.5) { :arrival } else { :departure }
      is_possible = 0 <= free_after(model.changes[shelter] + [change]) <= 10
      expect region.record(shelter, change) == is_possible
      if is_possible { model.changes[shelter].push(change) }
    }
    :recount => {
      figure = rng.below(11)
      region.recount(shelter, figure)
      for _ in figure..free { model.changes[shelter].push(:arrival) }
      for _ in free..figure { model.changes[shelter].push(:departure) }
    }
    :send_report => region.send_report(link)
    :send_terms => region.send_terms(link)
    :deliver => region.deliver()
    :save => region.save(node)
    :set_lending => _ = region.set_lending(reader, rng.chance(0.8))
    :crowd => {
      // It fills the shelter or empties it, whichever takes more people.
      change: Change = if free >= 5 { :arrival } else { :departure }
      while region.record(shelter, change) { model.changes[shelter].push(change) }
    }
    :whole_tick => tick(edit region)
  }
}

fn expect_safe(region: Region, model: Model) {
  var truth = 0
  for at, shelter in region.shelters {
    expect shelter.pending() == model.changes[at][shelter.accepted..]
    truth += free_after(model.changes[at][..shelter.accepted])
  }

  for reader, tolerance in tolerances {
    range = region.range(reader)
    expect range.low <= truth <= range.high
    expect (region.readers[reader].count() - truth).abs() <= tolerance
    expect region.shelters.sum(shelter => shelter.shares[reader].held()) <= tolerance
  }

  for at, reader in region.readers {
    for shelter, own_share in model.shares[at] {
      lent = reader.loans.open.filter(loan => loan.lender == shelter).sum(loan => loan.beds)
      expect 2 * lent <= own_share and reader.accounts[shelter].own_share == own_share
    }
  }
}

fn expect_caught_up(region: Region, model: Model) {
  expect region.shelters.all(shelter => shelter.pending().is_empty())
  expect region.readers.all(reader => reader.loans.open.is_empty())
  for reader, shares in model.shares {
    expect region.readers[reader].count() == model.changes.sum(changes => free_after(changes))
    expect region.shelters.map(shelter => shelter.shares[reader].held()) == shares
  }
}

// Checks the rules after each of these actions, and then that everything gets through in time.
fn expect_safe_and_then_settled(mix: Mix, actions: Int, seed: Int) {
  var region = new_region(seed), model = Model {}, rng = random.stream(seed, 1)
  region.set_conditions(Conditions { loss: 15, repeats: 30, max_delay: 6 })
  for _ in 0..actions {
    act(edit region, edit model, mix, edit rng)
    expect_safe(region, model)
  }

  // With a share of 1, each change takes a round trip of two ticks.
  longest = region.shelters.map(shelter => shelter.pending().size).max() else 0
  extra = if region.readers.any(reader => reader.is_lending) { 10 } else { 0 }
  end_outages(edit region)
  deadline = Plan.new(region).deadline()
  expect deadline <= region.network.now + 15 + 2 * longest + extra
  while not is_settled(region) {
    expect region.network.now < deadline
    tick(edit region)
    expect_safe(region, model)
  }

  // What's settled stays so, up to the deadline and beyond.
  while region.network.now < deadline + 20 {
    expect_caught_up(region, model)
    tick(edit region)
    expect_safe(region, model)
  }
}

test "the rules hold in any order of events, and everything gets through afterward" (
  seed: Int,
  events: u8,
) {
  expect_safe_and_then_settled(:plain, Int(events) * 8, seed)
}

test "the rules hold with lending too, and every loan is returned afterward" (
  seed: Int,
  events: u8,
) {
  expect_safe_and_then_settled(:lending, Int(events) * 5, seed)
}

test "changes get through a network that goes on losing half of its messages" (seed: Int) {
  var region = new_region(seed)
  region.set_conditions(Conditions { loss: 50, max_delay: 3 })
  for shelter in 0..3 {
    for _ in 0..5 { expect region.record(shelter, :arrival) }
  }

  for _ in 0..300 { tick(edit region) }
  expect region.readers.map(reader => reader.count()) == [0, 0]
}

test "changes and shifts get through while losses and crashes go on" (seed: Int) {
  var region = new_region(seed), model = Model {}, rng = random.stream(seed, 1)
  region.set_conditions(Conditions { loss: 50, repeats: 30, max_delay: 6 })
  for _ in 0..500 { act(edit region, edit model, :plain, edit rng) }
  for link in links(region) { region.set_cut(link, false) }

  deadline = region.network.now + 3000
  while not is_settled(region) {
    expect region.network.now < deadline
    for node in nodes(region) {
      if rng.chance(0.1) { region.crash(node) } else { region.restart(node) }
    }

    tick(edit region)
    expect_safe(region, model)
  }

  expect_caught_up(region, model)
}

test "a change well within its share waits for the heartbeat" {
  var region = Region.new([Register.new(5, 10)], [8], 1)
  expect region.record(0, :arrival)
  for _ in 0..9 { tick(edit region) }
  expect region.true_count() == 4 and region.network.traffic.sent == 0

  for _ in 0..2 { tick(edit region) }
  expect region.readers[0].count() == 4
}

test "a stretch waits for the heartbeat, and isn't settled until it's acknowledged" {
  var region = Region.new([Register.new(5, 10)], [2], 1)
  region.recount(0, 10)
  region.recount(0, 5)
  for _ in 0..9 { tick(edit region) }
  expect region.shelters[0].accepted == 10 and region.network.traffic.sent == 0

  for _ in 0..3 {
    expect not is_settled(region)
    tick(edit region)
  }

  expect is_settled(region)
}

test "a shelter pushes early enough that a steady trickle never waits" {
  var region = Region.new([Register.new(50, 50)], [each(4..=9)], 1)
  for _ in 0..50 {
    expect region.record(0, :arrival)
    tick(edit region)
    expect region.shelters[0].pending().is_empty()
  }
}

test "a shift that's taken back isn't settled while its recall is on the way" {
  var region = new_region(1)
  expect region.shift(1, 2, 0, 1) == :begun
  tick(edit region)
  expect region.shift(1, 2, 1, 0) == :begun
  expect not is_settled(region)
}

test "a shift is completed, whoever crashes at whichever of its ticks" {
  var region = new_region(1), model = Model {}
  expect region.shift(1, 2, 0, 1) == :begun
  model.shares[1] = [1, 5, 3]
  for _ in 0..each(0..=5) { tick(edit region) }

  // Any of the three nodes that take part.
  for node in [Node.reader(1), Node.shelter(0), Node.shelter(1)] {
    if each(false, true) { region.crash(node) }
  }

  // The outage lasts no time, a tick, or past a heartbeat.
  for _ in 0..each(0, 1, 12) { tick(edit region) }

  // A grant that was lost waits for the next heartbeat, and its answer.
  end_outages(edit region)
  for _ in 0..12 {
    tick(edit region)
    expect_safe(region, model)
  }

  expect is_settled(region)
  expect_caught_up(region, model)
}

// One reader, which gives each shelter a share of 4.
fn even_region(shelters: Size, seed: Int) -> Region {
  Region.new(List.filled(shelters, Register.new(500, 500)), [4 * shelters], seed)
}

fn held(region: Region) -> List<Int> { region.shelters.map(shelter => shelter.shares[0].held()) }

data Begun { beds: Beds, from: Size, to: Size }

// Troubles some of these shelters, and tries a shift between two of them.
fn disturb(edit region: Region, shelters: [Size], edit rng: random.Rng) -> Begun? {
  var picked = copy shelters
  rng.shuffle(edit picked)
  region.set_cut(Link { shelter: picked[0], reader: 0 }, rng.chance(0.4))
  node = Node.shelter(picked[1])
  if rng.chance(0.2) { region.crash(node) } else { region.restart(node) }
  for _ in 0..rng.below(4) { expect region.record(picked[2], :arrival) }

  rng.shuffle(edit picked)
  shift = Begun { beds: rng.below(6), from: picked[0], to: picked[1] }
  if region.shift(0, shift.beds, shift.from, shift.to) is :begun { shift } else { none }
}

// This holds for every group just if all the share that has moved could have followed the shifts.
test "no group of shelters ever gains more share than was shifted into it" (seed: Int) {
  var region = even_region(6, seed), rng = random.stream(seed, 1), shifts = List<Begun>()
  region.set_conditions(Conditions { loss: 15, repeats: 30, max_delay: 2 })
  shelters: List<Size> = [0, 1, 2, 3, 4, 5]
  groups = List.filled_by(64, bits => shelters.filter(shelter => (bits >> shelter) % 2 == 1))
  for _ in 0..30 {
    if rng.chance(0.5) and disturb(edit region, shelters, edit rng) is some(shift) {
      shifts.push(shift)
    }

    if rng.chance(0.1) { region.crash(:reader(0)) } else { region.restart(:reader(0)) }
    tick(edit region)
    shares = held(region)
    for group in groups {
      inward = shifts.filter(shift => group.has(shift.to) and not group.has(shift.from))
      expect group.sum(shelter => shares[shelter] - 4) <= inward.sum(shift => shift.beds)
    }
  }
}

test "a shift takes four ticks, whatever happens to other shelters and their shifts" (seed: Int) {
  var region = even_region(6, seed), rng = random.stream(seed, 1)
  var shelters: List<Size> = [0, 1, 2, 3, 4, 5]
  rng.shuffle(edit shelters)
  (from, to) = (shelters[0], shelters[1])
  beds = rng.between(1, 3)
  start = rng.below(12)
  for now in 0..start + 4 {
    _ = disturb(edit region, shelters[2..], edit rng)
    if now == start { expect region.shift(0, beds, from, to) == :begun }
    tick(edit region)
  }

  expect held(region)[from] == 4 - beds and held(region)[to] == 4 + beds
}

test "a long chain of shifts takes no longer than one shift" {
  var region = even_region(30, 1)
  for from in 0..29 {
    expect region.shift(0, 3 * (from + 1), from, from + 1) == :begun
  }

  for _ in 0..4 { tick(edit region) }
  expect held(region) == List.filled(29, 1) + [91]
}
