import random
import ./register { Change }
import ./script

fn sample_setup() -> Setup {
  script.parse("shelter north 9 of 9\nshelter south 4 of 8\nreader café 4\nreader state 6").setup
}

test "a row has each reader's range beside the true count, unless the reader is down" {
  setup = sample_setup()
  var region = setup.new_region(1)
  for _ in 0..3 { expect region.record(1, :arrival) }
  region.save(:shelter(1))
  region.crash(:reader(1))

  timeline = Timeline.new(setup)
  expect timeline.header() == "tick  true  café ±4  shares  state ±6  shares  pending  event"
  expect timeline.row(region, "x") == "0     11    9..15    2/2     down      3/3     0/1      x"
  expect totals(region)[1] == "changes: 3 recorded, 2 accepted, 1 pending"
}

test "a pending list keeps its order" {
  setup = sample_setup()
  var region = setup.new_region(1)
  expect pending_lists(setup, region) == ["  nothing is pending"]

  for change in [Change.arrival, :arrival, :departure, :arrival] { expect region.record(1, change) }
  expect pending_lists(setup, region) == ["  pending at south: 2 arrivals, 1 departure, 1 arrival"]
}

// The changes in a list such as "2 arrivals, 1 departure".
fn changes_in(list: Str) -> List<Change> {
  var changes = List<Change>()
  for group in list.split(',') {
    [digits, noun] = group.words().list() else panic("a group should be two words")
    count = digits.to_int() else panic("a group should begin with a number")
    change = Change.from_name(noun.trim_suffix("s")) else panic("a group should name a change")
    changes.grow_by(count, change)
  }

  changes
}

test "the pending lists show every change that's waiting, in order" (seed: Int, people: u8) {
  setup = sample_setup()
  var region = setup.new_region(1), rng = random.new(seed)
  var recorded = List.filled(2, List<Change>())
  region.crash(:shelter(1))
  for _ in 0..people {
    shelter = rng.below(2)
    change: Change = if rng.chance(0.5) { :arrival } else { :departure }
    if region.record(shelter, change) { recorded[shelter].push(change) }
    region.save(:shelter(shelter))
  }

  var shown = List.filled(2, List<Change>())
  for line in pending_lists(setup, region) {
    if line.strip_prefix("  pending at north: ") is some(list) { shown[0] += changes_in(list) }
    if line.strip_prefix("  pending at south: ") is some(list) { shown[1] += changes_in(list) }
  }

  // North accepts its share of 2, and south is down.
  expect recorded[0].first_items(2) + shown[0] == recorded[0]
  expect shown[1] == recorded[1]
  expect totals(region)[1].ends_with(", {shown[0].size + shown[1].size} pending")
}
