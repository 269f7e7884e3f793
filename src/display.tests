import ./script

fn sample_setup() -> Setup {
  script.parse("shelter north 9 of 9\nshelter south 4 of 8\nreader café 4\nreader state 6").setup
}

test "a row has each reader's range beside the true count, unless the reader is down" {
  setup = sample_setup()
  var region = setup.new_region(1)
  for _ in 0..3 { expect region.record(1, :arrival) }
  region.save(:shelter(1))
  region.crash(:reader(1))

  timeline = Timeline.new(setup)
  expect timeline.header() == "tick  true  café ±4  shares  state ±6  shares  pending  event"
  expect timeline.row(region, "x") == "0     11    9..15    2/2     down      3/3     0/1      x"
  expect totals(region)[1] == "changes: 3 recorded, 2 accepted, 1 pending"
}

test "a pending list keeps its order" {
  setup = sample_setup()
  var region = setup.new_region(1)
  expect pending_lists(setup, region) == ["  nothing is pending"]

  for change in [Change.arrival, :arrival, :departure, :arrival] { expect region.record(1, change) }
  expect pending_lists(setup, region) == ["  pending at south: 2 arrivals, 1 departure, 1 arrival"]
}
