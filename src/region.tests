const north = Link { shelter: 0, reader: 0 }
const south = Link { shelter: 1, reader: 0 }

// Two shelters with 10 free beds each, and a reader that gives each a share of 3.
fn small_region() -> Region { Region.new(List.filled(2, Register.new(10, 20)), [6], 1) }

fn Region.enter(edit self, link: Link, change: Change, times: Int) {
  for _ in 0..times { expect @record(link.shelter, change) }
  @save(:shelter(link.shelter))
}

fn Region.pass_report(edit self, link: Link) {
  @send_report(link)
  @deliver()
  @save(:reader(link.reader))
}

fn Region.pass_terms(edit self, link: Link) {
  @send_terms(link)
  @deliver()
  @save(:shelter(link.shelter))
}

fn Region.held(self) -> List<Int> { @shelters.map(shelter => shelter.shares[0].held()) }

test "a shelter whose acknowledgment is lost can't swing past the report that the reader has" {
  var region = small_region()
  region.enter(north, :arrival, 3)
  region.pass_report(north)
  expect region.readers[0].range() == Range { low: 11, high: 23 }

  // These would leave north just 3 from where it was last acknowledged, but 6 from its report.
  region.enter(north, :departure, 6)
  region.enter(south, :departure, 3)
  expect region.true_count() == 20 and region.shelters[0].pending().size == 6
}

test "share leaves one shelter before it reaches the other" {
  var region = small_region()
  region.enter(south, :arrival, 9)
  expect region.shift(0, 2, 0, 1) == :begun
  region.save(:reader(0))
  region.pass_terms(south)
  expect region.held() == [3, 3]

  region.pass_terms(north)
  region.pass_terms(south)
  expect region.held() == [1, 3]

  region.pass_report(north)
  region.pass_terms(south)
  expect region.held() == [1, 5] and region.shelters[1].accepted == 5
}

test "a recall that a crash wipes out frees no share" {
  var region = small_region()
  expect region.shift(0, 2, 0, 1) == :begun
  region.save(:reader(0))
  region.send_terms(north)
  region.deliver()
  region.pass_report(north)
  region.crash(:shelter(0))
  region.restart(:shelter(0))
  region.save(:shelter(0))
  region.pass_terms(south)
  expect region.held() == [3, 3]
}
