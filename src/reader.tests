// A reader of three shelters, each with 10 of its 20 beds free.
fn with_tolerance(tolerance: Beds) -> Reader {
  Reader.new(tolerance, List.filled(3, Register.new(10, 20)))
}

fn Reader.allowances(self) -> List<Int> { @accounts.map(account => account.terms().allowance()) }

test "the whole tolerance is divided among the shelters" {
  reader = with_tolerance(8)
  expect reader.allowances() == [3, 3, 2]
  expect reader.range() == Range { low: 22, high: 38 }
}

test "a range leaves out counts that the shelters couldn't have" {
  reader = Reader.new(10, [Register.new(1, 20), Register.new(18, 20)])
  expect reader.range() == Range { low: 13, high: 26 }
}

test "a late report doesn't undo a newer one" {
  var reader = with_tolerance(6)
  reader.hear(0, Report { accepted: 2, free: 8, released: 0 })
  reader.hear(0, Report { accepted: 1, free: 9, released: 0 })
  reader.save()
  expect reader.count() == 28
  expect reader.terms_to_send(0)?.acknowledged == 2
  expect reader.terms_to_send(0) is none
}

test "a report isn't acknowledged before it's saved, and a crash forgets it" {
  var reader = with_tolerance(6)
  reader.hear(0, Report { accepted: 2, free: 8, released: 0 })
  expect reader.terms_to_send(0)?.acknowledged == 0
  reader.crash()
  reader.restart()
  reader.save()
  expect reader.count() == 30
}
