import random
import ./loans { Loan }

// A reader of three shelters, each with 10 of its 20 beds free.
fn with_tolerance(tolerance: Beds) -> Reader {
  Reader.new(tolerance, List.filled(3, Register.new(10, 20)))
}

// From a shelter that opened with 10 free beds, and where people have only arrived.
fn report(granted: Size, released: Size = 0, accepted: Size = 0, pending: Size = 0) -> Report {
  recorded = accepted + pending
  Report { recorded, accepted, charged_changes: accepted, free: 10 - accepted, granted, released }
}

fn Reader.allowances(self) -> List<Int> { @accounts.map(account => account.terms().allowance()) }

test "the whole tolerance is divided among the shelters" {
  reader = with_tolerance(8)
  expect reader.allowances() == [3, 3, 2]
  expect reader.range() == Range { low: 22, high: 38 }
}

test "a tolerance is divided as if it were dealt out a bed at a time" {
  shelters = each(1..=6)
  tolerance = shelters + each(0..=13)
  var dealt = List.filled(shelters, 0)
  for bed in 0..tolerance { dealt[bed % shelters] += 1 }

  reader = Reader.new(tolerance, List.filled(shelters, Register.new(10, 20)))
  expect reader.allowances() == dealt
  expect reader.accounts.map(account => Int(account.own_share)) == dealt
}

test "a range leaves out counts that the shelters couldn't have" {
  reader = Reader.new(10, [Register.new(1, 20), Register.new(18, 20)])
  expect reader.range() == Range { low: 13, high: 26 }
}

test "a late report doesn't undo a newer one" {
  var reader = with_tolerance(6)
  reader.hear(0, report(granted: 2, accepted: 2))
  reader.hear(0, report(granted: 2, accepted: 1))
  reader.save()
  expect reader.count() == 28
  expect reader.terms_to_send(0)?.acknowledged == 2
  expect reader.terms_to_send(0) is none
}

test "the newest report gives the pending count, in whatever order they arrive" {
  first = report(granted: 2, accepted: 2, pending: 3)
  reports = [first, Report { ..first, recorded: 9 }, Report { ..first, recorded: 9, accepted: 4 }]
  (one, other) = (each(0..3), each(0..3))
  var reader = with_tolerance(6)
  reader.hear(0, reports[one])
  reader.hear(0, reports[other])
  expect reader.heard[0].pending() == [3, 7, 5][max(one, other)]
}

test "a report isn't acknowledged before it's saved, and a crash forgets it" {
  var reader = with_tolerance(6)
  reader.hear(0, report(granted: 2, accepted: 2))
  expect reader.terms_to_send(0)?.acknowledged == 0
  reader.crash()
  reader.restart()
  reader.save()
  expect reader.count() == 30
}

test "share is granted only as fast as it's given up" {
  var reader = with_tolerance(12)
  expect reader.shift(3, 0, 1) == :begun
  reader.save()
  expect reader.allowances() == [1, 4, 4]
  expect reader.range() == Range { low: 18, high: 42 }

  reader.hear(0, report(granted: 4, released: 2))
  reader.save()
  expect reader.allowances() == [1, 6, 4]
  expect reader.terms_to_send(1)?.granted == 6
}

test "a recall is repeated until it's answered, even after a crash" {
  var reader = with_tolerance(12)
  expect reader.shift(3, 0, 1) == :begun
  reader.save()
  reader.crash()
  reader.restart()
  for _ in 0..2 { expect reader.terms_to_send(0)?.recalled == 3 }
}

test "after a crash, a grant is repeated once, unless the shelter has reported it" {
  var reader = with_tolerance(12)
  expect reader.shift(3, 0, 1) == :begun
  reader.save()
  reader.hear(0, report(granted: 4, released: 3))
  reader.save()

  is_reported = each(false, true)
  if is_reported { reader.hear(1, report(granted: 7)) }

  reader.hear(1, report(granted: 4))  // A late one.
  reader.save()
  for shelter in 0..3 { _ = reader.terms_to_send(shelter) }

  crashes = each(false, true)
  if crashes { reader.crash() }
  reader.restart()
  if crashes and not is_reported { expect reader.terms_to_send(1)?.granted == 7 }
  for shelter in 0..3 { expect reader.terms_to_send(shelter) is none }
}

test "share that's shifted back isn't granted again while its recall may be on the way" {
  var reader = with_tolerance(12)
  expect reader.shift(3, 0, 1) == :begun
  reader.save()
  expect reader.shift(3, 1, 0) == :begun
  reader.save()
  expect reader.allowances() == [1, 4, 4]

  reader.hear(0, report(granted: 4, released: 3))
  reader.save()
  expect reader.allowances() == [4, 4, 4]
}

test "a shift is refused if it takes a shelter's last bed of share, or the reader is down" {
  var reader = with_tolerance(12)
  expect reader.shift(4, 0, 1) == :leaves_no_share
  reader.crash()
  expect reader.shift(1, 0, 1) == :reader_is_down
}

test "share that's given up goes to the shelter that its shift named" {
  var reader = Reader.new(16, List.filled(4, Register.new(10, 20)))
  expect reader.shift(3, 2, 3) == :begun and reader.shift(3, 0, 1) == :begun
  reader.save()
  reader.hear(2, report(granted: 4, released: 3))
  reader.save()
  expect reader.allowances() == [1, 4, 1, 7]
}

test "a crash keeps the order of a giver's shifts, and how much of each is left" {
  var reader = with_tolerance(12)
  expect reader.shift(2, 0, 2) == :begun and reader.shift(1, 0, 1) == :begun
  for released, allowances in [[1, 4, 4], [1, 4, 5], [1, 4, 6], [1, 5, 6]] {
    reader.crash()
    reader.restart()
    reader.hear(0, report(granted: 4, released: released))
    reader.save()
    expect reader.allowances() == allowances
  }
}

test "a shift that's undone before its recall moves nothing" {
  var reader = with_tolerance(12)
  expect reader.shift(3, 0, 1) == :begun and reader.shift(3, 1, 0) == :begun
  reader.save()
  expect reader == with_tolerance(12)
}

// The model of lending keeps no totals, and follows the rules a sentence at a time.
data LendingModel {
  own_shares: List<Int>,
  pending: List<Int>,
  ledger: Ledger,
  is_on: Bool = false,
  loans: List<Loan> = [],
}

fn LendingModel.end_loans(edit self, is_over: fn(Loan) -> Bool) {
  while @loans.find_where(loan => is_over(loan)) is some(oldest) {
    loan = @loans.remove(oldest)
    @ledger.add_shift(loan.beds, loan.borrower, loan.lender)
  }
}

fn LendingModel.review(edit self) {
  (pending, is_on) = (@pending, @is_on)
  @end_loans(loan => not is_on or pending[loan.borrower] == 0 or pending[loan.lender] > 0)
  if not is_on { return }
  for count in reverse 1..=pending.sum() {
    for borrower, waiting in pending {
      if waiting == count { @serve(borrower) }
    }
  }
}

fn LendingModel.serve(edit self, borrower: Size) {
  for lender in 0..@pending.size {
    borrowed = @loans.filter(loan => loan.borrower == borrower).sum(loan => loan.beds)
    lent = @loans.filter(loan => loan.lender == lender).sum(loan => loan.beds)
    need = @pending[borrower] - 2 * @own_shares[borrower] - borrowed
    beds = min(need, @own_shares[lender] / 2 - lent)
    if @pending[lender] == 0 and beds > 0 {
      @loans.push(Loan { lender, borrower, beds })
      @ledger.add_shift(beds, lender, borrower)
    }
  }
}

fn LendingModel.shift(edit self, beds: Size, from: Size, to: Size) -> Shift {
  if beds >= @own_shares[from] { return :leaves_no_share }
  @end_loans(loan => loan.lender == from)
  @own_shares[from] -= beds
  @own_shares[to] += beds
  @ledger.add_shift(beds, from, to)
  :begun
}

test "loans, and the shifts that they make, match a plain model" (seed: Int) {
  var reader = Reader.new(23, List.filled(5, Register.new(10, 20))), rng = random.new(seed)
  var model = LendingModel {
    own_shares: [5, 5, 5, 4, 4],
    pending: List.filled(5, 0),
    ledger: Ledger.new(5),
  }

  for _ in 0..100 {
    shelter = rng.below(5)
    match rng.below(10) {
      0 => {
        model.is_on = rng.chance(0.8)
        expect reader.set_lending(model.is_on)
      }
      1 => {
        (beds, to) = (rng.below(6), (shelter + rng.between(1, 4)) % 5)
        expect reader.shift(beds, shelter, to) == model.shift(beds, shelter, to)
      }
      2..=5 => {
        model.pending[shelter] = if rng.chance(0.5) { 0 } else { rng.below(18) }
        last = reader.heard[shelter]
        recorded = last.recorded + model.pending[shelter]
        released = rng.between(last.released, reader.accounts[shelter].recalled)
        reader.hear(shelter, Report { ..last, recorded, accepted: last.recorded, released })
        reader.hear(shelter, last)
      }
      else => {
        model.review()
        model.ledger.pay(reader.newly_given_up())
        reader.save()
        reader.crash()
        reader.restart()
      }
    }

    expect reader.loans.open == model.loans and reader.ledger == model.ledger
    expect reader.accounts.map(account => Int(account.own_share)) == model.own_shares
  }
}

test "a reader that's down keeps its loans and its setting" {
  var reader = with_tolerance(12)
  expect reader.set_lending(true)
  reader.hear(0, report(granted: 4, pending: 9))
  reader.save()
  expect reader.set_lending(false)

  reader.crash()
  expect not reader.set_lending(true)
  reader.save()
  expect reader.loans.open == [Loan { lender: 1, borrower: 0, beds: 1 }]

  reader.restart()
  reader.save()
  expect reader.loans.open.is_empty()
}
