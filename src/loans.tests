import ./ledger { Debt }

const north = 0
const south = 1
const east = 2
const west = 3

fn lending(beds: Size, lender: Size, borrower: Size) -> Loan { Loan { lender, borrower, beds } }

// Shelters whose own shares are all 5.
fn queues(counts: [Int]) -> List<Standing> {
  counts.map(pending => Standing { own_share: 5, pending })
}

fn loans_for(pending: [Int]) -> List<Loan> {
  var loans = Loans.new(4), ledger = Ledger.new(4)
  loans.serve(edit ledger, queues(pending))
  loans.open
}

test "a queue of up to twice a shelter's own share borrows nothing" {
  expect loans_for([10, 0, 0, 0]).is_empty()
  expect loans_for([11, 0, 0, 0]) == [lending(1, south, north)]
}

test "only idle shelters lend, and at most half of their own share" {
  expect loans_for([99, 1, 0, 0]) == [lending(2, east, north), lending(2, west, north)]
  expect loans_for([99, 1, 1, 1]).is_empty()
}

test "the longest queue is served first, and a tie goes by script order" {
  expect loans_for([0, 12, 13, 0])
    == [lending(2, north, east), lending(1, west, east), lending(1, west, south)]
  expect loans_for([0, 13, 13, 0])
    == [lending(2, north, south), lending(1, west, south), lending(1, west, east)]
}

test "a queue that grows borrows just the difference, in a loan of its own" {
  var loans = Loans.new(4), ledger = Ledger.new(4)
  for pending in [11, 11, 12, 1] { loans.serve(edit ledger, queues([pending, 0, 0, 0])) }
  expect loans.open == [lending(1, south, north), lending(1, south, north)]
}

test "a loan's end is a shift back, which cancels what hasn't moved yet" {
  var loans = Loans.new(4), ledger = Ledger.new(4)
  loans.serve(edit ledger, queues([99, 0, 0, 0]))
  ledger.pay([0, 0, 2, 2])
  loans.end_where(edit ledger, loan => loan.lender != west)
  expect loans.open == [lending(2, west, north)]
  expect ledger.debts == [Debt { from: north, to: east, beds: 2 }]
  expect List.filled_by(4, shelter => loans.balance(shelter)) == [2, 0, 0, -2]
}

test "a borrower pays back first out of share that it's still owed, as in any chain" {
  var loans = Loans.new(4), ledger = Ledger.new(4)
  loans.serve(edit ledger, queues([99, 0, 0, 0]))
  ledger.pay([0, 2, 0, 2])
  loans.end_where(edit ledger, loan => loan.lender == south)
  expect ledger.debts == [Debt { from: east, to: south, beds: 2 }]
}
