// The share that a reader has lent from idle shelters to busy ones. A loan is a shift, and its end
// is a shift back, so both go in the reader's ledger. It counts here from the one to the other,
// wherever its share has got to.
import ./ledger { Ledger }

pub data Loan { lender: Size, borrower: Size, beds: Size }

// What a reader goes by, of one shelter.
pub data Standing { own_share: Size, pending: Int }

pub fn Standing.is_busy(self) -> Bool { @pending > 0 }

pub type Loans {
  pub readonly open: List<Loan>,  // Oldest first.

  // Their totals, by shelter.
  pub readonly lent: List<Size>,
  pub readonly borrowed: List<Size>,
}
  claim @lent.size == @borrowed.size
  claim every loan in @open {
    loan.beds > 0 and loan.lender < @lent.size and loan.borrower < @borrowed.size
  }
  claim every shelter, beds in @lent { beds == total_lent(@open, shelter) }
  claim every shelter, beds in @borrowed { beds == total_borrowed(@open, shelter) }
  claim @lent.sum() == @borrowed.sum()

pub spec fn total_lent(loans: [Loan], lender: Int) -> Int {
  loans.sum(loan => if loan.lender == lender { loan.beds } else { 0 })
}

spec fn total_borrowed(loans: [Loan], borrower: Int) -> Int {
  loans.sum(loan => if loan.borrower == borrower { loan.beds } else { 0 })
}

pub spec fn Loans.involve(self, shelter: Size) -> Bool {
  @lent[shelter] > 0 or @borrowed[shelter] > 0
}

// What beginning some loans, or ending some, does to the ledger.
pub spec fn are_shifts(before: Loans, after: Loans, old_ledger: Ledger, ledger: Ledger) -> Bool {
  before.lent.size == after.lent.size == old_ledger.owed_by.size == ledger.owed_by.size
    and (if after.lent.sum() == before.lent.sum() { ledger == old_ledger })
    and every shelter in 0..after.lent.size {
      lent = after.lent[shelter] - before.lent[shelter]
      borrowed = after.borrowed[shelter] - before.borrowed[shelter]
      given = max(lent, 0) + max(-borrowed, 0)
      most_lent = max(before.lent[shelter], after.lent[shelter])
      ledger.balance(shelter) == old_ledger.balance(shelter) + borrowed - lent
        and ledger.owed_by[shelter] <= old_ledger.owed_by[shelter] + given
        and after.shortfall(ledger, shelter)
          <= max(before.shortfall(old_ledger, shelter), most_lent)
        and if lent == 0 and borrowed == 0 { ledger.is_same_for(shelter, old_ledger) }
    }
}

// How far below its own share a shelter is, if it pays all that it owes before it's paid anything.
spec fn Loans.shortfall(self, ledger: Ledger, shelter: Size) -> Int {
  ledger.owed_to[shelter] + @lent[shelter] - @borrowed[shelter]
}

pub fn Loans.new(shelters: Size) -> Loans {
  Loans { open: [], lent: List.filled(shelters, 0), borrowed: List.filled(shelters, 0) }
}

// How much more than its own share a shelter is meant to have for now.
pub fn Loans.balance(self, shelter: Size) -> Int { @borrowed[shelter] - @lent[shelter] }

// Ends the loans that are over, oldest first.
pub fn Loans.end_where(edit self, edit ledger: Ledger, is_over: fn(Loan) -> Bool) {
  require ledger.owed_by.size == @lent.size
  claim @open == (old @open).filter(loan => not is_over(loan))
  claim are_shifts(old self, self, old ledger, ledger) and @are_within(old self)
  claim every shelter, beds in old @borrowed {
    @borrowed[shelter] == beds
      or any loan in old @open { loan.borrower == shelter and is_over(loan) }
  }

  var kept = List<Loan>()
  for at, loan in @open {
    invariant kept == @open[..at].filter(each => not is_over(each))
    invariant every shelter, beds in @lent {
      beds == total_lent(kept, shelter) + total_lent(@open[at..], shelter)
    }

    invariant every shelter, beds in @borrowed {
      beds == total_borrowed(kept, shelter) + total_borrowed(@open[at..], shelter)
    }

    invariant are_shifts(old self, self, old ledger, ledger) and @are_within(old self)

    if is_over(loan) {
      ledger.add_shift(loan.beds, loan.borrower, loan.lender)
      @lent[loan.lender] -= loan.beds
      @borrowed[loan.borrower] -= loan.beds
    } else {
      kept.push(loan)
    }
  }

  @open = kept
}

// No shelter has lent or borrowed more here than in `other`.
spec fn Loans.are_within(self, other: Loans) -> Bool {
  every shelter in 0..@lent.size {
    @lent[shelter] <= other.lent[shelter] and @borrowed[shelter] <= other.borrowed[shelter]
  }
}

// Lends each busy shelter what it needs, as far as the idle ones can spare it.
pub fn Loans.serve(edit self, edit ledger: Ledger, standings: [Standing]) {
  require ledger.owed_by.size == @lent.size == standings.size
  claim are_shifts(old self, self, old ledger, ledger) and @add_to(old self, standings)

  // No need goes unmet while an idle shelter has share to spare.
  claim (every shelter, standing in standings { @meet_need(shelter, standing) })
    or every shelter, standing in standings { @leave_nothing_spare(shelter, standing) }

  var lender = 0  // Those before it have nothing left to spare, for any borrower.
  busy = busiest_first(standings)
  for at, borrower in busy {
    while lender < standings.size and @need(borrower, standings[borrower]) > 0 {
      invariant are_shifts(old self, self, old ledger, ledger) and @add_to(old self, standings)
      invariant every earlier in 0..lender { @leave_nothing_spare(earlier, standings[earlier]) }
      invariant lender == standings.size
        or every served in busy[..at] { @meet_need(served, standings[served]) }
      decreases (standings.size - lender, standings[borrower].pending - @borrowed[borrower])

      beds = min(@need(borrower, standings[borrower]), @spare(lender, standings[lender]))
      if beds > 0 { @begin(edit ledger, Loan { lender, borrower, beds }) } else { lender += 1 }
    }
  }
}

// The older loans are all there. Any new ones are from idle shelters, within half of their own
// share, to shelters that needed them.
spec fn Loans.add_to(self, before: Loans, standings: [Standing]) -> Bool {
  before.open.is_prefix_of(@open)
    and before.are_within(self)
    and every shelter, standing in standings {
      Standing { own_share, pending } = standing
      (@lent[shelter] == before.lent[shelter] or (pending <= 0 and 2 * @lent[shelter] <= own_share))
        and @borrowed[shelter] <= max(before.borrowed[shelter], pending - 2 * own_share)
    }
}

spec fn Loans.meet_need(self, shelter: Size, standing: Standing) -> Bool {
  standing.pending <= 2 * standing.own_share + @borrowed[shelter]
}

spec fn Loans.leave_nothing_spare(self, shelter: Size, standing: Standing) -> Bool {
  standing.pending > 0 or 2 * (@lent[shelter] + 1) > standing.own_share
}

// The busy shelters, with ties in script order.
fn busiest_first(standings: [Standing]) -> List<Size> {
  claim every shelter: Size {
    result.has(shelter) == (shelter < standings.size and standings[shelter].pending > 0)
  }

  var busy = List<Size>()
  for shelter, standing in standings {
    if standing.is_busy() { busy.push(shelter) }
  }

  busy.sort_by(shelter => -standings[shelter].pending)
  busy
}

fn Loans.need(self, shelter: Size, standing: Standing) -> Int {
  standing.pending - 2 * standing.own_share - @borrowed[shelter]
}

fn Loans.spare(self, shelter: Size, standing: Standing) -> Int {
  if standing.is_busy() { 0 } else { standing.own_share / 2 - @lent[shelter] }
}

fn Loans.begin(edit self, edit ledger: Ledger, loan: Loan) {
  require loan.beds > 0

  ledger.add_shift(loan.beds, loan.lender, loan.borrower)
  @open.push(loan)
  @lent[loan.lender] += loan.beds
  @borrowed[loan.borrower] += loan.beds
}

pub proof fn every_loan_counts(loans: Loans) {
  claim every loan in loans.open {
    loans.lent[loan.lender] > 0 and loans.borrowed[loan.borrower] > 0
  }
}
