// The share that a reader has lent from idle shelters to busy ones. A loan is a shift, and its end
// is a shift back, so both go in the reader's ledger. It counts here from the one to the other,
// wherever its share has got to.
import ./ledger { Ledger }

pub data Loan { lender: Size, borrower: Size, beds: Size }

// What a reader goes by, of one shelter.
pub data Standing { own_share: Size, pending: Int }

pub fn Standing.is_busy(self) -> Bool { @pending > 0 }

pub type Loans {
  pub readonly open: List<Loan>,  // Oldest first.

  // Their totals, by shelter.
  pub readonly lent: List<Size>,
  pub readonly borrowed: List<Size>,
}

pub fn Loans.new(shelters: Size) -> Loans {
  Loans { open: [], lent: List.filled(shelters, 0), borrowed: List.filled(shelters, 0) }
}

// How much more than its own share a shelter is meant to have for now.
pub fn Loans.balance(self, shelter: Size) -> Int { @borrowed[shelter] - @lent[shelter] }

// Ends the loans that are over, oldest first.
pub fn Loans.end_where(edit self, edit ledger: Ledger, is_over: fn(Loan) -> Bool) {
  var kept = List<Loan>()
  for loan in @open {
    if is_over(loan) {
      ledger.add_shift(loan.beds, loan.borrower, loan.lender)
      @lent[loan.lender] -= loan.beds
      @borrowed[loan.borrower] -= loan.beds
    } else {
      kept.push(loan)
    }
  }

  @open = kept
}

// Lends each busy shelter what it needs, as far as the idle ones can spare it.
pub fn Loans.serve(edit self, edit ledger: Ledger, standings: [Standing]) {
  var lender = 0  // Those before it have nothing left to spare, for any borrower.
  for borrower in busiest_first(standings) {
    while lender < standings.size and @need(borrower, standings[borrower]) > 0 {
      beds = min(@need(borrower, standings[borrower]), @spare(lender, standings[lender]))
      if beds > 0 { @begin(edit ledger, Loan { lender, borrower, beds }) } else { lender += 1 }
    }
  }
}

// The busy shelters, with ties in script order.
fn busiest_first(standings: [Standing]) -> List<Size> {
  var busy = List<Size>()
  for shelter, standing in standings {
    if standing.is_busy() { busy.push(shelter) }
  }

  busy.sort_by(shelter => -standings[shelter].pending)
  busy
}

fn Loans.need(self, shelter: Size, standing: Standing) -> Int {
  standing.pending - 2 * standing.own_share - @borrowed[shelter]
}

fn Loans.spare(self, shelter: Size, standing: Standing) -> Int {
  if standing.is_busy() { 0 } else { standing.own_share / 2 - @lent[shelter] }
}

fn Loans.begin(edit self, edit ledger: Ledger, loan: Loan) {
  ledger.add_shift(loan.beds, loan.lender, loan.borrower)
  @open.push(loan)
  @lent[loan.lender] += loan.beds
  @borrowed[loan.borrower] += loan.beds
}
