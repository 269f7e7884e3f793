// The definitions that claims about a reader use. None of them is ever run.
part of reader

// The share that a shelter will have once every shift is complete, while its loans last.
pub spec fn Reader.target(self, shelter: Size) -> Int {
  @accounts[shelter].own_share + @loans.borrowed[shelter] - @loans.lent[shelter]
}

pub spec fn Reader.has_disk_of(self, other: Reader) -> Bool {
  @tolerance == other.tolerance
    and @accounts == other.accounts
    and @ledger == other.ledger
    and @loans == other.loans
    and @is_lending == other.is_lending
}

pub spec fn Reader.has_terms_due(self, shelter: Size) -> Bool { @terms_due.has(shelter) }

// Whether a shelter's terms are due, or it has yet to answer a recall.
pub spec fn Reader.must_send(self, shelter: Size) -> Bool {
  @has_terms_due(shelter) or @accounts[shelter].recalled > @accounts[shelter].report.released
}

// A running reader saves by reviewing its loans, and then taking up the reports.
pub spec fn Reader.is_saved_from(self, before: Reader) -> Bool {
  any reviewed: Reader {
    reviewed.is_reviewed_from(before) and @has_taken_up_reports(reviewed)
  }
}

// Only idle shelters are left lending, to busy ones, and only with lending on. A shelter that's in
// no loan is left alone.
pub spec fn Reader.is_reviewed_from(self, before: Reader) -> Bool {
  @accounts == before.accounts
    and @heard == before.heard
    and @is_lending == before.is_lending
    and identical(@terms_due, before.terms_due)
    and (if before.loans.open.is_empty() and @loans.open.is_empty() { @ledger == before.ledger })
    and @spares_busy_shelters(before)
    and every shelter in 0..@accounts.size {
      is_busy = @sees_busy(shelter)
      (if @loans.lent[shelter] > 0 { @is_lending and not is_busy })
        and (if @loans.borrowed[shelter] > 0 { @is_lending and is_busy })
        and if not before.loans.involve(shelter) and not @loans.involve(shelter) {
          @ledger.is_same_for(shelter, before.ledger)
        }
    }
}

pub spec fn Reader.sees_busy(self, shelter: Size) -> Bool {
  @heard[shelter].recorded > @heard[shelter].accepted
}

spec fn Reader.would_keep(self, loan: Loan) -> Bool {
  @is_lending
    and loan.lender < @heard.size
    and loan.borrower < @heard.size
    and @sees_busy(loan.borrower)
    and not @sees_busy(loan.lender)
}

spec fn Reader.unmet_need(self, shelter: Size) -> Int {
  Report { recorded, accepted, .. } = @heard[shelter]
  recorded - accepted - 2 * @accounts[shelter].own_share - @loans.borrowed[shelter]
}

// The reader has put nothing off. It has taken up all that it heard, and recalled and granted all
// that it could. A shelter that's granted more has its terms due.
pub spec fn Reader.has_taken_up_reports(self, before: Reader) -> Bool {
  @heard == before.heard
    and @loans == before.loans
    and @is_lending == before.is_lending
    and (every shelter, account in @accounts {
      was = before.accounts[shelter]
      given_up = account.report.released - was.report.released
      account.report == @heard[shelter]
        and @ledger.owed_by[shelter] == max(before.ledger.owed_by[shelter] - given_up, 0)
        and account.has_approached_target(was, @target(shelter), @ledger.owed_by[shelter])
        and @has_terms_due(shelter)
          == (before.has_terms_due(shelter) or account.granted > was.granted)
    })
    and @has_handed_over(before)
}

// Each shelter has been granted all the share that was given up for it since `before`, and no
// other.
pub spec fn Reader.has_handed_over(self, before: Reader) -> Bool {
  require @accounts.size == before.accounts.size

  given_up = given_up_between(before.accounts, @accounts)
  @ledger.is_paid_from(before.ledger, given_up) and every shelter, account in @accounts {
    grant = account.granted - before.accounts[shelter].granted
    grant == before.ledger.given_up_for(shelter, given_up)
  }
}

pub spec fn given_up_between(before: [Account], after: [Account]) -> [Int] {
  require before.size == after.size

  range_list(0, after.size).map(at => after[at].report.released - before[at].report.released)
}

// A shift is refused only for the reason that it gives, and then changes nothing. Otherwise it
// moves just the beds that were asked for, from one shelter's own share to the other's. It ends the
// loans that its giver has made, and no others.
pub spec fn is_shift(
  before: Reader,
  after: Reader,
  beds: Beds,
  from: Size,
  to: Size,
  outcome: Shift,
) -> Bool {
  has_enough = from < before.accounts.size and before.accounts[from].own_share - beds >= 1
  match outcome {
    :reader_is_down => not before.is_up and after == before
    :leaves_no_share => before.is_up and not has_enough and after == before
    :begun => before.is_up
      and has_enough
      and after.is_lending == before.is_lending
      and after.loans.open == before.loans.open.filter(loan => loan.lender != from)
      and (any returned: Ledger {
        are_shifts(before.loans, after.loans, before.ledger, returned)
          and (before.loans.lent[from] > 0 or returned == before.ledger)
          and adds_shift(returned.debts, after.ledger.debts, beds, from, to)
      })
      and after.accounts.size == before.accounts.size
      and every shelter, account in after.accounts {
        was = before.accounts[shelter]
        gained = if shelter == to { beds } else { 0 }
        lost = if shelter == from { beds } else { 0 }
        account.own_share == was.own_share + gained - lost
          and account == Account { ..was, own_share: account.own_share }
      }
  }
}
