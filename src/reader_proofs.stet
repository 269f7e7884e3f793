// What's only here for a proof to build on. None of it is ever run.
part of reader

// No loan is about to end, except where its borrower is idle.
pub spec fn Reader.has_steady_loans(self) -> Bool {
  every shelter, beds in @loans.lent { beds == 0 or (@is_lending and not @sees_busy(shelter)) }
}

// While the loans are steady, a review gives a new debt only to an idle shelter, and only with
// lending on. settling.stet needs this to show that a shelter with a queue has heard its last
// recall.
spec fn Reader.spares_busy_shelters(self, before: Reader) -> Bool {
  if before.has_steady_loans() {
    every shelter in 0..@accounts.size {
      if @sees_busy(shelter) or not @is_lending {
        @ledger.owed_by[shelter] <= before.ledger.owed_by[shelter]
      }
    }
  }
}

// The first `count` accounts have been brought up to date, and the rest are as they were.
spec fn Reader.has_taken_up_first(self, count: Int, before: Reader) -> Bool {
  every shelter, account in @accounts {
    was = before.accounts[shelter]
    @has_terms_due(shelter) == (before.has_terms_due(shelter) or account.granted > was.granted)
      and if shelter < count {
        account.report == @heard[shelter]
          and account.has_approached_target(was, @target(shelter), @ledger.owed_by[shelter])
          and account.reserved() + @ledger.balance(shelter) == @target(shelter)
      } else {
        account == was
      }
  }
}

// Over all the shelters the debts cancel out, and so do the loans. So what's reserved adds up to
// the same as their own shares.
proof fn reserves_every_target(accounts: [Account], ledger: Ledger, loans: Loans, count: Int) {
  require 0 <= count <= accounts.size == ledger.owed_by.size, loans.lent.size == accounts.size
  require every shelter, account in accounts {
    account.reserved() + ledger.balance(shelter) == account.own_share + loans.balance(shelter)
  }

  claim accounts[..count].sum(account => account.reserved()) + ledger.owed_to[..count].sum()
    == accounts[..count].sum(account => account.own_share)
      + ledger.owed_by[..count].sum()
      + loans.borrowed[..count].sum()
      - loans.lent[..count].sum()

  if count > 0 { reserves_every_target(accounts, ledger, loans, count - 1) }
}
