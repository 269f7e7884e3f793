// The rules that a reader's node follows. In each tick, a running reader does three things:
// 1. `save` ends and begins loans, takes up the new reports, and recalls and grants share.
// 2. `terms_to_send` gives each shelter its terms, if they're due or a recall is unanswered.
// 3. `hear` keeps each report that arrives in memory, where it has no effect until the next save.
// So it displays, acknowledges and grants only by what's on disk. Between ticks, `shift` and
// `set_lending` each make one atomic write of their own.
//
// This file has the code that runs. Its two parts have what the claims and their proofs need.
part reader_claims, reader_proofs

import ./account { Account }
import ./ledger { Ledger, adds_shift }
import ./loans { Loan, Loans, Standing, are_shifts, every_loan_counts, total_lent }
import ./messages { Report, Terms }
import ./register { Beds, Register }

// The fewest and the most free beds that there can be.
pub data Range { low: Int, high: Int }

pub type Shift = begun | reader_is_down | leaves_no_share

pub type Reader {
  // On disk.
  pub readonly tolerance: Beds,
  pub readonly accounts: List<Account>,  // By shelter.
  pub readonly ledger: Ledger,
  pub readonly loans: Loans,
  pub readonly is_lending: Bool = false,

  // In memory.
  pub readonly heard: List<Report>,  // By shelter.
  pub readonly is_up: Bool,
  terms_due: Set<Size>,  // The shelters that are due to be sent their terms.
}
  claim @heard.size == @accounts.size and @ledger.owed_by.size == @accounts.size
  claim @loans.lent.size == @accounts.size
  // No shelter is left without a share.
  claim every account in @accounts { account.own_share >= 1 and account.terms().allowance() >= 1 }
  claim @accounts.sum(account => account.reserved()) == @tolerance
  // None of the tolerance is ever lost.
  claim @accounts.sum(account => account.own_share) == @tolerance
  // Paying the debts would bring every shelter to its target, and each can pay from what it has.
  claim every shelter, account in @accounts {
    kept = account.reserved() - @ledger.owed_by[shelter]
    kept >= 1 and kept + @ledger.owed_to[shelter] == @target(shelter)
  }
  // No shelter has more than half of its own share lent out.
  claim every shelter, account in @accounts {
    2 * total_lent(@loans.open, shelter) <= account.own_share
  }
  claim every shelter, account in @accounts { @heard[shelter].is_as_new_as(account.report) }
  // While it's down, it knows only what's on its disk.
  claim @is_up or every shelter, account in @accounts { @heard[shelter] == account.report }
  claim @is_up or @terms_due.is_empty()

// Divides the tolerance evenly, and gives any odd beds to the first shelters.
pub fn Reader.new(tolerance: Beds, registers: [Register]) -> Reader {
  require 1 <= registers.size <= tolerance
  claim result.tolerance == tolerance and result.accounts.size == registers.size
  claim every shelter, account in result.accounts {
    free = registers[shelter].opening_free
    granted = account.granted
    account.report
        == Report { recorded: 0, accepted: 0, charged_changes: 0, free, granted, released: 0 }
      and result.heard[shelter] == account.report
      and account.capacity == registers[shelter].capacity
  }

  var accounts = List<Account>(), left = tolerance
  for shelter, register in registers {
    invariant accounts.sum(account => account.reserved()) + left == tolerance
    invariant accounts.sum(account => account.own_share) + left == tolerance
    invariant left >= registers.size - shelter

    share = left.ceil_div(registers.size - shelter)
    free = register.opening_free
    report = Report {
      recorded: 0,
      accepted: 0,
      charged_changes: 0,
      free,
      granted: share,
      released: 0,
    }

    accounts.push(Account { capacity: register.capacity, report, own_share: share, granted: share })
    left -= share
  }

  heard = accounts.map(account => account.report)
  ledger = Ledger.new(accounts.size)
  loans = Loans.new(accounts.size)
  Reader { tolerance, accounts, ledger, loans, heard, is_up: true, terms_due: Set() }
}

// Both steps are one atomic write. Loans come first, so that the same save recalls their share.
pub fn Reader.save(edit self) {
  claim if @is_up { @is_saved_from(old self) } else { identical(self, old self) }

  if not @is_up { return }
  @review_loans()
  @take_up_reports()
}

// Ends and begins loans, by the newest reports.
fn Reader.review_loans(edit self) {
  proved require @is_up
  claim @is_reviewed_from(old self)

  // A loan lasts for as long as its reason does.
  spec kept = (old @loans.open).filter(loan => (old self).would_keep(loan))
  claim kept.is_prefix_of(@loans.open)

  // No shelter borrows more than it needs, or less while another has share to spare.
  claim every shelter, beds in @loans.borrowed {
    beds <= (old @loans.borrowed)[shelter] or @unmet_need(shelter) >= 0
  }

  claim if @is_lending {
    (every shelter in 0..@accounts.size { @unmet_need(shelter) <= 0 })
      or every shelter, account in @accounts {
        @sees_busy(shelter) or @loans.lent[shelter] == account.own_share / 2
      }
  }

  proof every_loan_counts(@loans)
  if not @is_lending {
    @loans.end_where(edit @ledger, _ => true)
    return
  }

  standings = @standings()
  @loans.end_where(edit @ledger, loan => {
    standings[loan.lender].is_busy() or not standings[loan.borrower].is_busy()
  })

  prove @loans.open == kept
  prove every shelter in 0..@accounts.size {
    if @sees_busy(shelter) { @loans.lent[shelter] == 0 } else { @loans.borrowed[shelter] == 0 }
  }

  @loans.serve(edit @ledger, standings)
}

fn Reader.standings(self) -> List<Standing> {
  List.filled_by(@accounts.size, shelter => {
    Standing { own_share: @accounts[shelter].own_share, pending: @heard[shelter].pending() }
  })
}

// Takes up the reports that were heard, recalls what's owed, and grants what has been given up to
// the shelters that it was owed to.
fn Reader.take_up_reports(edit self) {
  proved require @is_up
  claim @has_taken_up_reports(old self)
  claim every shelter, account in @accounts {
    before = (old @accounts)[shelter]
    account.capacity == before.capacity and before.terms().precedes(account.terms())
  }

  given_up = @newly_given_up()
  @ledger.pay(given_up)
  for shelter in 0..@accounts.size {
    invariant @has_taken_up_first(shelter, old self)

    edit account = @accounts[shelter]
    account.report = @heard[shelter]
    target = account.own_share + @loans.balance(shelter)
    grant = account.approach_target(target, @ledger.owed_by[shelter], @ledger.owed_to[shelter])
    if grant > 0 { @terms_due.add(shelter) }
  }

  prove given_up == given_up_between(old @accounts, @accounts)
  proof reserves_every_target(@accounts, @ledger, @loans, @accounts.size)
}

// By shelter, the share that it has heard was given up, since it last saved.
fn Reader.newly_given_up(self) -> List<Int> {
  List.filled_by(@accounts.size, shelter => {
    @heard[shelter].released - @accounts[shelter].report.released
  })
}

// The terms to send to a shelter now, if any. A recall is repeated until the share is given up.
pub fn Reader.terms_to_send(edit self, shelter: Size) -> Terms? {
  if not @is_up { return none }
  terms = @accounts[shelter].terms()
  were_due = @terms_due.swap_remove(shelter)
  if were_due or terms.recalled > terms.reclaimed { terms } else { none }
}

pub fn Reader.hear(edit self, shelter: Size, report: Report) {
  if not @is_up { return }
  @heard[shelter] = @heard[shelter].merged(report)
  @terms_due.add(shelter)  // Even an old report is answered, since the last answer may be lost.
}

// Begins to move some share from one shelter to another, after ending the giver's loans to others.
// Any recall waits for the next save.
pub fn Reader.shift(edit self, beds: Beds, from: Size, to: Size) -> Shift {
  require from != to
  claim is_shift(old self, self, beds, from, to, result)

  if not @is_up { return :reader_is_down }
  if @accounts[from].own_share <= beds { return :leaves_no_share }
  proof every_loan_counts(@loans)
  if @loans.lent[from] > 0 { @loans.end_where(edit @ledger, loan => loan.lender == from) }
  prove @loans.lent[from] == 0
  prove are_shifts(old @loans, @loans, old @ledger, @ledger)
  @accounts[from].own_share -= beds
  @accounts[to].own_share += beds
  @ledger.add_shift(beds, from, to)
  :begun
}

// Returns false, and does nothing, if the reader is down.
pub fn Reader.set_lending(edit self, is_on: Bool) -> Bool {
  if @is_up { @is_lending = is_on }
  @is_up
}

pub fn Reader.crash(edit self) {
  @heard = @accounts.map(account => account.report)
  @terms_due = Set()
  @is_up = false
}

// Takes up its unfinished shifts. Recalls are repeated anyway, but a grant is otherwise only
// repeated in answer to a report.
pub fn Reader.restart(edit self) {
  if @is_up { return }
  @is_up = true
  for shelter, account in @accounts {
    if account.report.granted < account.granted { @terms_due.add(shelter) }
  }
}

// This reader's copy of the region's count of free beds.
pub fn Reader.count(self) -> Int { @accounts.sum(account => account.report.free) }

pub fn Reader.range(self) -> Range {
  claim @count() - @tolerance <= result.low and result.high <= @count() + @tolerance

  Range {
    low: @accounts.sum(account => account.low()),
    high: @accounts.sum(account => account.high()),
  }
}
