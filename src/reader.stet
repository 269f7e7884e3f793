// The rules that a reader's node follows. What it hears waits in memory, and has no effect until
// `save` writes it to disk. It displays, acknowledges and grants only by what's on disk.
import ./ledger { Ledger, adds_shift }
import ./loans { Loan, Loans, Standing, are_shifts, every_loan_counts, total_lent }
import ./messages { Report, Terms }
import ./register { Beds, Register }

// The fewest and the most free beds that there can be.
pub data Range { low: Int, high: Int }

// What a reader keeps about one shelter.
pub data Account {
  capacity: Beds,
  report: Report,
  own_share: Size,  // What it's meant to have, by the opening division and the shifts since.
  granted: Size,
  recalled: Size = 0,
}

pub fn Account.terms(self) -> Terms {
  Terms {
    acknowledged: @report.accepted,
    cleared_changes: @report.charged_changes,
    granted: @granted,
    recalled: @recalled,
    reclaimed: @report.released,
  }
}

// The most share that the shelter may be holding. What's recalled still counts, until the shelter
// reports that it has given it up.
pub fn Account.reserved(self) -> Int { @granted - @report.released }

// A shelter can't have fewer free beds than none, or more than it has beds.
pub fn Account.low(self) -> Int { max(@report.free - @reserved(), 0) }
pub fn Account.high(self) -> Int { min(@report.free + @reserved(), @capacity) }

// Recalls the share that the shelter owes, and grants all of its target but what it's still owed.
// Returns how much it granted.
fn Account.approach_target(edit self, target: Int, debt: Size, awaited: Size) -> Int {
  @recalled = max(@recalled, @report.released + debt)
  kept = @reserved() - debt
  grant = target - awaited - kept
  @granted += grant
  grant
}

// Just what the shelter owes has been recalled, and nothing above its target has been granted.
pub spec fn Account.has_approached_target(self, before: Account, target: Int, debt: Int) -> Bool {
  @own_share == before.own_share
    and @recalled == max(before.recalled, @report.released + debt)
    and before.granted <= @granted <= @recalled + target
}

pub type Shift = begun | reader_is_down | leaves_no_share

pub type Reader {
  // On disk.
  pub readonly tolerance: Beds,
  pub readonly accounts: List<Account>,  // By shelter.
  pub readonly ledger: Ledger,
  pub readonly loans: Loans,
  pub readonly is_lending: Bool = false,

  // In memory.
  pub readonly heard: List<Report>,  // By shelter.
  pub readonly is_up: Bool,
  terms_due: Set<Size>,  // The shelters that are due to be sent their terms.
}
  claim @heard.size == @accounts.size and @ledger.owed_by.size == @accounts.size
  claim @loans.lent.size == @accounts.size
  // No shelter is left without a share.
  claim every account in @accounts { account.own_share >= 1 and account.terms().allowance() >= 1 }
  claim @accounts.sum(account => account.reserved()) == @tolerance
  // None of the tolerance is ever lost.
  claim @accounts.sum(account => account.own_share) == @tolerance
  // Paying the debts would bring every shelter to its target, and each can pay from what it has.
  claim every shelter, account in @accounts {
    kept = account.reserved() - @ledger.owed_by[shelter]
    kept >= 1 and kept + @ledger.owed_to[shelter] == @target(shelter)
  }
  // No shelter has more than half of its own share lent out.
  claim every shelter, account in @accounts {
    2 * total_lent(@loans.open, shelter) <= account.own_share
  }
  claim every shelter, account in @accounts { @heard[shelter].is_as_new_as(account.report) }
  // While it's down, it knows only what's on its disk.
  claim @is_up or every shelter, account in @accounts { @heard[shelter] == account.report }
  claim @is_up or @terms_due.is_empty()

// The share that a shelter will have once every shift is complete, while its loans last.
pub spec fn Reader.target(self, shelter: Size) -> Int {
  @accounts[shelter].own_share + @loans.borrowed[shelter] - @loans.lent[shelter]
}

pub spec fn Reader.has_disk_of(self, other: Reader) -> Bool {
  @tolerance == other.tolerance
    and @accounts == other.accounts
    and @ledger == other.ledger
    and @loans == other.loans
    and @is_lending == other.is_lending
}

// Divides the tolerance evenly, and gives any odd beds to the first shelters.
pub fn Reader.new(tolerance: Beds, registers: [Register]) -> Reader {
  require 1 <= registers.size <= tolerance
  claim result.tolerance == tolerance and result.accounts.size == registers.size
  claim every shelter, account in result.accounts {
    free = registers[shelter].opening_free
    granted = account.granted
    account.report
        == Report { recorded: 0, accepted: 0, charged_changes: 0, free, granted, released: 0 }
      and result.heard[shelter] == account.report
      and account.capacity == registers[shelter].capacity
  }

  var accounts = List<Account>(), left = tolerance
  for shelter, register in registers {
    invariant accounts.sum(account => account.reserved()) + left == tolerance
    invariant accounts.sum(account => account.own_share) + left == tolerance
    invariant left >= registers.size - shelter

    share = left.ceil_div(registers.size - shelter)
    free = register.opening_free
    report = Report {
      recorded: 0,
      accepted: 0,
      charged_changes: 0,
      free,
      granted: share,
      released: 0,
    }

    accounts.push(Account { capacity: register.capacity, report, own_share: share, granted: share })
    left -= share
  }

  heard = accounts.map(account => account.report)
  ledger = Ledger.new(accounts.size)
  loans = Loans.new(accounts.size)
  Reader { tolerance, accounts, ledger, loans, heard, is_up: true, terms_due: Set() }
}

// This reader's copy of the region's count of free beds.
pub fn Reader.count(self) -> Int { @accounts.sum(account => account.report.free) }

pub fn Reader.range(self) -> Range {
  claim @count() - @tolerance <= result.low and result.high <= @count() + @tolerance

  Range {
    low: @accounts.sum(account => account.low()),
    high: @accounts.sum(account => account.high()),
  }
}

pub fn Reader.hear(edit self, shelter: Size, report: Report) {
  if not @is_up { return }
  @heard[shelter] = @heard[shelter].merged(report)
  @terms_due.add(shelter)  // Even an old report is answered, since the last answer may be lost.
}

// Begins to move some share from one shelter to another, after ending the giver's loans to others.
// Any recall waits for the next save.
pub fn Reader.shift(edit self, beds: Beds, from: Size, to: Size) -> Shift {
  require from != to
  claim is_shift(old self, self, beds, from, to, result)

  if not @is_up { return :reader_is_down }
  if @accounts[from].own_share <= beds { return :leaves_no_share }
  proof every_loan_counts(@loans)
  if @loans.lent[from] > 0 { @loans.end_where(edit @ledger, loan => loan.lender == from) }
  prove @loans.lent[from] == 0
  prove are_shifts(old @loans, @loans, old @ledger, @ledger)
  @accounts[from].own_share -= beds
  @accounts[to].own_share += beds
  @ledger.add_shift(beds, from, to)
  :begun
}

// A shift is refused only for the reason that it gives, and then changes nothing. Otherwise it
// moves just the beds that were asked for, from one shelter's own share to the other's. It ends the
// loans that its giver has made, and no others.
pub spec fn is_shift(
  before: Reader,
  after: Reader,
  beds: Beds,
  from: Size,
  to: Size,
  outcome: Shift,
) -> Bool {
  has_enough = from < before.accounts.size and before.accounts[from].own_share - beds >= 1
  match outcome {
    :reader_is_down => not before.is_up and after == before
    :leaves_no_share => before.is_up and not has_enough and after == before
    :begun => before.is_up
      and has_enough
      and after.is_lending == before.is_lending
      and after.loans.open == before.loans.open.filter(loan => loan.lender != from)
      and (any returned: Ledger {
        are_shifts(before.loans, after.loans, before.ledger, returned)
          and (before.loans.lent[from] > 0 or returned == before.ledger)
          and adds_shift(returned.debts, after.ledger.debts, beds, from, to)
      })
      and after.accounts.size == before.accounts.size
      and every shelter, account in after.accounts {
        was = before.accounts[shelter]
        gained = if shelter == to { beds } else { 0 }
        lost = if shelter == from { beds } else { 0 }
        account.own_share == was.own_share + gained - lost
          and account == Account { ..was, own_share: account.own_share }
      }
  }
}

// Returns false, and does nothing, if the reader is down.
pub fn Reader.set_lending(edit self, is_on: Bool) -> Bool {
  if @is_up { @is_lending = is_on }
  @is_up
}

// One atomic write, of both steps. Loans come first, so that a new one is recalled in the same
// save.
pub fn Reader.save(edit self) {
  claim if @is_up { @is_saved_from(old self) } else { identical(self, old self) }

  if not @is_up { return }
  @review_loans()
  @take_up_reports()
}

// Ends and begins loans, by the newest reports.
fn Reader.review_loans(edit self) {
  proved require @is_up
  claim @is_reviewed_from(old self)

  // A loan lasts for as long as its reason does.
  spec kept = (old @loans.open).filter(loan => (old self).would_keep(loan))
  claim kept.is_prefix_of(@loans.open)

  // No shelter borrows more than it needs, or less while another has share to spare.
  claim every shelter, beds in @loans.borrowed {
    beds <= (old @loans.borrowed)[shelter] or @unmet_need(shelter) >= 0
  }

  claim if @is_lending {
    (every shelter in 0..@accounts.size { @unmet_need(shelter) <= 0 })
      or every shelter, account in @accounts {
        @sees_busy(shelter) or @loans.lent[shelter] == account.own_share / 2
      }
  }

  proof every_loan_counts(@loans)
  if not @is_lending {
    @loans.end_where(edit @ledger, _ => true)
    return
  }

  standings = @standings()
  @loans.end_where(edit @ledger, loan => {
    standings[loan.lender].is_busy() or not standings[loan.borrower].is_busy()
  })

  prove @loans.open == kept
  prove every shelter in 0..@accounts.size {
    if @sees_busy(shelter) { @loans.lent[shelter] == 0 } else { @loans.borrowed[shelter] == 0 }
  }

  @loans.serve(edit @ledger, standings)
}

pub spec fn Reader.sees_busy(self, shelter: Size) -> Bool {
  @heard[shelter].recorded > @heard[shelter].accepted
}

spec fn Reader.unmet_need(self, shelter: Size) -> Int {
  Report { recorded, accepted, .. } = @heard[shelter]
  recorded - accepted - 2 * @accounts[shelter].own_share - @loans.borrowed[shelter]
}

// No loan is about to end, except where its borrower is idle.
pub spec fn Reader.has_steady_loans(self) -> Bool {
  every shelter, beds in @loans.lent { beds == 0 or (@is_lending and not @sees_busy(shelter)) }
}

spec fn Reader.would_keep(self, loan: Loan) -> Bool {
  @is_lending
    and loan.lender < @heard.size
    and loan.borrower < @heard.size
    and @sees_busy(loan.borrower)
    and not @sees_busy(loan.lender)
}

// Only idle shelters are left lending, to busy ones, and only with lending on. While the loans are
// steady, only an idle shelter gets a new debt. A shelter that's in no loan is left alone.
pub spec fn Reader.is_reviewed_from(self, before: Reader) -> Bool {
  @accounts == before.accounts
    and @heard == before.heard
    and @is_lending == before.is_lending
    and identical(@terms_due, before.terms_due)
    and (if before.loans.open.is_empty() and @loans.open.is_empty() { @ledger == before.ledger })
    and every shelter in 0..@accounts.size {
      is_busy = @sees_busy(shelter)
      (if @loans.lent[shelter] > 0 { @is_lending and not is_busy })
        and (if @loans.borrowed[shelter] > 0 { @is_lending and is_busy })
        and (if (is_busy or not @is_lending) and before.has_steady_loans() {
          @ledger.owed_by[shelter] <= before.ledger.owed_by[shelter]
        })
        and if not before.loans.involve(shelter) and not @loans.involve(shelter) {
          @ledger.is_same_for(shelter, before.ledger)
        }
    }
}

// A running reader saves by reviewing its loans, and then taking up the reports.
pub spec fn Reader.is_saved_from(self, before: Reader) -> Bool {
  any reviewed: Reader {
    reviewed.is_reviewed_from(before) and @has_taken_up_reports(reviewed)
  }
}

fn Reader.standings(self) -> List<Standing> {
  List.filled_by(@accounts.size, shelter => {
    Standing { own_share: @accounts[shelter].own_share, pending: @heard[shelter].pending() }
  })
}

// Takes up the reports that were heard, recalls what's owed, and grants what has been given up to
// the shelters that it was owed to.
fn Reader.take_up_reports(edit self) {
  proved require @is_up
  claim @has_taken_up_reports(old self)
  claim every shelter, account in @accounts {
    before = (old @accounts)[shelter]
    account.capacity == before.capacity and before.terms().precedes(account.terms())
  }

  given_up = @newly_given_up()
  @ledger.pay(given_up)
  for shelter in 0..@accounts.size {
    invariant every other, account in @accounts {
      was = (old @accounts)[other]
      @terms_due.has(other) == ((old @terms_due).has(other) or account.granted > was.granted)
        and if other < shelter {
          account.report == @heard[other]
            and account.has_approached_target(was, @target(other), @ledger.owed_by[other])
            and account.reserved() + @ledger.balance(other) == @target(other)
        } else {
          account == was
        }
    }

    edit account = @accounts[shelter]
    account.report = @heard[shelter]
    target = account.own_share + @loans.balance(shelter)
    grant = account.approach_target(target, @ledger.owed_by[shelter], @ledger.owed_to[shelter])
    if grant > 0 { @terms_due.add(shelter) }
  }

  prove given_up == given_up_between(old @accounts, @accounts)
  proof reserves_every_target(@accounts, @ledger, @loans, @accounts.size)
}

// Over all the shelters the debts cancel out, and so do the loans. So what's reserved adds up to
// the same as their own shares.
proof fn reserves_every_target(accounts: [Account], ledger: Ledger, loans: Loans, count: Int) {
  require 0 <= count <= accounts.size == ledger.owed_by.size, loans.lent.size == accounts.size
  require every shelter, account in accounts {
    account.reserved() + ledger.balance(shelter) == account.own_share + loans.balance(shelter)
  }

  claim accounts[..count].sum(account => account.reserved()) + ledger.owed_to[..count].sum()
    == accounts[..count].sum(account => account.own_share)
      + ledger.owed_by[..count].sum()
      + loans.borrowed[..count].sum()
      - loans.lent[..count].sum()

  if count > 0 { reserves_every_target(accounts, ledger, loans, count - 1) }
}

// By shelter, the share that it has heard was given up, since it last saved.
fn Reader.newly_given_up(self) -> List<Int> {
  List.filled_by(@accounts.size, shelter => {
    @heard[shelter].released - @accounts[shelter].report.released
  })
}

// The reader has put nothing off. It takes up all that it has heard, and recalls and
// grants all that it can. A shelter that's granted more has its terms due.
pub spec fn Reader.has_taken_up_reports(self, before: Reader) -> Bool {
  @heard == before.heard
    and @loans == before.loans
    and @is_lending == before.is_lending
    and (every shelter, account in @accounts {
      was = before.accounts[shelter]
      given_up = account.report.released - was.report.released
      account.report == @heard[shelter]
        and @ledger.owed_by[shelter] == max(before.ledger.owed_by[shelter] - given_up, 0)
        and account.has_approached_target(was, @target(shelter), @ledger.owed_by[shelter])
        and @has_terms_due(shelter)
          == (before.has_terms_due(shelter) or account.granted > was.granted)
    })
    and @has_handed_over(before)
}

// Each shelter has been granted all the share that was given up for it since `before`, and no
// other.
pub spec fn Reader.has_handed_over(self, before: Reader) -> Bool {
  require @accounts.size == before.accounts.size

  given_up = given_up_between(before.accounts, @accounts)
  @ledger.is_paid_from(before.ledger, given_up) and every shelter, account in @accounts {
    grant = account.granted - before.accounts[shelter].granted
    grant == before.ledger.given_up_for(shelter, given_up)
  }
}

pub spec fn given_up_between(before: [Account], after: [Account]) -> [Int] {
  require before.size == after.size

  range_list(0, after.size).map(at => after[at].report.released - before[at].report.released)
}

pub spec fn Reader.has_terms_due(self, shelter: Size) -> Bool { @terms_due.has(shelter) }

// Whether a shelter's terms are due, or it has yet to answer a recall.
pub spec fn Reader.must_send(self, shelter: Size) -> Bool {
  @has_terms_due(shelter) or @accounts[shelter].recalled > @accounts[shelter].report.released
}

// The terms to send to a shelter now, if any. A recall is repeated until the share is given up.
pub fn Reader.terms_to_send(edit self, shelter: Size) -> Terms? {
  if not @is_up { return none }
  terms = @accounts[shelter].terms()
  were_due = @terms_due.swap_remove(shelter)
  if were_due or terms.recalled > terms.reclaimed { terms } else { none }
}

pub fn Reader.crash(edit self) {
  @heard = @accounts.map(account => account.report)
  @terms_due = Set()
  @is_up = false
}

// Takes up its unfinished shifts. Recalls are repeated anyway, but a grant is otherwise only
// repeated in answer to a report.
pub fn Reader.restart(edit self) {
  if @is_up { return }
  @is_up = true
  for shelter, account in @accounts {
    if account.report.granted < account.granted { @terms_due.add(shelter) }
  }
}
