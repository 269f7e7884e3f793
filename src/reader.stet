// The rules that a reader's node follows. What it hears waits in memory, and has no effect until
// `save` writes it to disk. It displays, acknowledges and grants only by what's on disk.
import ./messages { Report, Terms }
import ./register { Beds, Register }

// The fewest and the most free beds that there can be.
pub data Range { low: Int, high: Int }

// What a reader keeps about one shelter.
pub data Account { capacity: Beds, report: Report, granted: Size, recalled: Size = 0 }

pub fn Account.terms(self) -> Terms {
  Terms { acknowledged: @report.accepted, granted: @granted, recalled: @recalled }
}

// The most share that the shelter may be holding. What's recalled still counts, until the shelter
// reports that it has given it up.
pub fn Account.reserved(self) -> Int { @granted - @report.released }

// A shelter can't have fewer free beds than none, or more than it has beds.
pub fn Account.low(self) -> Int { max(@report.free - @reserved(), 0) }
pub fn Account.high(self) -> Int { min(@report.free + @reserved(), @capacity) }

pub type Reader {
  // On disk.
  pub readonly tolerance: Beds,
  pub readonly accounts: List<Account>,  // By shelter.

  // In memory.
  pub readonly heard: List<Report>,  // By shelter.
  pub readonly is_up: Bool,
  to_notify: Set<Size>,  // The shelters that are owed their terms.
}
  claim @heard.size == @accounts.size
  claim @accounts.sum(account => account.reserved()) <= @tolerance
  claim every shelter, account in @accounts {
    account.report.accepted <= @heard[shelter].accepted
      and account.report.released <= @heard[shelter].released
  }

// Divides the tolerance evenly, and gives any odd beds to the first shelters.
pub fn Reader.new(tolerance: Beds, registers: [Register]) -> Reader {
  var accounts = List<Account>(), left = tolerance
  for shelter, register in registers {
    invariant accounts.sum(account => account.reserved()) + left == tolerance

    share = left.ceil_div(registers.size - shelter)
    report = Report { accepted: 0, free: register.opening_free, released: 0 }
    accounts.push(Account { capacity: register.capacity, report, granted: share })
    left -= share
  }

  heard = accounts.map(account => account.report)
  Reader { tolerance, accounts, heard, is_up: true, to_notify: Set() }
}

// This reader's copy of the region's count of free beds.
pub fn Reader.count(self) -> Int { @accounts.sum(account => account.report.free) }

pub fn Reader.range(self) -> Range {
  claim @count() - @tolerance <= result.low and result.high <= @count() + @tolerance

  Range {
    low: @accounts.sum(account => account.low()),
    high: @accounts.sum(account => account.high()),
  }
}

pub fn Reader.hear(edit self, shelter: Size, report: Report) {
  if not @is_up { return }
  @heard[shelter] = @heard[shelter].merged(report)
  @to_notify.add(shelter)  // Even an old report is answered, since the last answer may be lost.
}

// One atomic write, which takes up the reports that were heard.
pub fn Reader.save(edit self) {
  if not @is_up { return }
  for shelter in 0..@accounts.size { @accounts[shelter].report = @heard[shelter] }
}

// The terms to send to a shelter now, if any.
pub fn Reader.terms_to_send(edit self, shelter: Size) -> Terms? {
  if @to_notify.swap_remove(shelter) { @accounts[shelter].terms() } else { none }
}

pub fn Reader.crash(edit self) {
  @heard = @accounts.map(account => account.report)
  @to_notify = Set()
  @is_up = false
}

pub fn Reader.restart(edit self) { @is_up = true }
