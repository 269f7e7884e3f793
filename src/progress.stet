// What a tick achieves, what it means to have caught up, and then the proof that a shift takes four
// ticks. Other files' claims about ticks and settling use these definitions. None of this is ever
// run.
import ./account { Account }
import ./ledger { keeps_only_debtor, same_only_debtor }
import ./messages { Report, Terms }
import ./network { Link }
import ./reader { Reader, given_up_between }
import ./region { Region }
import ./shelter { Share }

// Whether every node is running, and the network loses and delays nothing.
pub spec fn has_no_outage(region: Region) -> Bool {
  (every shelter in region.shelters { shelter.is_up })
    and (every reader in region.readers { reader.is_up })
    and every link: Link {
      if region.has_link(link) { region.network.is_perfect(link) }
    }
}

pub spec fn is_heartbeat(tick: Int) -> Bool { tick % 10 == 0 }

// What the two ends of a link have, on disk and in memory.
pub spec data Ends {
  // At the shelter.
  recorded: Int,
  accepted: Int,
  charged_changes: Int,
  share: Share,
  heard_terms: Terms,

  // At the reader.
  account: Account,
  debt: Int,  // The share that the shelter has yet to give up for others.
  heard_report: Report,
  has_terms_due: Bool,
  lent: Size,
  borrowed: Size,
  is_lending: Bool,
  has_steady_loans: Bool,
}

pub spec fn Ends.is_in_loan(self) -> Bool { @lent > 0 or @borrowed > 0 }

// The reader has heard all that the shelter has saved, and its answer is due.
pub spec fn Ends.has_reported(self) -> Bool {
  @heard_report.recorded >= @recorded
    and @heard_report.accepted >= @accepted
    and @heard_report.charged_changes >= @charged_changes
    and @heard_report.released >= @share.released
    and @has_terms_due
}

pub spec fn ends_of(region: Region, link: Link) -> Ends {
  shelter = region.shelters[link.shelter]
  reader = region.readers[link.reader]
  Ends {
    recorded: shelter.register.changes.size,
    accepted: shelter.accepted,
    charged_changes: shelter.charged_changes,
    share: shelter.shares[link.reader],
    heard_terms: shelter.heard[link.reader],
    account: reader.accounts[link.shelter],
    debt: reader.ledger.owed_by[link.shelter],
    heard_report: reader.heard[link.shelter],
    has_terms_due: reader.has_terms_due(link.shelter),
    lent: reader.loans.lent[link.shelter],
    borrowed: reader.loans.borrowed[link.shelter],
    is_lending: reader.is_lending,
    has_steady_loans: reader.has_steady_loans(),
  }
}

// Every change is accepted and acknowledged, every recall is answered, and the shelter holds just
// its own share.
pub spec fn Ends.is_settled(self) -> Bool {
  terms = @share.terms
  terms == @account.terms()
    and terms.acknowledged == @recorded
    and terms.reclaimed == terms.recalled
    and terms.granted - @share.released == @account.own_share
}

pub spec fn is_settled(region: Region) -> Bool {
  (every reader in region.readers { reader.loans.open.is_empty() })
    and (every reader in region.readers { reader.ledger.debts.is_empty() })
    and every link: Link {
      if region.has_link(link) { ends_of(region, link).is_settled() }
    }
}

// In a settled region nobody is waiting, no loan or debt is left, each shelter holds just its own
// share, and every reader's count is true.
pub proof fn settled_is_caught_up(region: Region, reader: Size) {
  require is_settled(region), reader < region.readers.size

  spec accounts = region.readers[reader].accounts
  claim every s, shelter in region.shelters {
    shelter.pending().is_empty() and shelter.shares[reader].held() == accounts[s].own_share
  }

  claim region.readers[reader].loans.open.is_empty()
  claim region.readers[reader].ledger.debts.is_empty()
  claim region.readers[reader].count() == region.true_count()

  prove every s, shelter in region.shelters {
    shelter.accepted == shelter.register.changes.size
      and shelter.shares[reader].held() == accounts[s].own_share
      and accounts[s].report.free == shelter.free
  } by {
    prove ends_of(region, Link { shelter: s, reader }).is_settled()
  }
}

// Whatever is down or cut off, each running node accepts or grants all that it can, and the two
// ends of each working link hear from each other.
pub spec fn is_tick(before: Region, after: Region) -> Bool {
  after.network.now == before.network.now + 1
    and after.has_outages_of(before)
    and (every shelter in after.shelters { not shelter.is_up or shelter.can_accept_no_more() })
    and (every r, reader in after.readers {
      not reader.is_up or any reviewed: Reader { hands_over(before.readers[r], reviewed, reader) }
    })
    and every link: Link {
      if before.is_working(link) {
        is_exchange(ends_of(before, link), ends_of(after, link), after.network.now)
      }
    }
}

// A reader's loans change first, and then it grants what was given up.
spec fn hands_over(before: Reader, reviewed: Reader, after: Reader) -> Bool {
  after.accounts.size == reviewed.accounts.size
    and reviewed.is_reviewed_from(before)
    and after.loans == reviewed.loans
    and after.has_handed_over(reviewed)
}

pub spec fn is_perfect_tick(before: Region, after: Region) -> Bool {
  has_no_outage(before) and is_tick(before, after)
}

// What happens on one link, in the tick with this number.
pub spec fn is_exchange(before: Ends, after: Ends, number: Int) -> Bool {
  shelter_saves(before, after)
    and reader_reviews_loans(before, after)
    and reader_saves(before, after)
    and report_arrives(before, after, number)
    and terms_arrive(before, after)
}

spec fn shelter_saves(before: Ends, after: Ends) -> Bool {
  terms = before.heard_terms
  in_use = before.charged_changes - terms.cleared_changes
  after.recorded == before.recorded
    and 0 <= after.charged_changes - before.charged_changes <= after.accepted - before.accepted
    and after.share.terms == terms
    and after.share.released >= min(terms.recalled, terms.granted - in_use)
}

spec fn reader_reviews_loans(before: Ends, after: Ends) -> Bool {
  is_busy = before.heard_report.recorded > before.heard_report.accepted
  given_up = before.heard_report.released - before.account.report.released
  unpaid = max(before.debt - given_up, 0)
  after.is_lending == before.is_lending
    and (if after.lent > 0 { after.is_lending and not is_busy })
    and (if after.borrowed > 0 { after.is_lending and is_busy })
    and (if (is_busy or not after.is_lending) and before.has_steady_loans { after.debt <= unpaid })
    and if not before.is_in_loan() and not after.is_in_loan() { after.debt == unpaid }
}

spec fn reader_saves(before: Ends, after: Ends) -> Bool {
  target = after.account.own_share + after.borrowed - after.lent
  after.account.report == before.heard_report
    and after.account.has_approached_target(before.account, target, after.debt)
}

spec fn report_arrives(before: Ends, after: Ends, number: Int) -> Bool {
  after.heard_report.is_as_new_as(before.heard_report)
    and if after.share.calls_for_push(after.charged_changes) or is_heartbeat(number) {
      after.has_reported()
    }
}

spec fn terms_arrive(before: Ends, after: Ends) -> Bool {
  terms = after.account.terms()
  before.heard_terms.precedes(after.heard_terms)
    and if before.has_terms_due
        or terms.granted > before.account.granted
        or terms.recalled > terms.reclaimed {
          terms.precedes(after.heard_terms)
        }
}

// Both links work, and the giver has no change that's pending or unacknowledged. The receiver is
// waiting for no other shelter's share, and has none of its own to give up.
spec fn is_clear_route(region: Region, giver: Link, receiver: Link) -> Bool {
  if not (region.is_working(giver) and region.is_working(receiver)) { return false }
  from = ends_of(region, giver)
  to = ends_of(region, receiver)
  giver.reader == receiver.reader
    and from.share.terms.acknowledged == from.recorded
    and region.readers[giver.reader].ledger.is_only_debtor(giver.shelter, receiver.shelter)
    and to.debt == 0
    and to.account.recalled == to.account.report.released
}

spec fn are_in_no_loan(region: Region, giver: Link, receiver: Link) -> Bool {
  region.has_link(giver)
    and region.has_link(receiver)
    and not ends_of(region, giver).is_in_loan()
    and not ends_of(region, receiver).is_in_loan()
}

// Such a shift is complete in four ticks, whatever state the other shelters, shifts and loans are
// in.
pub proof fn shift_waits_on_no_third_shelter(states: [Region], giver: Link, receiver: Link) {
  require states.size == 5, every at in 0..4 { is_tick(states[at], states[at + 1]) }
  require is_clear_route(states[0], giver, receiver)
  require every state in states { are_in_no_loan(state, giver, receiver) }

  spec account = ends_of(states[0], receiver).account
  claim if account.reserved() < account.own_share {
    ends_of(states[4], receiver).share.held() == account.own_share
  }

  if account.reserved() < account.own_share {
    shift_advances(states[0], states[1], giver, receiver, 0)
    shift_advances(states[1], states[2], giver, receiver, 1)
    shift_advances(states[2], states[3], giver, receiver, 2)
    shift_advances(states[3], states[4], giver, receiver, 3)
  }
}

// It takes a tick each for the share to be recalled, given up, granted and saved.
spec fn is_shifting(region: Region, giver: Link, receiver: Link, ticks: Int) -> Bool {
  if not is_clear_route(region, giver, receiver) { return false }
  from = ends_of(region, giver)
  to = ends_of(region, receiver)
  to_release = from.account.report.released + from.debt
  to_grant = to.account.recalled + to.account.own_share
  (to.account.granted < to_grant or to.heard_terms.granted == to_grant)
    and (ticks < 1 or min(from.heard_terms.recalled, from.heard_terms.granted) >= to_release)
    and (ticks < 2 or from.heard_report.released >= to_release)
    and (ticks < 3 or to.account.granted == to_grant)
    and (ticks < 4 or to.share.held() == to.account.own_share)
}

proof fn shift_advances(before: Region, after: Region, giver: Link, receiver: Link, ticks: Int) {
  require is_tick(before, after), is_shifting(before, giver, receiver, ticks)
  require are_in_no_loan(before, giver, receiver), are_in_no_loan(after, giver, receiver)
  claim is_shifting(after, giver, receiver, ticks + 1)
  claim ends_of(after, receiver).account.own_share == ends_of(before, receiver).account.own_share

  was = before.readers[giver.reader]
  reader = after.readers[giver.reader]
  (from, to) = (giver.shelter, receiver.shelter)
  prove every reviewed: Reader {
    if hands_over(was, reviewed, reader) {
      ledger = reader.ledger
      ledger.is_only_debtor(from, to) and ledger.owed_to[to] <= ledger.owed_by[from]
    }
  } by {
    given_up = given_up_between(reviewed.accounts, reader.accounts)
    same_only_debtor(was.ledger, reviewed.ledger, from, to)
    keeps_only_debtor(reviewed.ledger, reader.ledger, given_up, from, to)
  }

  prove after.is_working(giver) and after.is_working(receiver)
  prove is_exchange(ends_of(before, giver), ends_of(after, giver), after.network.now)
  prove is_exchange(ends_of(before, receiver), ends_of(after, receiver), after.network.now)
}
