// Why a region catches up once its outages end, and by when. It goes through three stages:
// 1. Every shelter with a queue hears its last recall, so its allowance shrinks no more. That takes
//    one tick. With lending it takes until just after the first heartbeat, since a loan ends when
//    the reader learns that its lender is busy.
// 2. Each shelter then accepts a change at least every other tick, which is one round trip.
// 3. The next heartbeat reports the last changes. In the four ticks after it, they're acknowledged
//    as the loans end, recalled share is given up, it's granted, and that's saved.
import ./loans { every_loan_counts }
import ./messages { Terms }
import ./network { Link }
import ./progress { Ends, ends_of, is_exchange, is_perfect_tick }
import ./region { Region }
import ./schedule { heartbeat_ticks }

// Whether a region that's settled at this tick has taken at most 15 ticks, or 25 if any reader has
// lending on, plus two for each change in its longest pending list.
pub spec fn is_in_time(start: Region, tick: Int) -> Bool {
  is_lending = any reader in start.readers { reader.is_lending }
  extra = tick - start.network.now - (if is_lending { 25 } else { 15 })
  extra <= 0 or any shelter in start.shelters {
    extra <= 2 * (shelter.register.changes.size - shelter.accepted)
  }
}

// The ticks by which the stages are sure to be over. Most regions catch up well before.
pub data Plan {
  start: Int,
  heartbeat: Int,  // Nothing is pending by this one.
}

pub fn Plan.new(region: Region) -> Plan {
  claim is_on_course(region, result)
  claim is_in_time(region, result.deadline())

  start = region.network.now
  longest = region.shelters.map(shelter => shelter.pending().size).max() else 0
  ticks_to_start = if region.readers.any(reader => reader.is_lending) { heartbeat_ticks } else { 2 }
  Plan { start, heartbeat: (start + ticks_to_start + 2 * longest).round_up(heartbeat_ticks) }
}

pub fn Plan.deadline(self) -> Int { @heartbeat + 4 }

// The region has got as far as the plan says that it should have by now.
pub spec fn is_on_course(region: Region, plan: Plan) -> Bool {
  plan.start <= region.network.now
    and progress.is_heartbeat(plan.heartbeat)
    and if region.network.now < plan.heartbeat {
      can_await_heartbeat(region, plan) or is_draining(region, plan.heartbeat)
    } else {
      is_finishing(region, plan.heartbeat)
    }
}

// The first heartbeat is still to come, and the plan leaves time for every queue after it.
spec fn can_await_heartbeat(region: Region, plan: Plan) -> Bool {
  region.network.now.floor_div(10) == plan.start.floor_div(10) and every link: Link {
    if region.has_link(link) {
      ends = ends_of(region, link)
      2 * (ends.recorded - ends.accepted) <= plan.heartbeat - plan.start - 10
    }
  }
}

// Nothing will be pending by this tick.
spec fn is_draining(region: Region, tick: Int) -> Bool {
  every link: Link {
    if region.has_link(link) {
      is_link_draining(ends_of(region, link), tick - region.network.now)
    }
  }
}

// A reader that lends knows of every change. Either stage 1 is over, or there's time to finish it.
spec fn is_link_draining(ends: Ends, ticks_left: Int) -> Bool {
  ticks_to_start = if ends.has_reported() { 1 } else { 3 }
  (if ends.is_lending { ends.heard_report.recorded == ends.recorded })
    and (ends.charged_changes >= quota(ends, ticks_left - ticks_to_start)
      or keeps_pace(ends, ticks_left))
}

// Stage 2. No recall is still to come. The shelter has met its quota, has heard terms that
// leave room for the next tick's, and is about to hear terms for the one after that.
spec fn keeps_pace(ends: Ends, ticks_left: Int) -> Bool {
  ceiling = max(ends.charged_changes, ceiling_of(ends.heard_terms))
  next_ceiling = if ends.has_terms_due {
    max(ceiling, ends.heard_report.charged_changes + 1)
  } else {
    ceiling
  }

  ends.has_steady_loans
    and ends.account.report.released + ends.debt <= ends.account.recalled
    and ends.heard_terms.recalled == ends.account.recalled
    and ends.charged_changes >= quota(ends, ticks_left)
    and ceiling >= quota(ends, ticks_left - 1)
    and next_ceiling >= quota(ends, ticks_left - 2)
}

// How many changes have to have been charged, when there are this many ticks left to accept the
// rest. A stretch only lowers it.
spec fn quota(ends: Ends, ticks_left: Int) -> Int {
  ends.charged_changes + (ends.recorded - ends.accepted) - (max(ticks_left, 0) + 1) / 2
}

spec fn ceiling_of(terms: Terms) -> Int { terms.cleared_changes + terms.granted - terms.recalled }

// Stage 3 began with the reports of this tick.
spec fn is_finishing(region: Region, tick: Int) -> Bool {
  tick <= region.network.now and every link: Link {
    if region.has_link(link) {
      is_link_finishing(ends_of(region, link), region.network.now - tick)
    }
  }
}

// Stage 3, this many ticks after it began.
spec fn is_link_finishing(ends: Ends, ticks: Int) -> Bool {
  Ends { recorded, account, heard_terms, heard_report, has_terms_due, .. } = ends
  is_answered = heard_terms.acknowledged == recorded and heard_terms.granted == account.granted
  is_recalled = account.granted <= account.recalled + account.own_share
    and account.report.released + ends.debt <= account.recalled
    and heard_terms.recalled == account.recalled
  is_reclaimed = heard_terms.reclaimed == account.recalled
  heard_report.accepted == recorded
    and (if ticks < 1 {
      has_terms_due
    } else {
      is_answered and is_recalled and not ends.is_in_loan()
    })
    and (ticks < 2
      or (heard_report.released == account.recalled and (is_reclaimed or has_terms_due)))
    and (ticks < 3 or (is_reclaimed and account.granted == account.recalled + account.own_share))
    and (ticks < 4 or ends.share.terms == account.terms())
}

pub proof fn tick_stays_on_course(before: Region, after: Region, plan: Plan) {
  require is_on_course(before, plan), is_perfect_tick(before, after)
  claim is_on_course(after, plan)

  if is_draining(before, plan.heartbeat) { tick_goes_on_draining(before, after, plan.heartbeat) }
  if is_finishing(before, plan.heartbeat) { tick_goes_on_finishing(before, after, plan.heartbeat) }
}

proof fn tick_goes_on_draining(before: Region, after: Region, tick: Int) {
  require is_draining(before, tick), is_perfect_tick(before, after)
  claim is_draining(after, tick)

  prove every link: Link {
    if after.has_link(link) {
      is_link_draining(ends_of(after, link), tick - after.network.now)
    }
  } by {
    link_goes_on_draining(before, after, tick, link)
  }
}

proof fn link_goes_on_draining(before: Region, after: Region, tick: Int, link: Link) {
  require is_draining(before, tick), is_perfect_tick(before, after), after.has_link(link)
  claim is_link_draining(ends_of(after, link), tick - after.network.now)

  shelter_meets_quota(before, after, tick, link)
  loans_are_steady(before, after, tick, link.reader)
  prove is_exchange(ends_of(before, link), ends_of(after, link), after.network.now)
}

// A shelter only stops at some reader's ceiling, and each of those is at least its quota.
proof fn shelter_meets_quota(before: Region, after: Region, tick: Int, link: Link) {
  require is_draining(before, tick), is_perfect_tick(before, after), after.has_link(link)

  spec shelter = after.shelters[link.shelter]
  spec due = quota(ends_of(after, link), tick - after.network.now)
  claim shelter.charged_changes >= due

  prove every reader, share in shelter.shares {
    max(shelter.charged_changes, ceiling_of(share.terms)) >= due
  } by {
    other = Link { shelter: link.shelter, reader }
    prove is_exchange(ends_of(before, other), ends_of(after, other), after.network.now)
  }
}

// Only idle shelters are left lending. The reader knows of all their changes, so they stay idle.
proof fn loans_are_steady(before: Region, after: Region, tick: Int, reader: Size) {
  require is_draining(before, tick), is_perfect_tick(before, after), reader < after.readers.size
  claim after.readers[reader].has_steady_loans()

  node = after.readers[reader]
  prove every shelter, beds in node.loans.lent {
    beds == 0 or (node.is_lending and not node.sees_busy(shelter))
  } by {
    link = Link { shelter, reader }
    prove is_exchange(ends_of(before, link), ends_of(after, link), after.network.now)
  }
}

proof fn tick_goes_on_finishing(before: Region, after: Region, tick: Int) {
  require is_finishing(before, tick), is_perfect_tick(before, after)
  claim is_finishing(after, tick)

  prove every link: Link {
    if after.has_link(link) {
      is_link_finishing(ends_of(after, link), after.network.now - tick)
    }
  } by {
    link_goes_on_finishing(before, after, tick, link)
  }
}

proof fn link_goes_on_finishing(before: Region, after: Region, tick: Int, link: Link) {
  require is_finishing(before, tick), is_perfect_tick(before, after), after.has_link(link)
  claim is_link_finishing(ends_of(after, link), after.network.now - tick)

  reader_ends_every_loan(before, after, tick, link.reader)
  if after.network.now >= tick + 3 { reader_grants_all(before, after, tick, link.reader) }
  prove is_exchange(ends_of(before, link), ends_of(after, link), after.network.now)
}

// Every shelter is idle, so none is left borrowing.
proof fn reader_ends_every_loan(before: Region, after: Region, tick: Int, reader: Size) {
  require is_finishing(before, tick), is_perfect_tick(before, after), reader < after.readers.size
  claim after.readers[reader].loans.open.is_empty()

  prove every shelter, beds in after.readers[reader].loans.borrowed { beds == 0 } by {
    link = Link { shelter, reader }
    prove is_exchange(ends_of(before, link), ends_of(after, link), after.network.now)
  }

  every_loan_counts(after.readers[reader].loans)
}

// Once all that was recalled is given up, no shelter reserves more than its own share. Those add up
// to the tolerance, so if all of that is reserved, each shelter has just its own.
proof fn reader_grants_all(before: Region, after: Region, tick: Int, reader: Size) {
  require is_finishing(before, tick), is_perfect_tick(before, after)
  require reader < after.readers.size, after.network.now >= tick + 3

  spec accounts = after.readers[reader].accounts
  claim every account in accounts { account.granted == account.recalled + account.own_share }

  reader_ends_every_loan(before, after, tick, reader)
  prove every shelter, account in accounts {
    account.report.released == account.recalled and account.reserved() <= account.own_share
  } by {
    link = Link { shelter, reader }
    prove is_exchange(ends_of(before, link), ends_of(after, link), after.network.now)
  }
}

pub proof fn is_settled_by_deadline(region: Region, plan: Plan) {
  require is_on_course(region, plan), region.network.now >= plan.heartbeat + 4
  claim progress.is_settled(region)

  prove every reader, node in region.readers { node.loans.open.is_empty() } by {
    prove every shelter, beds in node.loans.borrowed { beds == 0 } by {
      prove not ends_of(region, Link { shelter, reader }).is_in_loan()
    }

    every_loan_counts(node.loans)
  }

  prove every reader, node in region.readers { node.ledger.debts.is_empty() } by {
    if node.ledger.debts.first() is some(debt) {
      prove ends_of(region, Link { shelter: debt.from, reader }).debt == 0
    }
  }
}
