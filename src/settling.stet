// Why a region catches up once its outages end, and by when. It goes through three stages:
// 1. In two ticks, every shelter has saved every recall. So no allowance shrinks after that.
// 2. Each shelter then accepts a change at least every other tick, which is one round trip.
// 3. The next heartbeat reports the last changes. In the four ticks after it, they're acknowledged,
//    recalled share is given up, it's granted, and the grants are saved.
import ./messages { Terms }
import ./network { Link }
import ./progress { Ends, ends_of, is_exchange, is_perfect_tick }
import ./region { Region }
import ./schedule { heartbeat_ticks }

// Whether a region that's settled at this tick has taken at most 15 ticks, plus two for each change
// in its longest pending list.
pub spec fn is_in_time(start: Region, tick: Int) -> Bool {
  extra = tick - start.network.now - 15
  extra <= 0 or any shelter in start.shelters {
    extra <= 2 * (shelter.register.changes.size - shelter.accepted)
  }
}

// The ticks by which the stages are sure to be over. Most regions catch up well before.
pub data Plan {
  start: Int,
  heartbeat: Int,  // Nothing is pending by this one, unless lending has held a queue up.
  drained: Int,    // Nothing is pending by this tick, even then.
}

pub fn Plan.new(region: Region) -> Plan {
  claim is_on_course(region, result)
  claim is_in_time(region, result.deadline())

  start = region.network.now
  longest = region.shelters.map(shelter => shelter.pending().size).max() else 0
  Plan {
    start,
    heartbeat: (start + 2 + 2 * longest).round_up(heartbeat_ticks),
    drained: start + heartbeat_ticks + 2 * longest,
  }
}

pub fn Plan.deadline(self) -> Int { @drained + 5 }

// The region has got as far as the plan says that it should have by now.
pub spec fn is_on_course(region: Region, plan: Plan) -> Bool {
  plan.start <= region.network.now
    and plan.start + 2 <= plan.heartbeat
    and progress.is_heartbeat(plan.heartbeat)
    and every link: Link {
      if region.has_link(link) { is_link_on_course(region, link, plan) }
    }
}

spec fn is_link_on_course(region: Region, link: Link, plan: Plan) -> Bool {
  ends = ends_of(region, link)
  now = region.network.now
  is_recalling(ends, now - plan.start)
    and is_draining(ends, now - plan.start, plan.heartbeat - plan.start)
    and is_finishing(ends, now - plan.heartbeat)
}

// Stage 1, this many ticks after the start.
spec fn is_recalling(ends: Ends, ticks: Int) -> Bool {
  account = ends.account
  (ticks < 1 or account.granted <= account.recalled + account.own_share)
    and (ticks < 1 or account.report.released + ends.debt <= account.recalled)
    and (ticks < 1 or ends.heard_terms.recalled == account.recalled)
    and (ticks < 2 or ends.share.terms.recalled == account.recalled)
}

// Stage 2, this many ticks after the start. The shelter has accepted its quota, has heard terms
// that leave room for the next tick's, and is about to hear terms for the one after that.
spec fn is_draining(ends: Ends, ticks: Int, length: Int) -> Bool {
  ceiling = ceiling_of(ends.heard_terms)
  next_ceiling = if ends.owes_terms {
    max(ceiling, ends.heard_report.accepted + 1)
  } else {
    ceiling
  }

  ends.accepted >= quota(ends, length - max(ticks, 3))
    and (ticks < 3 or ceiling >= quota(ends, length - ticks - 1))
    and (ticks < 2 or next_ceiling >= quota(ends, length - ticks - 2))
}

// How many changes have to be accepted, when there are this many ticks left to accept the rest.
spec fn quota(ends: Ends, ticks_left: Int) -> Int { ends.recorded - (max(ticks_left, 0) + 1) / 2 }

spec fn ceiling_of(terms: Terms) -> Int { terms.acknowledged + terms.granted - terms.recalled }

// Stage 3, this many ticks after the heartbeat.
spec fn is_finishing(ends: Ends, ticks: Int) -> Bool {
  Ends { recorded, account, heard_terms, heard_report, owes_terms, .. } = ends
  is_answered = heard_terms.acknowledged == recorded and heard_terms.granted == account.granted
  is_reclaimed = heard_terms.reclaimed == account.recalled
  (ticks < 0 or (heard_report.accepted == recorded and (is_answered or owes_terms)))
    and (ticks < 1 or is_answered)
    and (ticks < 2 or (heard_report.released == account.recalled and (is_reclaimed or owes_terms)))
    and (ticks < 3 or (is_reclaimed and account.granted == account.recalled + account.own_share))
    and (ticks < 4 or ends.share.terms == account.terms())
}

pub proof fn tick_stays_on_course(before: Region, after: Region, plan: Plan) {
  require is_on_course(before, plan), is_perfect_tick(before, after)
  claim is_on_course(after, plan)

  prove every link: Link {
    if after.has_link(link) { is_link_on_course(after, link, plan) }
  } by {
    link_stays_on_course(before, after, plan, link)
  }
}

proof fn link_stays_on_course(before: Region, after: Region, plan: Plan, link: Link) {
  require is_on_course(before, plan), is_perfect_tick(before, after), after.has_link(link)
  claim is_link_on_course(after, link, plan)

  shelter_meets_quota(before, after, plan, link)
  if after.network.now >= plan.heartbeat + 3 { reader_grants_all(before, after, plan, link.reader) }
}

// A shelter only stops at some reader's ceiling, and each of those is at least its quota.
proof fn shelter_meets_quota(before: Region, after: Region, plan: Plan, link: Link) {
  require is_on_course(before, plan), is_perfect_tick(before, after), after.has_link(link)

  spec shelter = after.shelters[link.shelter]
  spec due = quota(ends_of(after, link), plan.heartbeat - after.network.now)
  claim if after.network.now > plan.start + 3 { shelter.accepted >= due } by {
    prove every reader, share in shelter.shares { ceiling_of(share.terms) >= due } by {
      other = Link { shelter: link.shelter, reader }
      prove is_exchange(ends_of(before, other), ends_of(after, other), after.network.now)
    }
  }
}

// Once all that was recalled is given up, no shelter reserves more than its target. The targets add
// up to the tolerance, so if all of that is reserved, each shelter has just its target.
proof fn reader_grants_all(before: Region, after: Region, plan: Plan, reader: Size) {
  require is_on_course(before, plan), is_perfect_tick(before, after)
  require reader < after.readers.size, after.network.now >= plan.heartbeat + 3

  spec accounts = after.readers[reader].accounts
  claim every account in accounts { account.granted == account.recalled + account.own_share }

  prove every shelter, account in accounts {
    account.report.released == account.recalled and account.reserved() <= account.own_share
  } by {
    link = Link { shelter, reader }
    prove is_exchange(ends_of(before, link), ends_of(after, link), after.network.now)
  }
}

pub proof fn is_settled_by_deadline(region: Region, plan: Plan) {
  require is_on_course(region, plan), region.network.now >= plan.heartbeat + 4
  claim progress.is_settled(region)
}
