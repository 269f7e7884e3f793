// When the nodes act. This decides how soon changes get through, but can't affect the bound.
import ./network { Conditions, Link }
import ./progress { has_no_outage, is_tick }
import ./region { Node, Region }

// Every this many ticks, each shelter reports whether it must or not. That brings in small changes,
// and the answer replaces any grant that was lost.
pub const heartbeat_ticks = 10

pub fn nodes(region: Region) -> List<Node> {
  List.filled_by(region.shelters.size, shelter => Node.shelter(shelter))
    + List.filled_by(region.readers.size, reader => Node.reader(reader))
}

fn links(region: Region) -> List<Link> {
  claim every link: Link { result.has(link) == region.has_link(link) }

  var all = List<Link>()
  for shelter in 0..region.shelters.size {
    for reader in 0..region.readers.size {
      invariant every link: Link {
        is_earlier = link.shelter < shelter or (link.shelter == shelter and link.reader < reader)
        all.has(link) == (region.has_link(link) and is_earlier)
      }

      all.push(Link { shelter, reader })
    }
  }

  all
}

// Delivery comes last, so that a crash between two ticks loses what a node has just heard.
pub fn tick(edit region: Region) {
  claim terminates
  claim region.follows(old region) and region.has_requests_of(old region)

  // An outage holds up only the nodes and links that it's on.
  claim is_tick(old region, region)

  // Whatever the network loses, a shelter pushes once it has used half of an allowance.
  claim every link: Link {
    if must_report(region, link, region.network.now) { Region.send_report(link: link) called }
  }

  save_all(edit region)
  send_all(edit region)
  region.deliver()
}

fn save_all(edit region: Region) {
  spec start = old region
  claim has_saved(start, region, region.shelters.size + region.readers.size)

  for at, node in nodes(region) {
    invariant has_saved(start, region, at)

    region.save(node)
  }
}

// Each of the first `count` nodes has saved if it's running, and nothing else has happened.
spec fn has_saved(before: Region, after: Region, count: Int) -> Bool {
  after.follows(before)
    and after.has_requests_of(before)
    and identical(after.network, before.network)
    and (every s, shelter in after.shelters {
      was = before.shelters[s]
      shelter.is_up == was.is_up
        and if s >= count { shelter == was } else { not was.is_up or shelter.is_saved_from(was) }
    })
    and every r, reader in after.readers {
      was = before.readers[r]
      reader.is_up == was.is_up
        and if before.shelters.size + r >= count {
          identical(reader, was)
        } else {
          not was.is_up or reader.is_saved_from(was)
        }
    }
}

// Whether a link's shelter has to report in the tick with this number.
spec fn must_report(region: Region, link: Link, number: Int) -> Bool {
  if not region.has_link(link) { return false }
  shelter = region.shelters[link.shelter]
  shelter.is_up
    and (shelter.shares[link.reader].calls_for_push(shelter.charged_changes)
      or progress.is_heartbeat(number))
}

fn send_all(edit region: Region) {
  spec start = old region
  claim only_sends(start, region)
  claim every link: Link {
    if start.is_working(link) { has_sent(start, region, link) }
  }

  claim every link: Link {
    if must_report(start, link, start.network.now + 1) { Region.send_report(link: link) called }
  }

  is_heartbeat = (region.network.now + 1) % heartbeat_ticks == 0
  all = links(region)
  for at, link in all {
    // No node saves or hears here, so every message comes from the state at the start.
    invariant only_sends(start, region)
    invariant every done in all[..at] {
      if start.is_working(done) { has_sent(start, region, done) }
    }

    invariant every other: Link {
      if start.is_working(other) and start.readers[other.reader].has_terms_due(other.shelter) {
        region.readers[other.reader].has_terms_due(other.shelter)
          or region.network.is_due(other, start.terms_on(other))
      }
    }

    invariant every done in all[..at] {
      if must_report(start, done, start.network.now + 1) { Region.send_report(link: done) called }
    }

    if is_heartbeat or region.shelters[link.shelter].must_push(link.reader) {
      region.send_report(link)
    }

    region.send_terms(link)
  }
}

// No node has saved or heard anything.
spec fn only_sends(before: Region, after: Region) -> Bool {
  after.shelters == before.shelters
    and after.network.only_adds_to(before.network)
    and after.readers.size == before.readers.size
    and every r, reader in after.readers {
      was = before.readers[r]
      reader.has_disk_of(was) and reader.heard == was.heard and reader.is_up == was.is_up
    }
}

// All that the two ends of a link had to say is about to arrive.
spec fn has_sent(before: Region, after: Region, link: Link) -> Bool {
  (if must_report(before, link, before.network.now + 1) {
    after.network.is_due(link, before.report_on(link))
  })
    and if before.readers[link.reader].must_send(link.shelter) {
      after.network.is_due(link, before.terms_on(link))
    }
}

// Restarts every node, mends every link and makes the network perfect.
pub fn end_outages(edit region: Region) {
  spec start = old region
  claim has_no_outage(region)
  claim saves_nothing(start, region) and region.network.now == start.network.now

  for at, node in nodes(region) {
    invariant are_running(region, at)

    region.restart(node)
  }

  all = links(region)
  for at, link in all {
    invariant every done in all[..at] { not region.network.is_cut(done) }

    region.set_cut(link, false)
  }

  region.set_conditions(Conditions {})
}

// Every register and disk is as it was.
pub spec fn saves_nothing(before: Region, after: Region) -> Bool {
  after.shelters.size == before.shelters.size
    and after.readers.size == before.readers.size
    and (every s, shelter in after.shelters {
      shelter.register == before.shelters[s].register and shelter.has_disk_of(before.shelters[s])
    })
    and every r, reader in after.readers { reader.has_disk_of(before.readers[r]) }
}

// Whether the first `count` nodes are up.
spec fn are_running(region: Region, count: Int) -> Bool {
  (every s, shelter in region.shelters { s >= count or shelter.is_up })
    and every r, reader in region.readers { region.shelters.size + r >= count or reader.is_up }
}

// Whether every change is accepted and acknowledged, every shift is complete and no loan is left.
pub fn is_settled(region: Region) -> Bool {
  claim result == progress.is_settled(region)

  if region.readers.any(reader => not reader.loans.open.is_empty()) { return false }

  // Debts that form a ring don't show in any share until they're recalled.
  if region.readers.any(reader => not reader.ledger.debts.is_empty()) { return false }
  links(region).all(link => {
    shelter = region.shelters[link.shelter]
    share = shelter.shares[link.reader]
    account = region.readers[link.reader].accounts[link.shelter]
    share.terms == account.terms()
      and share.terms.acknowledged == shelter.register.changes.size
      and share.terms.reclaimed == share.terms.recalled
      and share.held() == account.own_share
  })
}
