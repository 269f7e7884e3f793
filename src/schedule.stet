// When the nodes act. This decides how soon changes get through, but can't affect the bound.
import ./network { Conditions, Link }
import ./region { Node, Region }

// Every this many ticks, each shelter reports whether it must or not. That brings in small changes,
// and the answer replaces any grant that was lost.
const heartbeat_ticks = 10

pub fn nodes(region: Region) -> List<Node> {
  List.filled_by(region.shelters.size, shelter => Node.shelter(shelter))
    + List.filled_by(region.readers.size, reader => Node.reader(reader))
}

fn links(region: Region) -> List<Link> {
  claim every link: Link { result.has(link) == region.has_link(link) }

  var all = List<Link>()
  for shelter in 0..region.shelters.size {
    invariant every link: Link {
      all.has(link) == (region.has_link(link) and link.shelter < shelter)
    }

    for reader in 0..region.readers.size {
      invariant every link: Link {
        is_earlier = link.shelter < shelter or (link.shelter == shelter and link.reader < reader)
        all.has(link) == (region.has_link(link) and is_earlier)
      }

      all.push(Link { shelter, reader })
    }
  }

  all
}

// Delivery comes last, so that a crash between two ticks loses what a node has just heard.
pub fn tick(edit region: Region) {
  // Whatever the network loses, a shelter pushes once it has used half of an allowance.
  claim every link: Link {
    if must_report(region, link, region.network.now) { Region.send_report(link: link) called }
  }

  for node in nodes(region) { region.save(node) }
  send_all(edit region)
  region.deliver()
}

// Whether a link's shelter has to report in the tick with this number.
spec fn must_report(region: Region, link: Link, number: Int) -> Bool {
  if not region.has_link(link) { return false }
  shelter = region.shelters[link.shelter]
  is_urgent = shelter.is_running_low(link.reader) or shelter.has_share_to_return(link.reader)
  shelter.is_up and (is_urgent or number % 10 == 0)
}

fn send_all(edit region: Region) {
  spec start = old region
  claim region.shelters == start.shelters and region.readers.size == start.readers.size
  claim region.network.only_adds_to(start.network)
  claim every link: Link {
    if must_report(start, link, start.network.now + 1) { Region.send_report(link: link) called }
  }

  is_heartbeat = (region.network.now + 1) % heartbeat_ticks == 0
  all = links(region)
  for at, link in all {
    invariant region.shelters == start.shelters and region.readers.size == start.readers.size
    invariant region.network.only_adds_to(start.network)
    invariant every done in all[..at] {
      if must_report(start, done, start.network.now + 1) { Region.send_report(link: done) called }
    }

    if is_heartbeat or region.shelters[link.shelter].must_push(link.reader) {
      region.send_report(link)
    }

    region.send_terms(link)
  }
}

// Restarts every node, mends every link and makes the network perfect.
pub fn end_outages(edit region: Region) {
  for node in nodes(region) { region.restart(node) }
  for link in links(region) { region.set_cut(link, false) }
  region.set_conditions(Conditions {})
}

// Whether every change is accepted and acknowledged, and every shift is complete.
pub fn is_settled(region: Region) -> Bool {
  links(region).all(link => {
    shelter = region.shelters[link.shelter]
    share = shelter.shares[link.reader]
    account = region.readers[link.reader].accounts[link.shelter]
    share.terms == account.terms()
      and share.terms.acknowledged == shelter.register.changes.size
      and share.terms.reclaimed == share.terms.recalled
      and share.held() == account.target
  })
}
