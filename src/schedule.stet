// When the nodes act. This decides how soon changes get through, but can't affect the bound.
import ./network { Conditions, Link }
import ./region { Node, Region }

// Every this many ticks, each shelter reports whether it must or not. That brings in small changes,
// and the answer replaces any grant that was lost.
const heartbeat_ticks = 10

pub fn nodes(region: Region) -> List<Node> {
  List.filled_by(region.shelters.size, shelter => Node.shelter(shelter))
    + List.filled_by(region.readers.size, reader => Node.reader(reader))
}

fn links(region: Region) -> List<Link> {
  var all = List<Link>()
  for shelter in 0..region.shelters.size {
    for reader in 0..region.readers.size { all.push(Link { shelter, reader }) }
  }

  all
}

// Delivery comes last, so that a crash between two ticks loses what a node has just heard.
pub fn tick(edit region: Region) {
  for node in nodes(region) { region.save(node) }

  is_heartbeat = (region.network.now + 1) % heartbeat_ticks == 0
  for link in links(region) {
    if is_heartbeat or region.shelters[link.shelter].must_push(link.reader) {
      region.send_report(link)
    }

    region.send_terms(link)
  }

  region.deliver()
}

// Restarts every node, mends every link and makes the network perfect.
pub fn end_outages(edit region: Region) {
  for node in nodes(region) { region.restart(node) }
  for link in links(region) { region.set_cut(link, false) }
  region.set_conditions(Conditions {})
}

// Whether every change is accepted and acknowledged, and every shift is complete.
pub fn is_settled(region: Region) -> Bool {
  links(region).all(link => {
    shelter = region.shelters[link.shelter]
    share = shelter.shares[link.reader]
    account = region.readers[link.reader].accounts[link.shelter]
    share.terms == account.terms()
      and share.terms.acknowledged == shelter.register.changes.size
      and share.terms.reclaimed == share.terms.recalled
      and share.held() == account.target
  })
}
