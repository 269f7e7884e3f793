// Every shelter and reader, and the network between them. Each method is one thing that can happen,
// so the claims here hold for any order of saves, messages and crashes.
import ./messages { Terms }
import ./network { Conditions, Link, Message, Network, Packet }
import ./reader { Range, Reader, Shift, is_shift }
import ./register { Beds, Change, Register, net_effect }
import ./shelter { Shelter }

pub type Node = shelter(Size) | reader(Size)

pub type Region {
  pub readonly shelters: List<Shelter>,
  pub readonly readers: List<Reader>,
  pub readonly network: Network,
}
  claim every shelter in @shelters { shelter.shares.size == @readers.size }
  claim every reader in @readers { reader.accounts.size == @shelters.size }
  claim every s, shelter in @shelters {
    every r, reader in @readers { are_consistent(shelter, s, reader, r) }
  }
  claim every packet in @network.in_flight { is_genuine(packet, @shelters, @readers) }
  claim every method {
    @shelters.size == old @shelters.size
      and every s, shelter in @shelters { undoes_nothing((old @shelters)[s], shelter) }
  }
  // No change is discarded, reordered or made up. `record` and `recount` have claims of their own.
  claim every method except [record, recount] {
    every s, shelter in @shelters { shelter.register == (old @shelters)[s].register }
  }
  claim every method {
    every s, shelter in @shelters { shelter.only_nears_figure((old @shelters)[s]) }
  }
  claim every method {
    @readers.size == old @readers.size
      and every r, reader in @readers { reader.tolerance == (old @readers)[r].tolerance }
  }
  // Only a shift changes a shelter's own share.
  claim every method except [shift] {
    every r, reader in @readers { have_same_own_shares((old @readers)[r], reader) }
  }
  // Only a save, a shift or a `lend` step writes to a disk. So a crash or a restart leaves every
  // disk as it was.
  claim every method except [save] {
    every s, shelter in @shelters { shelter.has_disk_of((old @shelters)[s]) }
  }
  claim every method except [save, shift, set_lending] {
    every r, reader in @readers { reader.has_disk_of((old @readers)[r]) }
  }
  // No node goes down, or comes back, by itself.
  claim every method except [crash, restart] {
    (every s, shelter in @shelters { shelter.is_up == (old @shelters)[s].is_up })
      and every r, reader in @readers { reader.is_up == (old @readers)[r].is_up }
  }
  // A node that's down sends nothing, not even a message that the network goes on to lose.
  claim every method {
    before Network.send(_, link, message) { (old self).is_up(sender(link, message)) }
  }
  // It hears nothing and saves nothing, and stays down. Only a shelter's register goes on.
  claim every method except [restart] {
    every s, before in old @shelters {
      if not before.is_up { differs_only_in_register(before, @shelters[s]) }
    }
  }
  claim every method except [restart] {
    every r, before in old @readers {
      if not before.is_up { @readers[r] == before }
    }
  }

pub spec fn Region.is_up(self, node: Node) -> Bool {
  match node {
    :shelter(shelter) => @shelters[shelter].is_up
    :reader(reader) => @readers[reader].is_up
  }
}

pub spec fn Region.has_link(self, link: Link) -> Bool {
  link.shelter < @shelters.size and link.reader < @readers.size
}

// Whether both ends of a link are running, and nothing is lost or delayed between them.
pub spec fn Region.is_working(self, link: Link) -> Bool {
  @has_link(link)
    and @shelters[link.shelter].is_up
    and @readers[link.reader].is_up
    and @network.is_perfect(link)
}

// What each end of a link would send now.
pub spec fn Region.report_on(self, link: Link) -> Message {
  :report(@shelters[link.shelter].report(link.reader))
}

pub spec fn Region.terms_on(self, link: Link) -> Message {
  :terms(@readers[link.reader].accounts[link.shelter].terms())
}

// Whether a message's receiver knows all that it says. A reader's answer is also due.
pub spec fn Region.has_heard(self, link: Link, message: Message) -> Bool {
  reader = @readers[link.reader]
  match message {
    :report(report) =>
      reader.heard[link.shelter].is_as_new_as(report) and reader.has_terms_due(link.shelter)
    :terms(terms) => terms.precedes(@shelters[link.shelter].heard[link.reader])
  }
}

// No node has forgotten what it had heard, or an answer that was due.
spec fn forgets_nothing(before: Region, after: Region) -> Bool {
  every s, shelter in before.shelters {
    every r, reader in before.readers {
      shelter.heard[r].precedes(after.shelters[s].heard[r])
        and after.readers[r].heard[s].is_as_new_as(reader.heard[s])
        and if reader.has_terms_due(s) { after.readers[r].has_terms_due(s) }
    }
  }
}

spec fn sender(link: Link, message: Message) -> Node {
  match message {
    :report(_) => :shelter(link.shelter)
    :terms(_) => :reader(link.reader)
  }
}

spec fn differs_only_in_register(before: Shelter, after: Shelter) -> Bool {
  after.has_disk_of(before) and before.heard == after.heard and before.is_up == after.is_up
}

// Every other node is left as it was, and so is the network.
pub spec fn changes_only(node: Node, before: Region, after: Region) -> Bool {
  identical(before.network, after.network)
    and (every s, shelter in before.shelters {
      node == :shelter(s) or after.shelters[s] == shelter
    })
    and every r, reader in before.readers {
      node == :reader(r) or identical(after.readers[r], reader)
    }
}

spec fn have_same_own_shares(before: Reader, after: Reader) -> Bool {
  before.accounts.size == after.accounts.size
    and every s, account in after.accounts { account.own_share == before.accounts[s].own_share }
}

// What's accepted stays accepted, and share that's given up stays given up.
spec fn undoes_nothing(before: Shelter, after: Shelter) -> Bool {
  before.accepted <= after.accepted
    and before.shares.size == after.shares.size
    and every r, share in after.shares { before.shares[r].released <= share.released }
}

// The same of a whole region, where each register has only been added to.
pub spec fn Region.follows(self, before: Region) -> Bool {
  @shelters.size == before.shelters.size and every s, shelter in @shelters {
    was = before.shelters[s]
    undoes_nothing(was, shelter) and was.register.changes.is_prefix_of(shelter.register.changes)
  }
}

// No change has been recorded, no shift has begun or been dropped, and the same readers lend.
pub spec fn Region.has_requests_of(self, before: Region) -> Bool {
  @shelters.size == before.shelters.size
    and @readers.size == before.readers.size
    and (every s, shelter in @shelters { shelter.register == before.shelters[s].register })
    and (every r, reader in @readers { reader.is_lending == before.readers[r].is_lending })
    and every r, reader in @readers { have_same_own_shares(before.readers[r], reader) }
}

// The same nodes are down, the same links are cut, and the network is as poor as it was.
pub spec fn Region.has_outages_of(self, before: Region) -> Bool {
  @shelters.size == before.shelters.size
    and @readers.size == before.readers.size
    and (every s, shelter in @shelters { shelter.is_up == before.shelters[s].is_up })
    and (every r, reader in @readers { reader.is_up == before.readers[r].is_up })
    and @network.has_outages_of(before.network)
}

// Whatever either end of a link knows of the other, the other has saved.
spec fn are_consistent(shelter: Shelter, s: Size, reader: Reader, r: Size) -> Bool {
  account = reader.accounts[s]
  account.capacity == shelter.register.capacity
    and account.report.precedes(shelter.report(r))
    and reader.heard[s].precedes(shelter.report(r))
    and shelter.heard[r].precedes(account.terms())
    and shelter.heard[r].clear_all_acknowledged(shelter.report(r))
    and shelter.shares[r].terms.clear_all_acknowledged(shelter.report(r))
}

// A packet says nothing that its sender hasn't saved.
spec fn is_genuine(packet: Packet, shelters: [Shelter], readers: [Reader]) -> Bool {
  Link { shelter, reader } = packet.link
  shelter < shelters.size and reader < readers.size and match packet.message {
    :report(report) => report.precedes(shelters[shelter].report(reader))
    :terms(terms) => terms.precedes(readers[reader].accounts[shelter].terms())
      and terms.clear_all_acknowledged(shelters[shelter].report(reader))
  }
}

// Every node starts out knowing the opening counts and shares.
pub fn Region.new(registers: [Register], tolerances: [Beds], seed: Int) -> Region {
  require every tolerance in tolerances { 1 <= registers.size <= tolerance }
  claim result.readers.map(reader => reader.tolerance) == tolerances
  claim result.shelters.map(shelter => shelter.register) == registers

  var readers = List<Reader>()
  for tolerance in tolerances { readers.push(Reader.new(tolerance, registers)) }
  shelters = List.filled_by(registers.size, shelter => {
    Shelter.new(registers[shelter], readers.map(reader => reader.accounts[shelter].terms()))
  })

  Region { shelters, readers, network: Network.new(seed) }
}

// The free beds, by the changes that have been accepted. No node can see this.
pub fn Region.true_count(self) -> Int {
  claim result == @shelters.sum(shelter => free_by_accepted_changes(shelter))

  @shelters.sum(shelter => shelter.free)
}

spec fn free_by_accepted_changes(shelter: Shelter) -> Int {
  shelter.register.opening_free + net_effect(shelter.register.changes[..shelter.accepted])
}

// The range that a reader displays, which it works out alone.
pub fn Region.range(self, reader: Size) -> Range {
  claim result.low <= @shelters.sum(shelter => free_by_accepted_changes(shelter)) <= result.high

  // It reaches no further than the tolerance from the counts that the reader has saved.
  spec count = @readers[reader].accounts.sum(account => account.report.free)
  spec tolerance = @readers[reader].tolerance
  claim count - tolerance <= result.low and result.high <= count + tolerance

  // Nobody is told of beds that the region doesn't have.
  claim 0 <= result.low and result.high <= @shelters.sum(shelter => shelter.register.capacity)

  @readers[reader].range()
}

// No bed of a reader's tolerance is ever held, or in use, at two shelters at once.
pub proof fn shares_fit_tolerance(region: Region, reader: Size) {
  require reader < region.readers.size

  spec tolerance = region.readers[reader].tolerance
  claim region.shelters.sum(shelter => shelter.shares[reader].held()) <= tolerance
  claim every shelter in region.shelters {
    share = shelter.shares[reader]
    0 <= share.in_use(shelter.charged_changes) <= share.held()
  }
}

pub fn Region.record(edit self, shelter: Size, change: Change) -> Bool {
  // Only a full or an empty shelter refuses, whatever is down or cut off.
  spec room = (old @shelters)[shelter].register.room_for(change)
  claim result == (room > 0)
  claim @shelters[shelter].register.room_for(change) == max(room - 1, 0)

  claim every s, after in @shelters {
    before = (old @shelters)[s].register.changes
    after.register.changes == if result and s == shelter { before + [change] } else { before }
  }

  // No recount is forgotten, and this isn't taken for one.
  claim every s, after in @shelters {
    before = (old @shelters)[s].register
    after.register.figure == before.figure
      and after.register.recount_position == before.recount_position
  }

  @shelters[shelter].record(change)
}

pub fn Region.recount(edit self, shelter: Size, free: Beds) {
  claim @shelters[shelter].register.is_recount_of((old @shelters)[shelter].register, free)
  claim changes_only(:shelter(shelter), old self, self)

  @shelters[shelter].recount(free)
}

pub fn Region.shift(edit self, reader: Size, beds: Beds, from: Size, to: Size) -> Shift {
  claim is_shift((old @readers)[reader], @readers[reader], beds, from, to, result)
  claim changes_only(:reader(reader), old self, self)

  @readers[reader].shift(beds, from, to)
}

pub fn Region.set_lending(edit self, reader: Size, is_on: Bool) -> Bool {
  @readers[reader].set_lending(is_on)
}

pub fn Region.save(edit self, node: Node) {
  claim if node is :shelter(s) and @is_up(node) { @shelters[s].is_saved_from((old @shelters)[s]) }
  claim if node is :reader(r) and @is_up(node) { @readers[r].is_saved_from((old @readers)[r]) }
  claim changes_only(node, old self, self)

  match node {
    :shelter(shelter) => @shelters[shelter].save()
    :reader(reader) => @readers[reader].save()
  }
}

pub fn Region.crash(edit self, node: Node) {
  claim not @is_up(node)
  claim changes_only(node, old self, self)

  match node {
    :shelter(shelter) => @shelters[shelter].crash()
    :reader(reader) => @readers[reader].crash()
  }
}

pub fn Region.restart(edit self, node: Node) {
  claim @is_up(node)
  claim changes_only(node, old self, self)

  // A reader that comes back has terms to send to every shelter that has missed part of a shift.
  claim if node is :reader(r) and not (old self).is_up(node) {
    every s, account in @readers[r].accounts {
      Terms { granted, recalled, .. } = @shelters[s].shares[r].terms
      (granted == account.granted and recalled == account.recalled) or @readers[r].must_send(s)
    }
  }

  match node {
    :shelter(shelter) => @shelters[shelter].restart()
    :reader(reader) => @readers[reader].restart()
  }
}

pub fn Region.send_report(edit self, link: Link) {
  claim @shelters == old @shelters and identical(@readers, old @readers)
  claim @network.only_adds_to(old @network)

  // A running shelter sends its latest report.
  spec report = (old self).report_on(link)
  claim if @is_up(:shelter(link.shelter)) { Network.send(_, link, report) called }
  claim if @is_working(link) { @network.is_due(link, report) }

  shelter = @shelters[link.shelter]
  if shelter.is_up { @network.send(link, :report(shelter.report(link.reader))) }
}

pub fn Region.send_terms(edit self, link: Link) {
  claim @shelters == old @shelters and @network.only_adds_to(old @network)
  claim every r, before in old @readers {
    @readers[r].heard == before.heard and every s in 0..@shelters.size {
      link == Link { shelter: s, reader: r }
        or @readers[r].has_terms_due(s) == before.has_terms_due(s)
    }
  }

  // A running reader answers and repeats its recalls, however poor the network is.
  spec must_send = (old @readers)[link.reader].must_send(link.shelter)
  spec latest = (old self).terms_on(link)
  claim if @is_up(:reader(link.reader)) and must_send { Network.send(_, link, latest) called }
  claim if @is_working(link) and must_send { @network.is_due(link, @terms_on(link)) }

  terms = @readers[link.reader].terms_to_send(link.shelter) else return
  @network.send(link, :terms(terms))
}

// Moves the network on by one tick, and hands each packet that arrives to its node.
pub fn Region.deliver(edit self) {
  claim @network.now == old @network.now + 1 and @network.has_outages_of(old @network)
  claim forgets_nothing(old self, self)
  claim every packet in old @network.in_flight {
    if packet.due <= @network.now and @is_working(packet.link) {
      @has_heard(packet.link, packet.message)
    }
  }

  arrived = @network.advance()
  for at, packet in arrived {
    invariant forgets_nothing(old self, self)
    invariant every done in 0..at {
      Packet { link, message, .. } = arrived[done]
      if @is_working(link) { @has_heard(link, message) }
    }

    Link { shelter, reader } = packet.link
    match packet.message {
      :report(report) => @readers[reader].hear(shelter, report)
      :terms(terms) => @shelters[shelter].hear(reader, terms)
    }
  }
}

pub fn Region.set_cut(edit self, link: Link, is_cut: Bool) { @network.set_cut(link, is_cut) }

pub fn Region.set_conditions(edit self, conditions: Conditions) { @network.conditions = conditions }
