// Every shelter and reader, and the network between them. Each method is one thing that can happen,
// so the claims here hold for any order of saves, messages and crashes.
import ./network { Conditions, Link, Network, Packet }
import ./reader { Range, Reader, Shift }
import ./register { Beds, Change, Register }
import ./shelter { Shelter }

pub type Node = shelter(Size) | reader(Size)

pub type Region {
  pub readonly shelters: List<Shelter>,
  pub readonly readers: List<Reader>,
  pub readonly network: Network,
}
  claim every shelter in @shelters { shelter.shares.size == @readers.size }
  claim every reader in @readers { reader.accounts.size == @shelters.size }
  claim every s, shelter in @shelters {
    every r, reader in @readers { are_consistent(shelter, s, reader, r) }
  }
  claim every packet in @network.in_flight { is_genuine(packet, @shelters, @readers) }

// Whatever either end of a link knows of the other, the other has saved.
spec fn are_consistent(shelter: Shelter, s: Size, reader: Reader, r: Size) -> Bool {
  account = reader.accounts[s]
  account.capacity == shelter.register.capacity
    and account.report.precedes(shelter.report(r))
    and reader.heard[s].precedes(shelter.report(r))
    and shelter.heard[r].precedes(account.terms())
}

// A packet says nothing that its sender hasn't saved.
spec fn is_genuine(packet: Packet, shelters: [Shelter], readers: [Reader]) -> Bool {
  Link { shelter, reader } = packet.link
  shelter < shelters.size and reader < readers.size and match packet.message {
    :report(report) => report.precedes(shelters[shelter].report(reader))
    :terms(terms) => terms.precedes(readers[reader].accounts[shelter].terms())
  }
}

// Every node starts out knowing the opening counts and shares.
pub fn Region.new(registers: [Register], tolerances: [Beds], seed: Int) -> Region {
  require every tolerance in tolerances { 1 <= registers.size <= tolerance }

  var readers = List<Reader>()
  for tolerance in tolerances { readers.push(Reader.new(tolerance, registers)) }
  shelters = List.filled_by(registers.size, shelter => {
    Shelter.new(registers[shelter], readers.map(reader => reader.accounts[shelter].terms()))
  })

  Region { shelters, readers, network: Network.new(seed) }
}

// The free beds, by the changes that have been accepted. No node can see this.
pub fn Region.true_count(self) -> Int { @shelters.sum(shelter => shelter.free) }

pub fn Region.record(edit self, shelter: Size, change: Change) -> Bool {
  @shelters[shelter].record(change)
}

pub fn Region.shift(edit self, reader: Size, beds: Beds, from: Size, to: Size) -> Shift {
  @readers[reader].shift(beds, from, to)
}

pub fn Region.save(edit self, node: Node) {
  match node {
    :shelter(shelter) => @shelters[shelter].save()
    :reader(reader) => @readers[reader].save()
  }
}

pub fn Region.crash(edit self, node: Node) {
  match node {
    :shelter(shelter) => @shelters[shelter].crash()
    :reader(reader) => @readers[reader].crash()
  }
}

pub fn Region.restart(edit self, node: Node) {
  match node {
    :shelter(shelter) => @shelters[shelter].restart()
    :reader(reader) => @readers[reader].restart()
  }
}

pub fn Region.send_report(edit self, link: Link) {
  shelter = @shelters[link.shelter]
  if shelter.is_up { @network.send(link, :report(shelter.report(link.reader))) }
}

pub fn Region.send_terms(edit self, link: Link) {
  terms = @readers[link.reader].terms_to_send(link.shelter) else return
  @network.send(link, :terms(terms))
}

// Moves the network on by one tick, and hands each packet that arrives to its node.
pub fn Region.deliver(edit self) {
  for packet in @network.advance() {
    Link { shelter, reader } = packet.link
    match packet.message {
      :report(report) => @readers[reader].hear(shelter, report)
      :terms(terms) => @shelters[shelter].hear(reader, terms)
    }
  }
}

pub fn Region.set_cut(edit self, link: Link, is_cut: Bool) { @network.set_cut(link, is_cut) }

pub fn Region.set_conditions(edit self, conditions: Conditions) { @network.conditions = conditions }
