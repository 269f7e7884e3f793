// A simulated network. It loses, repeats, delays and reorders messages, but never alters one.
import random
import ./messages { Report, Terms }

pub type Percent = Int where 0 <= it <= 100
pub type Delay = Int where 1 <= it <= 100

pub data Conditions {
  loss: Percent = 0,
  repeats: Percent = 0,
  max_delay: Delay = 1,  // In ticks.
}

pub data Link { shelter: Size, reader: Size }

// A report travels along its link to the reader, and terms travel to the shelter.
pub type Message = report(Report) | terms(Terms)

pub data Packet { link: Link, message: Message, due: Int }
pub data Traffic { sent: Int = 0, repeated: Int = 0, lost: Int = 0 }

pub type Network {
  pub readonly now: Int = 0,
  pub readonly in_flight: List<Packet> = [],
  pub readonly traffic: Traffic = Traffic {},
  pub conditions: Conditions = Conditions {},
  cut_links: Set<Link> = Set(),
  rng: random.Rng,
}

pub fn Network.new(seed: Int) -> Network { Network { rng: random.new(seed) } }

pub spec fn Network.is_cut(self, link: Link) -> Bool { @cut_links.has(link) }

// Whether all that's sent on this link arrives in the same tick.
pub spec fn Network.is_perfect(self, link: Link) -> Bool {
  not @is_cut(link) and @conditions.loss == 0 and @conditions.max_delay == 1
}

// Whether this message is on its way, and comes due at the end of this tick.
pub spec fn Network.is_due(self, link: Link, message: Message) -> Bool {
  any packet in @in_flight {
    packet.link == link and packet.message == message and packet.due <= @now + 1
  }
}

pub spec fn Network.has_outages_of(self, other: Network) -> Bool {
  @conditions == other.conditions and identical(@cut_links, other.cut_links)
}

// Whether all that has happened since `before` is that messages were sent.
pub spec fn Network.only_adds_to(self, before: Network) -> Bool {
  @now == before.now and @has_outages_of(before) and before.in_flight.is_prefix_of(@in_flight)
}

// A cut link loses what's sent on it, and what comes due on it.
pub fn Network.set_cut(edit self, link: Link, is_cut: Bool) {
  if is_cut { @cut_links.add(link) } else { @cut_links.swap_remove(link) }
}

pub fn Network.send(edit self, link: Link, message: Message) {
  claim @only_adds_to(old self)
  claim if @is_perfect(link) { @is_due(link, message) }

  @traffic.sent += 1
  @send_copy(link, message)
  if @rng.below(100) < @conditions.repeats {
    @traffic.repeated += 1
    @send_copy(link, message)
  }
}

fn Network.send_copy(edit self, link: Link, message: Message) {
  if @cut_links.has(link) or @rng.below(100) < @conditions.loss {
    @traffic.lost += 1
    return
  }

  @in_flight.push(Packet { link, message, due: @now + 1 + @rng.below(@conditions.max_delay) })
}

// Moves on by one tick, and returns the packets that arrive.
pub fn Network.advance(edit self) -> List<Packet> {
  claim @now == old @now + 1 and @has_outages_of(old self)
  claim @in_flight == (old @in_flight).filter(packet => packet.due > @now)
  claim every packet in result { (old @in_flight).has(packet) }
  claim every packet in old @in_flight {
    result.has(packet) == (packet.due <= @now and not @is_cut(packet.link))
  }

  @now += 1
  now = @now
  due = @in_flight.filter(packet => packet.due <= now)
  @in_flight.retain(packet => packet.due > now)
  arrived = due.filter(packet => not @cut_links.has(packet.link))
  @traffic.lost += due.size - arrived.size
  arrived
}
