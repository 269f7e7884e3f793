// A simulated network. It loses, repeats, delays and reorders messages, but never alters one.
import random
import ./messages { Report, Terms }

pub type Percent = Int where 0 <= it <= 100
pub type Delay = Int where 1 <= it <= 100

pub data Conditions {
  loss: Percent = 0,
  repeats: Percent = 0,
  max_delay: Delay = 1,  // In ticks.
}

pub data Link { shelter: Size, reader: Size }

// A report travels along its link to the reader, and terms travel to the shelter.
pub type Message = report(Report) | terms(Terms)

pub data Packet { link: Link, message: Message, due: Int }
pub data Traffic { sent: Int = 0, repeated: Int = 0, lost: Int = 0 }

pub type Network {
  pub readonly now: Int = 0,
  pub readonly in_flight: List<Packet> = [],
  pub readonly traffic: Traffic = Traffic {},
  pub conditions: Conditions = Conditions {},
  cut_links: Set<Link> = Set(),
  rng: random.Rng,
}

pub fn Network.new(seed: Int) -> Network { Network { rng: random.new(seed) } }

// A cut link loses what's sent on it, and what comes due on it.
pub fn Network.set_cut(edit self, link: Link, is_cut: Bool) {
  if is_cut { @cut_links.add(link) } else { @cut_links.swap_remove(link) }
}

pub fn Network.send(edit self, link: Link, message: Message) {
  @traffic.sent += 1
  @send_copy(link, message)
  if @rng.below(100) < @conditions.repeats {
    @traffic.repeated += 1
    @send_copy(link, message)
  }
}

fn Network.send_copy(edit self, link: Link, message: Message) {
  if @cut_links.has(link) or @rng.below(100) < @conditions.loss {
    @traffic.lost += 1
    return
  }

  @in_flight.push(Packet { link, message, due: @now + 1 + @rng.below(@conditions.max_delay) })
}

// Moves on by one tick, and returns the packets that arrive.
pub fn Network.advance(edit self) -> List<Packet> {
  @now += 1
  now = @now
  due = @in_flight.filter(packet => packet.due <= now)
  @in_flight.retain(packet => packet.due > now)
  arrived = due.filter(packet => not @cut_links.has(packet.link))
  @traffic.lost += due.size - arrived.size
  arrived
}
