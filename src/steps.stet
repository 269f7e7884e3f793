// What each step of a run has to do to the region, and what it has to leave alone. The claims in
// simulation.stet use these definitions, and two lemmas say what follows for a recount. None of
// this is ever run.
import ./network { Conditions, Link }
import ./progress
import ./reader { Shift, is_shift }
import ./region { Node, Region, changes_only }
import ./register { Beds, Change }
import ./scenario { Step }
import ./schedule { saves_nothing }

pub spec fn is_step(before: Region, after: Region, step: Step) -> Bool {
  conditions = before.network.conditions
  match step {
    :record(shelter, change, count) => records(before, after, shelter, change, count)
    :recount(shelter, free) => recounts(before, after, shelter, free)
    :shift(reader, beds, route) => shifts(before, after, reader, beds, route.from, route.to)
    :lend(reader, is_on) => sets_lending(before, after, reader, is_on)
    :cut(shelter, reader) => sets_cut(before, after, shelter, reader, true)
    :mend(shelter, reader) => sets_cut(before, after, shelter, reader, false)
    :crash(node) => sets_running(before, after, node, false)
    :restart(node) => sets_running(before, after, node, true)
    :loss(loss) => sets_conditions(before, after, Conditions { ..conditions, loss })
    :repeats(repeats) => sets_conditions(before, after, Conditions { ..conditions, repeats })
    :delay(max_delay) => sets_conditions(before, after, Conditions { ..conditions, max_delay })
    :tick(count) => after.network.now == before.network.now + count
      and after.has_requests_of(before)
      and after.has_outages_of(before)
    :show => identical(after, before)
    :settle => progress.is_settled(after) and after.has_requests_of(before)
  }
}

// All of a group are recorded, as far as there's room for them, and only at their own shelter.
pub spec fn records(
  before: Region,
  after: Region,
  shelter: Size,
  change: Change,
  count: Beds,
) -> Bool {
  was = before.shelters[shelter].register
  changes = after.shelters[shelter].register.changes
  changes.size == was.changes.size + min(count, was.room_for(change))
    and (every at in was.changes.size..changes.size { changes[at] == change })
    and changes_only(:shelter(shelter), before, after)
    and after.has_outages_of(before)
}

// The shelter's register takes the figure, as its latest recount.
pub spec fn recounts(before: Region, after: Region, shelter: Size, free: Beds) -> Bool {
  after.shelters[shelter].register.is_recount_of(before.shelters[shelter].register, free)
    and changes_only(:shelter(shelter), before, after)
    and after.has_outages_of(before)
}

// Later arrivals and departures find the shelter full or empty by its recount.
pub proof fn recount_decides_room(before: Region, after: Region, shelter: Size, free: Beds) {
  require shelter < before.shelters.size == after.shelters.size
  require recounts(before, after, shelter, free)

  spec register = after.shelters[shelter].register
  claim register.room_for(:arrival) == free
  claim register.room_for(:departure) == before.shelters[shelter].register.capacity - free
}

// The same recount twice in a row corrects the count only once.
pub proof fn second_recount_adds_nothing(states: [Region], shelter: Size, free: Beds) {
  require states.size == 3, every state in states { shelter < state.shelters.size }
  require recounts(states[0], states[1], shelter, free)
  require recounts(states[1], states[2], shelter, free)
  claim states[2].shelters[shelter].register == states[1].shelters[shelter].register
}

spec fn shifts(
  before: Region,
  after: Region,
  reader: Size,
  beds: Beds,
  from: Size,
  to: Size,
) -> Bool {
  changes_only(:reader(reader), before, after)
    and after.has_outages_of(before)
    and any outcome: Shift {
      is_shift(before.readers[reader], after.readers[reader], beds, from, to, outcome)
    }
}

// No loan begins or ends until the next tick.
spec fn sets_lending(before: Region, after: Region, reader: Size, is_on: Bool) -> Bool {
  was = before.readers[reader]
  now = after.readers[reader]
  changes_only(:reader(reader), before, after)
    and after.has_outages_of(before)
    and now.is_lending == (if was.is_up { is_on } else { was.is_lending })
    and now.accounts == was.accounts
    and now.ledger == was.ledger
    and now.loans == was.loans
}

// Just the links that are named are cut, or mended.
pub spec fn sets_cut(
  before: Region,
  after: Region,
  shelter: Size,
  reader: Size?,
  is_cut: Bool,
) -> Bool {
  have_same_nodes(before, after)
    and after.network.conditions == before.network.conditions
    and every link: Link {
      is_named = link.shelter == shelter
        and link.reader < before.readers.size
        and (reader is none or reader == link.reader)
      after.network.is_cut(link) == if is_named { is_cut } else { before.network.is_cut(link) }
    }
}

// Nothing is saved, so a crash loses all that the node had only heard.
spec fn sets_running(before: Region, after: Region, node: Node, is_up: Bool) -> Bool {
  after.is_up(node) == is_up and changes_only(node, before, after) and saves_nothing(before, after)
}

spec fn sets_conditions(before: Region, after: Region, conditions: Conditions) -> Bool {
  have_same_nodes(before, after)
    and after.network.conditions == conditions
    and every link: Link { after.network.is_cut(link) == before.network.is_cut(link) }
}

spec fn have_same_nodes(before: Region, after: Region) -> Bool {
  after.shelters == before.shelters and identical(after.readers, before.readers)
}
