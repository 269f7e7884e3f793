// Applies a scenario's steps to a region, and prints the timeline as it goes.
import ./display { Timeline }
import ./events { Event, Move, describe }
import ./network { Conditions, Link }
import ./news { Snapshot }
import ./progress { has_no_outage, is_tick }
import ./region { Region }
import ./register { Beds, Change }
import ./scenario { Setup, Step }
import ./schedule
import ./settling { Plan }
import ./steps

pub type Simulation { setup: Setup, region: Region, timeline: Timeline, last_seen: Snapshot }
  // The tolerances in the header are the ones that the readers keep to.
  claim @region.readers.size == @setup.readers.size
  claim every r, reader in @region.readers { reader.tolerance == @setup.readers[r].tolerance }
  // Region's own claims wouldn't stop a step from swapping in a fresh region, or an earlier one.
  claim every method { @region.follows(old @region) }
  claim every method except [apply, record, recount, shift, set_lending] {
    @region.has_requests_of(old @region)
  }

pub fn start(take setup: Setup, seed: Int) -> Simulation {
  region = setup.new_region(seed)
  timeline = Timeline.new(setup)
  Console.print(timeline.header())
  Console.print(timeline.row(region, describe([:start], setup)))
  last_seen = Snapshot.new(region)
  Simulation { setup, region, timeline, last_seen }
}

pub fn Simulation.apply(edit self, step: Step) {
  claim steps.is_step(old @region, @region, step)
  claim if step is :tick(count) { Simulation.tick.calls.size == count }

  conditions = @region.network.conditions
  match step {
    :record(shelter, change, count) => @record(shelter, change, count)
    :recount(shelter, free) => @recount(shelter, free)
    :shift(reader, beds, route) => @shift(reader, beds, route.from, route.to)
    :lend(reader, is_on) => @set_lending(reader, is_on)
    :cut(shelter, reader) => @set_cut(shelter, reader, true)
    :mend(shelter, reader) => @set_cut(shelter, reader, false)
    :crash(node) => {
      @region.crash(node)
      @print_row(:crashes(node))
    }
    :restart(node) => {
      @region.restart(node)
      @print_row(:restarts(node))
    }
    :loss(loss) => @set_conditions(Conditions { ..conditions, loss })
    :repeats(repeats) => @set_conditions(Conditions { ..conditions, repeats })
    :delay(max_delay) => @set_conditions(Conditions { ..conditions, max_delay })
    :tick(count) => for _ in 0..count { @tick() }
    :show => @print_lists()
    :settle => @settle()
  }
}

pub fn Simulation.finish(edit self) {
  @print_row(:end)
  @print_lists()
  for line in display.totals(@region) { Console.print(line) }
}

fn Simulation.record(edit self, shelter: Size, change: Change, count: Beds) {
  require shelter < @region.shelters.size

  claim steps.records(old @region, @region, shelter, change, count)
  claim not @region.shelters[shelter].is_up or @region.shelters[shelter].can_accept_no_more()

  spec before = @region.shelters[shelter].register
  var recorded = 0
  while recorded < count and @region.record(shelter, change) {
    invariant @region.shelters[shelter].register.room_for(change)
      == before.room_for(change) - recorded

    recorded += 1
  }

  // The shelter accepts what it can at once, without waiting for a tick.
  @region.save(:shelter(shelter))
  @print_row(:records(shelter, change, count, count - recorded))
}

fn Simulation.recount(edit self, shelter: Size, free: Beds) {
  require shelter < @region.shelters.size
  require free <= @region.shelters[shelter].register.capacity

  claim steps.recounts(old @region, @region, shelter, free)
  claim Region.save(node: :shelter(shelter)) called

  // A running shelter's count is the figure at once, unless it has used all that a reader allows.
  claim not @region.shelters[shelter].is_up or @region.shelters[shelter].can_accept_no_more()
  claim if @region.shelters[shelter].pending().is_empty() { @region.shelters[shelter].free == free }

  difference = free - @region.shelters[shelter].register.free
  @region.recount(shelter, free)
  @region.save(:shelter(shelter))
  @print_row(:recounts(shelter, free, difference))
}

fn Simulation.shift(edit self, reader: Size, beds: Beds, from: Size, to: Size) {
  outcome = @region.shift(reader, beds, from, to)
  @print_row(:shifts(reader, Move { beds, from, to }, outcome))
}

fn Simulation.set_lending(edit self, reader: Size, is_on: Bool) {
  is_done = @region.set_lending(reader, is_on)
  @print_row(:sets_lending(reader, is_on, is_done))
}

fn Simulation.set_cut(edit self, shelter: Size, only_reader: Size?, is_cut: Bool) {
  claim steps.sets_cut(old @region, @region, shelter, only_reader, is_cut)

  for reader in 0..@setup.readers.size {
    invariant every link: Link {
      is_done = link.shelter == shelter
        and link.reader < reader
        and (only_reader is none or only_reader == link.reader)
      @region.network.is_cut(link)
        == if is_done { is_cut } else { (old @region).network.is_cut(link) }
    }

    if only_reader is none or only_reader == reader {
      @region.set_cut(Link { shelter, reader }, is_cut)
    }
  }

  @print_row(:sets_cut(shelter, only_reader, is_cut))
}

pub fn Simulation.set_conditions(edit self, conditions: Conditions) {
  @region.set_conditions(conditions)
  @print_row(:sets_conditions(conditions))
}

fn Simulation.tick(edit self) {
  claim schedule.tick called
  claim is_tick(old @region, @region)

  schedule.tick(edit @region)
  @print_row(none)
}

// The loop stops at the deadline whatever happens, so the claim shows that this is time enough.
fn Simulation.settle(edit self) {
  claim progress.is_settled(@region)
  claim settling.is_in_time(old @region, @region.network.now)

  schedule.end_outages(edit @region)
  @print_row(:outages_end)
  plan = Plan.new(@region)
  for now in plan.start..plan.deadline() {
    // No outage can begin here, and so each tick keeps to the plan.
    invariant has_no_outage(@region) and settling.is_on_course(@region, plan)
    invariant @region.network.now == now

    if schedule.is_settled(@region) { return }
    spec before = @region
    @tick()
    proof settling.tick_stays_on_course(before, @region, plan)
  }

  proof settling.is_settled_by_deadline(@region, plan)
}

// Prints nothing if there's no event, and the nodes have done nothing that would show.
fn Simulation.print_row(edit self, event: Event?) {
  seen = Snapshot.new(@region)
  var news = seen.news_since(@last_seen)
  @last_seen = seen
  if event is some(cause) { news.insert(0, cause) }
  if news.size > 0 {
    Console.print(@timeline.row(@region, describe(news, @setup)))
  }
}

fn Simulation.print_lists(self) {
  for line in display.pending_lists(@setup, @region) { Console.print(line) }
  for line in display.open_loans(@setup, @region) { Console.print(line) }
  for line in display.awaited_shares(@setup, @region) { Console.print(line) }
}
