// Makes up a scenario from a seed, a tick at a time.
import random
import ./region { Node }
import ./register { Beds, Register }
import ./scenario { ReaderSetup, Route, Setup, ShelterSetup, Step }

pub type Generator {
  pub readonly setup: Setup,
  rng: random.Rng,
  repairs: Set<Step> = Set(),  // The step that will end each outage that's under way.
}

pub fn Generator.new(shelters: Size, tolerances: [Beds], seed: Int) -> Generator {
  // This is a different stream from the network's, which has the same seed.
  var rng = random.stream(seed, 1), setup = Setup {}
  for at in 0..shelters {
    register = Register.new(rng.between(20, 40), rng.between(40, 60))
    setup.shelters.push(ShelterSetup { name: "shelter{at + 1}", register })
  }

  for at, tolerance in tolerances {
    setup.readers.push(ReaderSetup { name: "reader{at + 1}", tolerance })
  }

  Generator { setup, rng }
}

// The steps up to and including the next tick.
pub fn Generator.next_steps(edit self) -> List<Step> {
  var steps = List<Step>()
  for repair in @repairs.keys() {
    if @rng.chance(0.15) {
      @repairs.swap_remove(repair)
      steps.push(repair)
    }
  }

  if @rng.chance(0.1) {
    shelter = @any_shelter()
    if @repairs.add(:mend(shelter, none)) { steps.push(:cut(shelter, none)) }
  }

  if @rng.chance(0.12) {
    node: Node = if @rng.chance(0.7) { :shelter(@any_shelter()) } else { :reader(@any_reader()) }
    if @repairs.add(:restart(node)) { steps.push(:crash(node)) }
  }

  if @rng.chance(0.2) {
    from = @any_shelter()
    to = @any_shelter()
    if from != to { steps.push(@shift_along(Route { from, to })) }
  }

  if @rng.chance(0.4) {
    steps.push(:record(@any_shelter(), :arrival, @rng.between(1, 4)))
  }

  if @rng.chance(0.3) {
    steps.push(:record(@any_shelter(), :departure, @rng.between(1, 4)))
  }

  steps.push(:tick(1))
  steps
}

// Moves up to half of an even share.
fn Generator.shift_along(edit self, route: Route) -> Step {
  reader = @any_reader()
  most = @setup.readers[reader].tolerance.ceil_div(2 * @setup.shelters.size)
  :shift(reader, @rng.between(1, most), route)
}

fn Generator.any_shelter(edit self) -> Size { @rng.below(@setup.shelters.size) }
fn Generator.any_reader(edit self) -> Size { @rng.below(@setup.readers.size) }
