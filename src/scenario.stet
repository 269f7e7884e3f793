// What a run is made of: the nodes, and the steps that happen to them.
import ./network { Delay, Percent }
import ./region { Node, Region }
import ./register { Beds, Change, Register }

pub data ShelterSetup { name: Text, register: Register }
pub data ReaderSetup { name: Text, tolerance: Beds }
pub data Setup { shelters: List<ShelterSetup> = [], readers: List<ReaderSetup> = [] }

// The two shelters of a shift.
pub data Route { from: Size, to: Size } where from != to

// Shelters and readers are given by their positions in the Setup.
pub type Step =
  | record(shelter: Size, change: Change, count: Beds)
  | recount(shelter: Size, free: Beds)
  | shift(reader: Size, beds: Beds, route: Route)
  | lend(reader: Size, is_on: Bool)
  | cut(shelter: Size, reader: Size?)  // With no reader, all of the shelter's links.
  | mend(shelter: Size, reader: Size?)
  | crash(Node)
  | restart(Node)
  | loss(Percent)
  | repeats(Percent)
  | delay(Delay)
  | tick(count: Size)
  | show
  | settle

pub data Scenario { setup: Setup = Setup {}, steps: List<Step> = [] }

pub fn Setup.name_of(self, node: Node) -> Str {
  match node {
    :shelter(at) => @shelters[at].name
    :reader(at) => @readers[at].name
  }
}

pub fn Setup.new_region(self, seed: Int) -> Region {
  claim result.readers.map(reader => reader.tolerance) == @readers.map(reader => reader.tolerance)
  claim result.shelters.map(shelter => shelter.register)
    == @shelters.map(shelter => shelter.register)

  Region.new(
    @shelters.map(shelter => shelter.register),
    @readers.map(reader => reader.tolerance),
    seed,
  )
}
