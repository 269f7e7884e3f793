// The sign-in book at a shelter's desk. It's durable, and is only ever added to.

// A number of beds. The limit keeps a region's totals far from overflowing.
pub type Beds = Int where 0 <= it <= 1_000_000

// A change is one bed, so that it fits in any share. `effect` is what it does to the free beds.
pub table Change | effect: Int {
  arrival        | -1
  departure      | 1
}

pub type Register {
  pub readonly capacity: Beds,
  pub readonly opening_free: Beds,
  pub readonly changes: List<Change>,
  pub readonly free: Beds,  // After all the changes, whether accepted or pending.
}
  claim @free == @opening_free + net_effect(@changes)
  // The shelter was never overfull, and nobody left it while it was empty.
  claim every count in 0..=@changes.size {
    0 <= @opening_free + net_effect(@changes[..count]) <= @capacity
  }

pub spec fn net_effect(changes: [Change]) -> Int {
  changes.count(change => change is :departure) - changes.count(change => change is :arrival)
}

// How many more people can arrive before the shelter is full, or leave before it's empty.
pub spec fn Register.room_for(self, change: Change) -> Int {
  if change is :arrival { @free } else { @capacity - @free }
}

pub fn Register.new(free: Beds, capacity: Beds) -> Register {
  require free <= capacity

  Register { capacity, opening_free: free, changes: [], free }
}

// Returns false for a change that can't have happened: an arrival at a full shelter, or a departure
// from an empty one.
pub fn Register.record(edit self, change: Change) -> Bool {
  claim result == if change is :arrival { old @free > 0 } else { old @free < @capacity }
  claim @changes == if result { old @changes + [change] } else { old @changes }
  claim @capacity == old @capacity and @opening_free == old @opening_free

  free = @free + change.effect
  if free < 0 or free > @capacity { return false }
  @changes.push(change)
  @free = free
  true
}

test "a full shelter takes nobody, and nobody leaves an empty one" {
  var register = Register.new(1, 1)
  expect not register.record(:departure)
  expect register.record(:arrival)
  expect not register.record(:arrival)
  expect register.record(:departure)
  expect register.changes == [:arrival, :departure]
}
