// The sign-in book at a shelter's desk. It's durable, and is only ever added to.

// A number of beds. The limit keeps a region's totals far from overflowing.
pub type Beds = Int where 0 <= it <= 1_000_000

// A change is one bed, so that it fits in any share. `effect` is what it does to the free beds.
pub table Change | effect: Int {
  arrival        | -1
  departure      | 1
}

pub type Register {
  pub readonly capacity: Beds,
  pub readonly opening_free: Beds,
  pub readonly changes: List<Change>,
  pub readonly free: Beds,  // After all the changes, whether accepted or pending.

  // What the latest recount found, and how many changes lead up to that. Until there's been one,
  // the opening count stands for it.
  pub readonly figure: Beds,
  pub readonly recounted: Size = 0,
}
  claim @free == @opening_free + net_effect(@changes)
  claim @recounted <= @changes.size and @figure == @free_after(@recounted)
  // The shelter was never overfull, and nobody left it while it was empty.
  claim every count in 0..=@changes.size {
    0 <= @opening_free + net_effect(@changes[..count]) <= @capacity
  }

pub spec fn net_effect(changes: [Change]) -> Int {
  changes.count(change => change is :departure) - changes.count(change => change is :arrival)
}

pub spec fn Register.free_after(self, count: Int) -> Int {
  @opening_free + net_effect(@changes[..count])
}

// How many more people can arrive before the shelter is full, or leave before it's empty.
pub spec fn Register.room_for(self, change: Change) -> Int {
  if change is :arrival { @free } else { @capacity - @free }
}

pub fn Register.new(free: Beds, capacity: Beds) -> Register {
  require free <= capacity

  Register { capacity, opening_free: free, changes: [], free, figure: free }
}

// Returns false for a change that can't have happened: an arrival at a full shelter, or a departure
// from an empty one.
pub fn Register.record(edit self, change: Change) -> Bool {
  claim result == if change is :arrival { old @free > 0 } else { old @free < @capacity }
  claim @changes == if result { old @changes + [change] } else { old @changes }
  claim @capacity == old @capacity and @opening_free == old @opening_free
  claim @figure == old @figure and @recounted == old @recounted

  free = @free + change.effect
  if free < 0 or free > @capacity { return false }
  @changes.push(change)
  @free = free
  true
}

// Takes the figure that staff counted. The difference is entered as the people who slipped in or
// out, since the true count could leave a range on display if it moved all at once.
pub fn Register.recount(edit self, free: Beds) {
  require free <= @capacity
  claim @is_recount_of(old self, free)

  @changes.grow_by((free - @free).abs(), if free < @free { :arrival } else { :departure })
  @free = free
  @figure = free
  @recounted = @changes.size
}

// The register has taken the figure, by one change for each bed of difference.
pub spec fn Register.is_recount_of(self, before: Register, free: Beds) -> Bool {
  @free == @figure == free
    and @capacity == before.capacity
    and @opening_free == before.opening_free
    and before.changes.is_prefix_of(@changes)
    and @recounted == @changes.size == before.changes.size + (free - before.free).abs()
}

test "a full shelter takes nobody, and nobody leaves an empty one" {
  var register = Register.new(1, 1)
  expect not register.record(:departure)
  expect register.record(:arrival)
  expect not register.record(:arrival)
  expect register.record(:departure)
  expect register.changes == [:arrival, :departure]
}
