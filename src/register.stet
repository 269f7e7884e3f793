// The sign-in book at a shelter's desk. It's durable, and is only ever added to.

// A number of beds. The limit keeps a region's totals far from overflowing.
pub type Beds = Int where 0 <= it <= 1_000_000

// A change is one bed, so that it fits in any share. `effect` is what it does to the free beds.
pub table Change | effect: Int {
  arrival        | -1
  departure      | 1
}

pub type Register {
  pub readonly capacity: Beds,
  pub readonly opening_free: Beds,
  pub readonly changes: List<Change>,
  pub readonly free: Beds,  // After all the changes, whether accepted or pending.

  // What the latest recount found, and how many changes lead up to that. Until there's been one,
  // the opening count stands for it.
  pub readonly figure: Beds,
  pub readonly recount_position: Size = 0,

  // The index for stretches. For each number of free beds on the way there, from the fewest up, it
  // has how many changes lead to the last time that it was reached. This saves searching a long
  // pending list after every change.
  fewest_free: Beds,
  last_reached: Deque<Size> = Deque.of([0]),
}
  claim @free == @opening_free + net_effect(@changes)
  claim @recount_position <= @changes.size and @figure == @free_after(@recount_position)
  claim every at in 0..@last_reached.size {
    @last_reached[at] <= @recount_position and @free_after(@last_reached[at]) == @fewest_free + at
  }
  claim every count in 0..=@recount_position {
    at = @free_after(count) - @fewest_free
    0 <= at < @last_reached.size and count <= @last_reached[at]
  }
  // The shelter was never overfull, and nobody left it while it was empty.
  claim every count in 0..=@changes.size {
    0 <= @opening_free + net_effect(@changes[..count]) <= @capacity
  }

pub spec fn net_effect(changes: [Change]) -> Int {
  changes.count(change => change is :departure) - changes.count(change => change is :arrival)
}

pub spec fn Register.free_after(self, count: Int) -> Int {
  @opening_free + net_effect(@changes[..count])
}

// How many more people can arrive before the shelter is full, or leave before it's empty.
pub spec fn Register.room_for(self, change: Change) -> Int {
  if change is :arrival { @free } else { @capacity - @free }
}

pub fn Register.new(free: Beds, capacity: Beds) -> Register {
  require free <= capacity

  Register { capacity, opening_free: free, changes: [], free, figure: free, fewest_free: free }
}

// Returns false for a change that can't have happened: an arrival at a full shelter, or a departure
// from an empty one.
pub fn Register.record(edit self, change: Change) -> Bool {
  claim result == if change is :arrival { old @free > 0 } else { old @free < @capacity }
  claim @changes == if result { old @changes + [change] } else { old @changes }
  claim @capacity == old @capacity and @opening_free == old @opening_free
  claim @figure == old @figure and @recount_position == old @recount_position

  free = @free + change.effect
  if free < 0 or free > @capacity { return false }
  @changes.push(change)
  @free = free
  true
}

// Takes the figure that staff counted. The difference is entered as the people who slipped in or
// out, since the true count could leave a range on display if it moved all at once.
pub fn Register.recount(edit self, free: Beds) {
  require free <= @capacity
  claim @is_recount_of(old self, free)

  @changes.grow_by((free - @free).abs(), if free < @free { :arrival } else { :departure })
  @free = free
  while @recount_position < @changes.size { @extend_stretch_index() }
}

// Adds the next change to `last_reached`, and moves the recount's position and figure past it.
fn Register.extend_stretch_index(edit self) {
  claim @recount_position == old @recount_position + 1

  @figure += @changes[@recount_position].effect
  @recount_position += 1
  if @figure < @fewest_free {
    @fewest_free = @figure
    @last_reached.push_front(@recount_position)
    prove every at in 1..@last_reached.size { @last_reached[at] == (old @last_reached)[at - 1] }
  } else if @figure == @fewest_free + @last_reached.size {
    @last_reached.push_back(@recount_position)
  } else {
    @last_reached[@figure - @fewest_free] = @recount_position
  }
}

// The register has taken the figure, by one change for each bed of difference.
pub spec fn Register.is_recount_of(self, before: Register, free: Beds) -> Bool {
  @free == @figure == free
    and @capacity == before.capacity
    and @opening_free == before.opening_free
    and before.changes.is_prefix_of(@changes)
    and @recount_position == @changes.size == before.changes.size + (free - before.free).abs()
    and if @recount_position == before.recount_position { self == before }
}

// A stretch has as many arrivals as departures, and nothing recorded after the latest recount.
pub spec fn Register.is_stretch(self, start: Int, end: Int) -> Bool {
  0 <= start < end <= @recount_position and @free_after(end) == @free_after(start)
}

// Where the longest stretch from `start` ends, or `start` if there's none. `free` is the free beds
// at `start`.
pub fn Register.stretch_end(self, start: Size, free: Beds) -> Size {
  proved require start <= @changes.size and free == @free_after(start)
  claim result == start or @is_stretch(start, result)
  claim every end in result + 1..=@recount_position { not @is_stretch(start, end) }

  if start < @recount_position { @last_reached[free - @fewest_free] } else { start }
}

// Where no stretch starts, the count stays on the side that its next change takes it to, right up
// to the latest recount. It moves a bed at a time, so it couldn't cross back without ending one.
pub proof fn never_turns_back(register: Register, start: Int, end: Int) {
  require 0 <= start < end <= register.recount_position
  require every other in start + 1..=end { not register.is_stretch(start, other) }

  spec moved = register.free_after(end) - register.free_after(start)
  claim if register.changes[start] is :arrival { moved < 0 } else { moved > 0 }

  if end > start + 1 { never_turns_back(register, start, end - 1) }
}

test "a full shelter takes nobody, and nobody leaves an empty one" {
  var register = Register.new(1, 1)
  expect not register.record(:departure)
  expect register.record(:arrival)
  expect not register.record(:arrival)
  expect register.record(:departure)
  expect register.changes == [:arrival, :departure]
}
