// A reader's record of its unfinished shifts: who is owed what share, by whom, and in what order.
// Each debt is paid out of share that its giver already has, so no debt waits for another.

// Share that one shelter has yet to give up for another.
pub data Debt { from: Size, to: Size, beds: Size }

pub type Ledger {
  pub readonly debts: List<Debt>,  // Oldest first.

  // The debts' totals, by shelter.
  pub readonly owed_by: List<Size>,
  pub readonly owed_to: List<Size>,
}
  claim @owed_by.size == @owed_to.size
  claim every debt in @debts { debt.from < @owed_by.size and debt.to < @owed_to.size }
  claim every shelter, beds in @owed_by { beds == total_from(@debts, shelter) }
  claim every shelter, beds in @owed_to { beds == total_to(@debts, shelter) }
  claim @owed_by.sum() == @owed_to.sum()

spec fn total_from(debts: [Debt], from: Int) -> Int {
  debts.sum(debt => if debt.from == from { debt.beds } else { 0 })
}

spec fn total_to(debts: [Debt], to: Int) -> Int {
  debts.sum(debt => if debt.to == to { debt.beds } else { 0 })
}

pub fn Ledger.new(shelters: Size) -> Ledger {
  Ledger { debts: [], owed_by: List.filled(shelters, 0), owed_to: List.filled(shelters, 0) }
}

// The giver first passes on share that it's still owed, and owes only the rest itself.
pub fn Ledger.add_shift(edit self, beds: Size, from: Size, to: Size) {
  require from != to

  passed_on = min(beds, @owed_to[from])
  if passed_on > 0 {
    canceled = @cancel(passed_on, to, from)
    @redirect(passed_on - canceled, from, to)
  }

  rest = beds - passed_on
  if rest > 0 {
    @debts.push(Debt { from, to, beds: rest })
    @owed_by[from] += rest
    @owed_to[to] += rest
  }
}

// Takes up to `most` off what one shelter owes another, newest first. Returns how much that was.
fn Ledger.cancel(edit self, most: Size, from: Size, to: Size) -> Size {
  var canceled = 0
  for at in reverse 0..@debts.size {
    if @debts[at].from == from and @debts[at].to == to {
      part = min(most - canceled, @debts[at].beds)
      @debts[at].beds -= part
      canceled += part
    }
  }

  @debts.retain(debt => debt.beds > 0)
  @owed_by[from] -= canceled
  @owed_to[to] -= canceled
  canceled
}

// Gives the newest `beds` that one shelter is owed to another. They keep their turn to be paid.
fn Ledger.redirect(edit self, beds: Size, receiver: Size, new_receiver: Size) {
  var left = beds, at = @debts.size
  while left > 0 {
    at -= 1
    debt = @debts[at]
    if debt.to != receiver { continue }
    part = min(left, debt.beds)
    @debts[at] = Debt { from: debt.from, to: new_receiver, beds: part }
    if part < debt.beds { @debts.insert(at, Debt { ..debt, beds: debt.beds - part }) }
    left -= part
  }

  @owed_to[receiver] -= beds
  @owed_to[new_receiver] += beds
}

// Pays each shelter's debts, oldest first, out of the share that it has just given up.
pub fn Ledger.pay(edit self, given_up: [Size]) {
  if given_up.all(beds => beds == 0) { return }  // So debts that are stuck don't slow each tick.
  var left = copy given_up
  for at in 0..@debts.size {
    Debt { from, to, beds } = @debts[at]
    part = min(left[from], beds)
    left[from] -= part
    @debts[at].beds -= part
    @owed_by[from] -= part
    @owed_to[to] -= part
  }

  @debts.retain(debt => debt.beds > 0)
}
