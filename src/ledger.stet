// A reader's record of its unfinished shifts: who is owed what share, by whom, and in what order.
// Each debt is paid out of share that its giver already has, so no debt waits for another.

// Share that one shelter has yet to give up for another.
pub data Debt { from: Size, to: Size, beds: Size }

fn Debt.route(self) -> (Size, Size) { (@from, @to) }

pub type Ledger {
  pub readonly debts: List<Debt>,  // Oldest first.

  // The debts' totals, by shelter.
  pub readonly owed_by: List<Size>,
  pub readonly owed_to: List<Size>,
}
  claim @owed_by.size == @owed_to.size
  claim every debt in @debts {
    debt.beds > 0 and debt.from < @owed_by.size and debt.to < @owed_to.size
  }
  claim every shelter, beds in @owed_by { beds == total_from(@debts, shelter) }
  claim every shelter, beds in @owed_to { beds == total_to(@debts, shelter) }
  claim @owed_by.sum() == @owed_to.sum()

spec fn total_from(debts: [Debt], from: Int) -> Int {
  debts.sum(debt => if debt.from == from { debt.beds } else { 0 })
}

spec fn total_to(debts: [Debt], to: Int) -> Int {
  debts.sum(debt => if debt.to == to { debt.beds } else { 0 })
}

spec fn total_between(debts: [Debt], from: Int, to: Int) -> Int {
  debts.sum(debt => if debt.from == from and debt.to == to { debt.beds } else { 0 })
}

// How much a shelter's share will grow once every debt is paid.
pub spec fn Ledger.balance(self, shelter: Size) -> Int { @owed_to[shelter] - @owed_by[shelter] }

pub fn Ledger.new(shelters: Size) -> Ledger {
  Ledger { debts: [], owed_by: List.filled(shelters, 0), owed_to: List.filled(shelters, 0) }
}

// All that each shelter owes each other one, as a single debt, by giver and then by receiver.
pub fn Ledger.totals(self) -> List<Debt> {
  claim every from: Size, to: Size {
    total_between(result, from, to) == total_between(@debts, from, to)
  }

  claim every total in result { total.beds > 0 }
  claim every at in 1..result.size {
    (result[at - 1].from, result[at - 1].to) < (result[at].from, result[at].to)
  }

  var totals = List<Debt>()
  debts = @debts.sorted_by(debt => debt.route())
  for at, debt in debts {
    invariant every from: Size, to: Size {
      total_between(totals, from, to) == total_between(debts[..at], from, to)
    }

    invariant totals.is_empty()
      or (at > 0 and totals[totals.size - 1].route() == debts[at - 1].route())

    if edit totals.last() is some(total) and total.route() == debt.route() {
      total.beds += debt.beds
    } else {
      totals.push(debt)
    }
  }

  totals
}

// The giver first passes on share that it's still owed, and owes only the rest itself.
pub fn Ledger.add_shift(edit self, beds: Size, from: Size, to: Size) {
  require from != to, from < @owed_by.size, to < @owed_by.size
  claim adds_shift(old @debts, @debts, beds, from, to)
  claim @owed_by.size == old @owed_by.size
  claim every shelter in 0..@owed_by.size {
    gained = if shelter == to { beds } else { 0 }
    lost = if shelter == from { beds } else { 0 }
    @balance(shelter) == (old self).balance(shelter) + gained - lost
      and @owed_to[shelter] <= max((old @owed_to)[shelter] + gained - lost, 0)
  }

  claim every other in 0..@owed_by.size {
    other == from or other == to or @is_same_for(other, old self)
  }

  passed_on = min(beds, @owed_to[from])
  if passed_on > 0 {
    canceled = @cancel(passed_on, to, from)
    @redirect(passed_on - canceled, from, to)
  }

  rest = beds - passed_on
  if rest > 0 {
    @debts.push(Debt { from, to, beds: rest })
    @owed_by[from] += rest
    @owed_to[to] += rest
  }
}

// The shelter owes as much as it did, and is owed the same by the same shelters.
pub spec fn Ledger.is_same_for(self, shelter: Size, before: Ledger) -> Bool {
  @owed_by[shelter] == before.owed_by[shelter]
    and @owed_to[shelter] == before.owed_to[shelter]
    and every debtor: Size {
      total_between(@debts, debtor, shelter) == total_between(before.debts, debtor, shelter)
    }
}

// Only what the giver was owed changes hands, and only to the receiver. If that's nothing, the
// shift just joins the end of the list.
pub spec fn adds_shift(before: [Debt], after: [Debt], beds: Size, from: Size, to: Size) -> Bool {
  passed_on = min(beds, total_to(before, from))
  canceled = min(passed_on, total_between(before, to, from))
  (if beds == 0 { after == before })
    and (if beds > 0 and passed_on == 0 { after == before + [Debt { from, to, beds }] })
    and total_to(after, from) == total_to(before, from) - passed_on
    and every debtor: Size, creditor: Size {
      growth = total_between(after, debtor, creditor) - total_between(before, debtor, creditor)
      passed = total_between(before, debtor, from) - total_between(after, debtor, from)
      own = if debtor == from { beds - passed_on } else if debtor == to { -canceled } else { 0 }
      if creditor == from {
        growth <= 0
      } else if creditor == to {
        growth == passed + own
      } else {
        growth == 0
      }
    }
}

// Takes up to `most` off what one shelter owes another, newest first. Returns how much that was.
fn Ledger.cancel(edit self, most: Size, from: Size, to: Size) -> Size {
  claim result == min(most, total_between(old @debts, from, to))
  claim every debtor: Size, creditor: Size {
    lost = if debtor == from and creditor == to { result } else { 0 }
    total_between(@debts, debtor, creditor) == total_between(old @debts, debtor, creditor) - lost
  }

  var canceled = 0
  for at in reverse 0..@debts.size {
    invariant every shelter, beds in @owed_by {
      total_from(@debts, shelter) == if shelter == from { beds - canceled } else { beds }
    }

    invariant every shelter, beds in @owed_to {
      total_to(@debts, shelter) == if shelter == to { beds - canceled } else { beds }
    }

    invariant @debts[..at] == (old @debts)[..at]
    invariant canceled == min(most, total_between((old @debts)[at..], from, to))
    invariant every debtor: Size, creditor: Size {
      lost = if debtor == from and creditor == to { canceled } else { 0 }
      total_between(@debts, debtor, creditor) == total_between(old @debts, debtor, creditor) - lost
    }

    if @debts[at].from == from and @debts[at].to == to {
      part = min(most - canceled, @debts[at].beds)
      @debts[at].beds -= part
      canceled += part
    }
  }

  @debts.retain(debt => debt.beds > 0)
  @owed_by[from] -= canceled
  @owed_to[to] -= canceled
  canceled
}

// Gives the newest `beds` that one shelter is owed to another. They keep their turn to be paid.
fn Ledger.redirect(edit self, beds: Size, receiver: Size, new_receiver: Size) {
  require receiver != new_receiver, new_receiver < @owed_to.size
  claim only_redirects(old @debts, @debts, receiver, new_receiver)

  var left = beds, at = @debts.size
  while left > 0 {
    invariant every shelter, owed in @owed_to {
      gained = if shelter == new_receiver { beds - left } else { 0 }
      lost = if shelter == receiver { beds - left } else { 0 }
      total_to(@debts, shelter) == owed + gained - lost
    }

    invariant only_redirects(old @debts, @debts, receiver, new_receiver)

    at -= 1
    debt = @debts[at]
    if debt.to != receiver { continue }
    part = min(left, debt.beds)
    @debts[at] = Debt { from: debt.from, to: new_receiver, beds: part }
    if part < debt.beds { @debts.insert(at, Debt { ..debt, beds: debt.beds - part }) }
    left -= part
  }

  @owed_to[receiver] -= beds
  @owed_to[new_receiver] += beds
}

// Whatever a shelter no longer owes the one receiver, it now owes the other.
spec fn only_redirects(before: [Debt], after: [Debt], receiver: Size, new_receiver: Size) -> Bool {
  every debtor: Size, creditor: Size {
    growth = total_between(after, debtor, creditor) - total_between(before, debtor, creditor)
    passed = total_between(before, debtor, receiver) - total_between(after, debtor, receiver)
    if creditor == receiver {
      growth <= 0
    } else if creditor == new_receiver {
      growth == passed
    } else {
      growth == 0
    }
  }
}

// Pays each shelter's debts, oldest first, out of the share that it has just given up.
pub fn Ledger.pay(edit self, given_up: [Int]) {
  require given_up.size == @owed_by.size, every beds in given_up { beds >= 0 }
  claim @is_paid_from(old self, given_up)

  if given_up.all(beds => beds == 0) { return }  // So debts that are stuck don't slow each tick.
  var left = copy given_up
  spec before = @debts
  for at in 0..@debts.size {
    invariant @debts.size == before.size and every other, debt in before {
      @debts[other] == if other < at { remainder(before, given_up, other) } else { debt }
    }

    invariant every shelter, beds in given_up {
      left[shelter] == max(beds - total_from(before[..at], shelter), 0)
        and @owed_by[shelter] == (old @owed_by)[shelter] - (beds - left[shelter])
    }

    invariant every shelter, beds in @owed_to {
      beds == (old @owed_to)[shelter] - payments_to(before, given_up, shelter, at)
    }

    Debt { from, to, beds } = @debts[at]
    part = min(left[from], beds)
    left[from] -= part
    @debts[at].beds -= part
    @owed_by[from] -= part
    @owed_to[to] -= part
  }

  prove @debts == range_list(0, before.size).map(at => remainder(before, given_up, at))
  @debts.retain(debt => debt.beds > 0)
}

// A debt gets what its own giver has given up, once that giver's older debts are paid in full.
spec fn payment(debts: [Debt], given_up: [Int], at: Int) -> Int {
  debt = debts.get(at) else return 0
  available = given_up.get(debt.from) else 0
  min(max(available - total_from(debts[..at], debt.from), 0), debt.beds)
}

// What the first `count` debts pay to one shelter.
spec fn payments_to(debts: [Debt], given_up: [Int], to: Int, count: Int) -> Int {
  claim result >= 0

  if count <= 0 or count > debts.size { return 0 }
  last = if debts[count - 1].to == to { payment(debts, given_up, count - 1) } else { 0 }
  payments_to(debts, given_up, to, count - 1) + last
}

// What's left of a debt after its payment.
spec fn remainder(debts: [Debt], given_up: [Int], at: Int) -> Debt {
  claim result.beds <= (debts.get(at)?.beds else 0)

  debt = debts.get(at) else return Debt { from: 0, to: 0, beds: 0 }
  Debt { ..debt, beds: debt.beds - payment(debts, given_up, at) }
}

// Each debt has had its payment, and what's left of it has kept its place.
pub spec fn Ledger.is_paid_from(self, before: Ledger, given_up: [Int]) -> Bool {
  debts = before.debts
  remainders = range_list(0, debts.size).map(at => remainder(debts, given_up, at))
  @debts == remainders.filter(debt => debt.beds > 0)
    and @owed_by.size == before.owed_by.size
    and every shelter, beds in given_up {
      received = payments_to(debts, given_up, shelter, debts.size)
      @owed_by[shelter] == max(before.owed_by[shelter] - beds, 0)
        and @owed_to[shelter] == before.owed_to[shelter] - received
    }
}

// The share that was given up for a shelter: what its debtors pay it, and whatever it gave up
// itself for a shift that has since been undone.
pub spec fn Ledger.given_up_for(self, shelter: Size, given_up: [Int]) -> Int {
  payments_to(@debts, given_up, shelter, @debts.size)
    + max(given_up[shelter] - @owed_by[shelter], 0)
}

pub spec fn Ledger.is_only_debtor(self, from: Size, to: Size) -> Bool {
  every debt in @debts { debt.to != to or debt.from == from }
}

// A shelter that has one debtor gets no other by a payment, and is owed no more than that one owes.
pub proof fn keeps_only_debtor(
  before: Ledger,
  after: Ledger,
  given_up: [Int],
  from: Size,
  to: Size,
) {
  require given_up.size == before.owed_by.size, from < given_up.size, to < given_up.size
  require after.is_paid_from(before, given_up), before.is_only_debtor(from, to)
  claim after.is_only_debtor(from, to)
  claim after.owed_to[to] <= after.owed_by[from]
}

// Nor does it get another by other shelters' shifts.
pub proof fn same_only_debtor(before: Ledger, after: Ledger, from: Size, to: Size) {
  require to < before.owed_by.size == after.owed_by.size
  require after.is_same_for(to, before), before.is_only_debtor(from, to)
  claim after.is_only_debtor(from, to)

  prove every debt in after.debts { debt.to != to or debt.from == from }
}
