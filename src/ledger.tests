import random

const north = 0
const south = 1
const east = 2
const west = 3

fn owing(beds: Size, from: Size, to: Size) -> Debt { Debt { from, to, beds } }

fn ledger_after(shifts: [(Size, Size, Size)]) -> Ledger {
  var ledger = Ledger.new(4)
  for (beds, from, to) in shifts { ledger.add_shift(beds, from, to) }
  ledger
}

test "what a shelter gives up pays only its own debts, oldest first" {
  var ledger = ledger_after([(3, north, south), (1, east, west), (2, east, south)])
  ledger.pay([0, 0, 2, 0])
  expect ledger.debts == [owing(3, north, south), owing(1, east, south)]
}

test "a shift of no beds leaves no debt" {
  expect ledger_after([(0, north, south)]) == Ledger.new(4)
}

test "a giver passes on what it's still owed, and owes only the rest" {
  expect ledger_after([(2, north, south), (3, south, east)]).debts
    == [owing(2, north, east), owing(1, south, east)]
}

test "a giver keeps what it has been owed the longest" {
  expect ledger_after([(3, north, south), (1, west, south), (2, south, east)]).debts
    == [owing(2, north, south), owing(1, north, east), owing(1, west, east)]
}

test "a shift that undoes another leaves a third shelter's shift alone" {
  expect ledger_after([(2, north, south), (2, east, south), (2, south, north)]).debts
    == [owing(2, east, south)]
}

// The model has an entry for each single bed of share that's owed, oldest first.
data OwedBed { from: Size, to: Size }

fn shift_one_bed(edit model: List<OwedBed>, from: Size, to: Size) {
  if model.find_last_where(bed => bed.from == to and bed.to == from) is some(undone) {
    _ = model.remove(undone)
  } else if model.find_last_where(bed => bed.to == from) is some(passed_on) {
    model[passed_on].to = to
  } else {
    model.push(OwedBed { from, to })
  }
}

fn give_up_one_bed(edit model: List<OwedBed>, from: Size) {
  if model.find_where(bed => bed.from == from) is some(oldest) { _ = model.remove(oldest) }
}

test "the ledger matches a model that moves one bed at a time" (seed: Int) {
  var ledger = Ledger.new(4), model = List<OwedBed>(), rng = random.new(seed)
  for _ in 0..40 {
    if rng.chance(0.75) {
      from = rng.below(4)
      to = (from + rng.between(1, 3)) % 4
      beds = rng.below(7)
      ledger.add_shift(beds, from, to)
      for _ in 0..beds { shift_one_bed(edit model, from, to) }
    } else {
      given_up = List.filled_by(4, _ => Size(rng.below(3)))
      ledger.pay(given_up)
      for from, beds in given_up {
        for _ in 0..beds { give_up_one_bed(edit model, from) }
      }
    }

    expect model == ledger.debts.flat_map(debt => {
      List.filled(debt.beds, OwedBed { from: debt.from, to: debt.to })
    })
  }
}
