// Shows a region as text: the rows of its timeline, what's pending, lent or owed, and its totals.
// The words in a row's event column come from events.stet.
import unicode
import ./events { Move, counted }
import ./reader { Reader }
import ./region { Region }
import ./scenario { Setup }

type Column { title: Text, width: Int }

fn column(title: Str, widest_cell: Str) -> Column {
  Column { title, width: max(unicode.display_width(title), widest_cell.size) }
}

// The widths are fixed at the start, so that each row can be printed as soon as it's known.
pub type Timeline { columns: List<Column> }

pub fn Timeline.new(setup: Setup) -> Timeline {
  beds = setup.shelters.sum(shelter => Int(shelter.register.capacity))
  var columns: List<Column> = [column("tick", "9999"), column("true", "{beds}")]
  for reader in setup.readers {
    columns.push(column("{reader.name} ±{reader.tolerance}", "{beds}..{beds}"))
    columns.push(column("shares", by_shelter(setup.shelters.map(_ => Int(reader.tolerance)))))
  }

  columns.push(
    column("pending", by_shelter(setup.shelters.map(shelter => Int(shelter.register.capacity))))
  )
  Timeline { columns }
}

fn by_shelter(numbers: [Int]) -> Text { numbers.map(number => "{number}").join("/") }

fn Timeline.line(self, cells: [Text], event: Str) -> Text {
  var line = ""
  for at, cell in cells { line.add(unicode.pad_end(cell, @columns[at].width) + "  ") }
  line.add(event)
  line.trim_end()
}

pub fn Timeline.header(self) -> Text { @line(@columns.map(each => each.title), "event") }

pub fn Timeline.row(self, region: Region, event: Str) -> Text {
  @line(["{region.network.now}"] + figures(region), event)
}

// A row's cells, between its tick and its event.
fn figures(region: Region) -> List<Text> {
  claim result.size == 2 + 2 * region.readers.size and result[0] == "{region.true_count()}"

  // The range on display is the one that's proved to hold the true count.
  claim every at, reader in region.readers {
    range = region.range(at)
    result[1 + 2 * at] == if reader.is_up { "{range.low}..{range.high}" } else { "down" }
  }

  claim every at in 0..region.readers.size {
    result[2 + 2 * at] == by_shelter(held_shares(region, at))
  }

  claim result[result.size - 1] == by_shelter(pending_counts(region))

  var cells: List<Text> = ["{region.true_count()}"]
  for at, reader in region.readers {
    range = region.range(at)
    cells.push(if reader.is_up { "{range.low}..{range.high}" } else { "down" })
    cells.push(by_shelter(held_shares(region, at)))
  }

  cells.push(by_shelter(pending_counts(region)))
  cells
}

fn held_shares(region: Region, reader: Size) -> List<Int> {
  // Recalled share is shown until it has been given up.
  claim result.size == region.shelters.size and every at, shelter in region.shelters {
    result[at] == shelter.shares[reader].terms.granted - shelter.shares[reader].released
  }

  region.shelters.map(shelter => shelter.shares[reader].held())
}

fn pending_counts(region: Region) -> List<Int> {
  // No change that's waiting is left out.
  claim result.size == region.shelters.size and every at, shelter in region.shelters {
    shelter.accepted + result[at] == shelter.register.changes.size
  }

  region.shelters.map(shelter => Int(shelter.pending().size))
}

// A line for each shelter that has pending changes, which lists them oldest first.
pub fn pending_lists(setup: Setup, region: Region) -> List<Text> {
  var lines = List<Text>()
  for at, shelter in region.shelters {
    runs = shelter.pending().chunks_by(change => change).map(run => counted(run[0], run.size))
    if runs.size > 0 {
      lines.push("  pending at {setup.shelters[at].name}: {runs.join(", ")}")
    }
  }

  if lines.is_empty() { ["  nothing is pending"] } else { lines }
}

// A line for each loan, by reader and then oldest first.
pub fn open_loans(setup: Setup, region: Region) -> List<Text> {
  move_lines(setup, region, "lent", reader => {
    reader.loans.open.map(loan => Move { beds: loan.beds, from: loan.lender, to: loan.borrower })
  })
}

// A line for all that one shelter still owes another, by reader, giver and receiver.
pub fn awaited_shares(setup: Setup, region: Region) -> List<Text> {
  move_lines(setup, region, "awaited", reader => {
    reader.ledger.totals().map(debt => Move { beds: debt.beds, from: debt.from, to: debt.to })
  })
}

fn move_lines(
  setup: Setup,
  region: Region,
  verb: Str,
  moves_of: fn(Reader) -> List<Move>,
) -> List<Text> {
  var lines = List<Text>()
  for at, reader in region.readers {
    for move in moves_of(reader) {
      lines.push("  {verb} by {setup.readers[at].name}: {move.words(setup)}")
    }
  }

  lines
}

pub fn totals(region: Region) -> List<Text> {
  recorded = region.shelters.sum(shelter => shelter.register.changes.size)
  accepted = region.shelters.sum(shelter => Int(shelter.accepted))
  pending = region.shelters.sum(shelter => shelter.pending().size)
  traffic = region.network.traffic
  [
    "messages: {traffic.sent} sent, {traffic.repeated} repeated, {traffic.lost} lost",
    "changes: {recorded} recorded, {accepted} accepted, {pending} pending",
  ]
}
