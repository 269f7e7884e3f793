// How a test reads the rows of a timeline. It goes by the printed text alone.

pub data Bounds { low: Int, high: Int }

pub data ReaderCells {
  range: Bounds?,     // None if the reader is down.
  shares: List<Int>,  // By shelter.
}

pub data Row {
  tick: Int,
  true_count: Int,
  readers: List<ReaderCells>,
  pending: List<Int>,  // By shelter.
  events: List<Text>,  // The step comes first, if the row has one.
}

// Leaves out the header, the lists and the totals.
pub fn rows_of(output: Str) -> List<Row> {
  lines = output.lines()
  readers = lines[0].count("±")
  lines.filter(line => line[0].is_digit()).map(line => read_row(line, readers))
}

// The first row that begins with this event.
pub fn row_with(output: Str, event: Str) -> Row {
  rows_of(output).first_where(row => row.events[0] == event) else panic("no such row")
}

pub fn number(text: Str) -> Int {
  text.to_int() else panic("the output should have a number here")
}

fn read_row(line: Str, readers: Size) -> Row {
  cells = line.split_text("  ").map(cell => cell.trim()).filter(cell => not cell.is_empty())
  [tick, true_count, .., pending, events] = cells else panic("that isn't a row")
  expect cells.size == 4 + 2 * readers
  Row {
    tick: number(tick),
    true_count: number(true_count),
    readers: cells[2..cells.size - 2].chunks(2).map(pair => read_reader(pair[0], pair[1])),
    pending: by_shelter(pending),
    events: events.split_text("; ").map(event => "{event}"),
  }
}

fn read_reader(range: Str, shares: Str) -> ReaderCells {
  if range == "down" {
    return ReaderCells { range: none, shares: by_shelter(shares) }
  }

  (low, some(high)) = range.cut_text("..") else panic("that isn't a range")
  ReaderCells { range: Bounds { low: number(low), high: number(high) }, shares: by_shelter(shares) }
}

fn by_shelter(cell: Str) -> List<Int> { cell.split('/').map(each => number(each)) }

// Checks the rules in every row of a run that ends by settling.
pub fn expect_rules_hold(output: Str, tolerances: [Int]) {
  rows = rows_of(output)
  expect rows.size >= 4
  for row in rows {
    for reader, tolerance in tolerances {
      expect row.readers[reader].shares.sum() <= tolerance
      if row.readers[reader].range is some(range) {
        expect range.low <= row.true_count <= range.high
        expect range.high - range.low <= 2 * tolerance
      }
    }
  }

  freed = rows.sum(row => beds_freed_by(row.events[0]))
  expect rows[rows.size - 1].true_count == rows[0].true_count + freed
  expect output.ends_with(" 0 pending\n")
}

// A recount's difference, or the departures that weren't refused. Arrivals make it negative.
fn beds_freed_by(event: Str) -> Int {
  note = event.cut('(').1 else ""
  match event.words().list() {
    ["recount", .., "fewer)"] => -number(note.cut(' ').0)
    ["recount", .., "more)"] => number(note.cut(' ').0)
    [people, kind, "at", ..] => {
      recorded = number(people) - (if note == "" { 0 } else { number(note.cut(' ').0) })
      if kind.starts_with("arrival") { -recorded } else { recorded }
    }
    else => 0
  }
}

test "a row is read into its cells and events" {
  output = """
    tick  true  county ±8  shares  state ±20  shares  pending  event
      pending at north: 3 arrivals
    10001  44    40..56     7/1     down       10/10   3/0      9 arrivals at north; north accepts 6
    """
  expect rows_of(output) == [
    Row {
      tick: 10001,
      true_count: 44,
      readers: [
        ReaderCells { range: Bounds { low: 40, high: 56 }, shares: [7, 1] },
        ReaderCells { range: none, shares: [10, 10] },
      ],
      pending: [3, 0],
      events: ["9 arrivals at north", "north accepts 6"],
    },
  ]
}
