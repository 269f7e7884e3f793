// All that a row's event column can say, and the words for it.
import ./network { Conditions }
import ./reader { Shift }
import ./region { Node }
import ./register { Change }
import ./scenario { Setup }

// Some share, and the two shelters that it goes between.
pub data Move { beds: Size, from: Size, to: Size }

// Shelters and readers are given by their positions in the Setup.
pub type Event =
  // A run's steps, which simulation.stet reports.
  | start
  | records(shelter: Size, change: Change, count: Int, refused: Int)
  | recounts(shelter: Size, free: Int, difference: Int)
  | shifts(reader: Size, move: Move, outcome: Shift)
  | sets_lending(reader: Size, is_on: Bool, is_done: Bool)
  | sets_cut(shelter: Size, only_reader: Size?, is_cut: Bool)
  | crashes(Node)
  | restarts(Node)
  | sets_conditions(Conditions)
  | outages_end
  | end
  // What the nodes have done, which news.stet finds.
  | gives_up(shelter: Size, beds: Int, reader: Size)
  | gains(shelter: Size, beds: Int, reader: Size)
  | accepts(shelter: Size, count: Int)
  | updates(reader: Size)
  | lends(reader: Size, move: Move)
  | returns(reader: Size, move: Move)

const refused_while_down = " (refused: the reader is down)"

// A row's whole event column.
pub fn describe(events: [Event], setup: Setup) -> Text {
  var text = ""
  for at, event in events {
    if at > 0 { text.add("; ") }
    text.add(event.words(setup))
  }

  text
}

fn Event.words(self, setup: Setup) -> Text {
  Setup { shelters, readers } = setup
  match self {
    :start => "start"
    :records(shelter, change, count, refused) =>
      "{counted(change, count)} at {shelters[shelter].name}{turned_away(change, refused)}"
    :recounts(shelter, free, difference) =>
      "recount at {shelters[shelter].name} finds {free} free ({fewer_or_more(difference)})"
    :shifts(reader, move, outcome) =>
      "{readers[reader].name} shifts {move.words(setup)}{shift_refusal(outcome)}"
    :sets_lending(reader, is_on, is_done) => {
      verb = if is_on { "starts" } else { "stops" }
      refusal = if is_done { "" } else { refused_while_down }
      "{readers[reader].name} {verb} lending{refusal}"
    }
    :sets_cut(shelter, only_reader, is_cut) => {
      state = if is_cut { "cut off from" } else { "reconnected to" }
      other_end = if only_reader is some(reader) { readers[reader].name } else { "every reader" }
      "{shelters[shelter].name} is {state} {other_end}"
    }
    :crashes(node) => "{setup.name_of(node)} crashes"
    :restarts(node) => "{setup.name_of(node)} restarts"
    :sets_conditions(Conditions { loss, repeats, max_delay }) =>
      "network: {loss}% lost, {repeats}% repeated, delay up to {max_delay}"
    :outages_end => "all outages end"
    :end => "end"
    :gives_up(shelter, beds, reader) =>
      "{shelters[shelter].name} gives up {beds} to {readers[reader].name}"
    :gains(shelter, beds, reader) =>
      "{shelters[shelter].name} gains {beds} from {readers[reader].name}"
    :accepts(shelter, count) => "{shelters[shelter].name} accepts {count}"
    :updates(reader) => "{readers[reader].name} updates"
    :lends(reader, move) => "{readers[reader].name} lends {move.words(setup)}"
    :returns(reader, move) => "{readers[reader].name} returns {move.words(setup)}"
  }
}

// The lists of loans and of awaited share use these words too.
pub fn Move.words(self, setup: Setup) -> Text {
  "{@beds} from {setup.shelters[@from].name} to {setup.shelters[@to].name}"
}

// The pending lists use these words too.
pub fn counted(change: Change, count: Int) -> Text {
  count.with_noun(change.name, "{change.name}s")
}

fn turned_away(change: Change, refused: Int) -> Text {
  if refused == 0 { return "" }
  reason = if change is :arrival { "full" } else { "empty" }
  " ({refused} refused: it's {reason})"
}

fn fewer_or_more(difference: Int) -> Text {
  if difference == 0 { return "no change" }
  if difference < 0 { "{-difference} fewer" } else { "{difference} more" }
}

table shift_refusal(outcome: Shift) -> Str {
  :begun           => ""
  :reader_is_down  => refused_while_down
  :leaves_no_share => " (refused: it would leave no share)"
}
