// What a shelter and a reader tell each other. Each message has running totals, and not the
// difference from the one before, so it's harmless to lose it, repeat it or deliver it late.
//
// A shelter charges each change that it accepts to its share, unless the change is in a stretch.
// The reader clears that charge by acknowledging the change. Both totals only grow, and the
// difference between them is the share that's in use right now.
import ./register { Beds }

// From a shelter to a reader.
pub data Report {
  recorded: Size,         // How many changes are in the shelter's register.
  accepted: Size,         // How many of them it has accepted.
  charged_changes: Size,  // How many of those it has charged to its share.
  free: Beds,             // Its free beds after the accepted changes.
  granted: Size,          // All the share that it has ever received.
  released: Size,         // All the share that it has ever given up.
}

pub fn Report.pending(self) -> Int { @recorded - @accepted }

// From a reader to a shelter.
pub data Terms {
  acknowledged: Size,     // How many of the shelter's changes the reader has saved.
  cleared_changes: Size,  // How many of those had been charged to its share.
  granted: Size,          // All the share that the reader has ever given it.
  recalled: Size,         // All the share that the reader has ever asked for back.
  reclaimed: Size,        // How much of that it knows was given up.
}

// The share that the reader lets the shelter use for new changes.
pub fn Terms.allowance(self) -> Int { @granted - @recalled }

// Combines two of a shelter's reports, whichever was sent first. `free` goes up and down, so it has
// to come from the later one. Only a charged change moves it, since a stretch leaves it where it
// was. So the report with more of those is the later, and if they have as many, they agree on
// `free`.
pub fn Report.merged(self, other: Report) -> Report {
  latest = if other.charged_changes > @charged_changes { other } else { self }
  Report {
    ..latest,
    recorded: max(@recorded, other.recorded),
    accepted: max(@accepted, other.accepted),
    granted: max(@granted, other.granted),
    released: max(@released, other.released),
  }
}

pub fn Terms.merged(self, other: Terms) -> Terms {
  Terms {
    acknowledged: max(@acknowledged, other.acknowledged),
    cleared_changes: max(@cleared_changes, other.cleared_changes),
    granted: max(@granted, other.granted),
    recalled: max(@recalled, other.recalled),
    reclaimed: max(@reclaimed, other.reclaimed),
  }
}

// Whether a shelter that now reports `later` could have sent this. Its count has since moved by at
// most a bed for each change that was charged.
pub spec fn Report.precedes(self, later: Report) -> Bool {
  between = later.charged_changes - @charged_changes
  -between <= later.free - @free <= between
    and between <= later.accepted - @accepted
    and @accepted <= @recorded <= later.recorded
    and @granted <= later.granted
    and @released <= later.released
}

pub spec fn Report.is_as_new_as(self, other: Report) -> Bool {
  @recorded >= other.recorded
    and @accepted >= other.accepted
    and @charged_changes >= other.charged_changes
    and @granted >= other.granted
    and @released >= other.released
}

// Whether a reader that now offers `later` could have sent this.
pub spec fn Terms.precedes(self, later: Terms) -> Bool {
  @acknowledged <= later.acknowledged
    and @cleared_changes <= later.cleared_changes
    and @granted <= later.granted
    and @recalled <= later.recalled
    and @reclaimed <= later.reclaimed
}

// Whether a shelter that now reports this has share in use only for unacknowledged changes.
pub spec fn Terms.clear_all_acknowledged(self, report: Report) -> Bool {
  report.charged_changes - @cleared_changes <= report.accepted - @acknowledged
}
