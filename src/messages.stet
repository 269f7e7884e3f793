// What a shelter and a reader tell each other. Each message has running totals, and not the
// difference from the one before, so it's harmless to lose it, repeat it or deliver it late.
import ./register { Beds }

// From a shelter to a reader.
pub data Report {
  recorded: Size,  // How many changes are in the shelter's register.
  accepted: Size,  // How many of them it has accepted.
  used: Size,      // How many of those have used share, which is all but the ones in stretches.
  free: Beds,      // Its free beds after the accepted changes.
  granted: Size,   // All the share that it has ever received.
  released: Size,  // All the share that it has ever given up.
}

pub fn Report.pending(self) -> Int { @recorded - @accepted }

// From a reader to a shelter.
pub data Terms {
  acknowledged: Size,  // How many of the shelter's changes the reader has saved.
  cleared: Size,       // How many of those had used share.
  granted: Size,       // All the share that the reader has ever given it.
  recalled: Size,      // All the share that the reader has ever asked for back.
  reclaimed: Size,     // How much of that it knows was given up.
}

// The share that the reader lets the shelter use for new changes.
pub fn Terms.allowance(self) -> Int { @granted - @recalled }

// Combines two of a shelter's reports, whichever was sent first.
pub fn Report.merged(self, other: Report) -> Report {
  latest = if other.used > @used { other } else { self }
  Report {
    ..latest,
    recorded: max(@recorded, other.recorded),
    accepted: max(@accepted, other.accepted),
    granted: max(@granted, other.granted),
    released: max(@released, other.released),
  }
}

pub fn Terms.merged(self, other: Terms) -> Terms {
  Terms {
    acknowledged: max(@acknowledged, other.acknowledged),
    cleared: max(@cleared, other.cleared),
    granted: max(@granted, other.granted),
    recalled: max(@recalled, other.recalled),
    reclaimed: max(@reclaimed, other.reclaimed),
  }
}

// Whether a shelter that now reports `later` could have sent this. Its count has since moved by at
// most a bed for each change that used share.
pub spec fn Report.precedes(self, later: Report) -> Bool {
  between = later.used - @used
  -between <= later.free - @free <= between
    and between <= later.accepted - @accepted
    and @accepted <= @recorded <= later.recorded
    and @granted <= later.granted
    and @released <= later.released
}

pub spec fn Report.is_as_new_as(self, other: Report) -> Bool {
  @recorded >= other.recorded
    and @accepted >= other.accepted
    and @used >= other.used
    and @granted >= other.granted
    and @released >= other.released
}

// Whether a reader that now offers `later` could have sent this.
pub spec fn Terms.precedes(self, later: Terms) -> Bool {
  @acknowledged <= later.acknowledged
    and @cleared <= later.cleared
    and @granted <= later.granted
    and @recalled <= later.recalled
    and @reclaimed <= later.reclaimed
}

// Whether a shelter that now reports this has share in use only for unacknowledged changes.
pub spec fn Terms.clear_all_acknowledged(self, report: Report) -> Bool {
  report.used - @cleared <= report.accepted - @acknowledged
}
