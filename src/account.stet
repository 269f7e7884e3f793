// What a reader keeps on disk about one shelter, and the terms that follow from it.
import ./messages { Report, Terms }
import ./register { Beds }

pub data Account {
  capacity: Beds,
  report: Report,
  own_share: Size,  // What it's meant to have, by the opening division and the shifts since.
  granted: Size,
  recalled: Size = 0,
}

pub fn Account.terms(self) -> Terms {
  Terms {
    acknowledged: @report.accepted,
    cleared_changes: @report.charged_changes,
    granted: @granted,
    recalled: @recalled,
    reclaimed: @report.released,
  }
}

// The most share that the shelter may be holding. What's recalled still counts, until the shelter
// reports that it has given it up.
pub fn Account.reserved(self) -> Int { @granted - @report.released }

// A shelter can't have fewer free beds than none, or more than it has beds.
pub fn Account.low(self) -> Int { max(@report.free - @reserved(), 0) }
pub fn Account.high(self) -> Int { min(@report.free + @reserved(), @capacity) }

// Recalls the share that the shelter owes, and grants all of its target but what it's still owed.
// Returns how much it granted.
pub fn Account.approach_target(edit self, target: Int, debt: Size, awaited: Size) -> Int {
  @recalled = max(@recalled, @report.released + debt)
  kept = @reserved() - debt
  grant = target - awaited - kept
  @granted += grant
  grant
}

// Just what the shelter owes has been recalled, and nothing above its target has been granted.
pub spec fn Account.has_approached_target(self, before: Account, target: Int, debt: Int) -> Bool {
  @own_share == before.own_share
    and @recalled == max(before.recalled, @report.released + debt)
    and before.granted <= @granted <= @recalled + target
}
