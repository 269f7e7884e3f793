// The rules that a shelter's node follows. What it hears waits in memory, and has no effect until
// `save` writes it to disk. It accepts changes and reports only by what's on disk.
import ./messages { Report, Terms }
import ./register { Beds, Change, Register, net_effect, never_turns_back }

// A shelter's part of one reader's tolerance.
pub data Share { terms: Terms, released: Size = 0 }

// The share that the shelter has yet to give up. It's above the allowance while some of what was
// recalled is still in use.
pub fn Share.held(self) -> Int { @terms.granted - @released }

// The share that's in use right now, which is a bed for each charged change that isn't cleared.
pub fn Share.in_use(self, charged_changes: Size) -> Int { charged_changes - @terms.cleared_changes }

// What the shelter's `charged_changes` will be when the allowance is used up.
pub fn Share.ceiling(self) -> Int { @terms.cleared_changes + @terms.allowance() }

pub spec fn Share.covers(self, charged_changes: Size) -> Bool {
  @in_use(charged_changes) <= @held() and @released <= @terms.recalled
}

// Whether no more of the allowance is left than is in use, or the reader may not know of all that
// was given up.
pub spec fn Share.calls_for_push(self, charged_changes: Int) -> Bool {
  in_use = charged_changes - @terms.cleared_changes
  @terms.granted - @terms.recalled - in_use <= in_use or @released > @terms.reclaimed
}

// Takes up newer terms, and gives up as much of what they recall as isn't in use.
fn Share.renewed(self, terms: Terms, charged_changes: Size) -> Share {
  unused = terms.granted - (charged_changes - terms.cleared_changes)
  Share { terms, released: max(@released, min(terms.recalled, unused)) }
}

pub type Shelter {
  pub readonly register: Register,

  // On disk. The register's first `accepted` changes are accepted, and the rest are pending.
  pub readonly accepted: Size,
  // How many accepted ones were in no stretch, and so used share.
  pub readonly charged_changes: Size,
  pub readonly free: Beds,
  pub readonly shares: List<Share>,  // By reader.

  // In memory.
  pub readonly heard: List<Terms>,  // By reader.
  pub readonly is_up: Bool,
}
  claim @accepted <= @register.changes.size and @heard.size == @shares.size
  claim @free == @register.opening_free + net_effect(@register.changes[..@accepted])
  claim every share in @shares { share.covers(@charged_changes) }
  claim every reader, share in @shares { share.terms.precedes(@heard[reader]) }
  // While it's down, it knows only what's on its disk.
  claim @is_up or every reader, share in @shares { @heard[reader] == share.terms }

pub spec fn Shelter.has_disk_of(self, other: Shelter) -> Bool {
  @accepted == other.accepted
    and @charged_changes == other.charged_changes
    and @free == other.free
    and @shares == other.shares
}

// `terms` has each reader's opening terms.
pub fn Shelter.new(take register: Register, terms: [Terms]) -> Shelter {
  free = register.opening_free
  shares = terms.map(opening => Share { terms: opening })
  Shelter { register, accepted: 0, charged_changes: 0, free, shares, heard: terms, is_up: true }
}

pub fn Shelter.pending(self) -> [Change] {
  // Each recorded change is either accepted or in this list.
  claim @register.changes[..@accepted] + result == @register.changes

  @register.changes[@accepted..]
}

// Adds a change to the end of the pending list, even while the node is down. Returns false if the
// register refuses it.
pub fn Shelter.record(edit self, change: Change) -> Bool {
  claim result == ((old @register).room_for(change) > 0)
  claim @register.changes
    == if result { old @register.changes + [change] } else { old @register.changes }
  claim @register.capacity == old @register.capacity
  claim @register.opening_free == old @register.opening_free
  claim @accepted == old @accepted and @free == old @free
  claim @shares == old @shares and @heard == old @heard

  @register.record(change)
}

pub fn Shelter.recount(edit self, free: Beds) { @register.recount(free) }

pub fn Shelter.hear(edit self, reader: Size, terms: Terms) {
  if @is_up { @heard[reader] = @heard[reader].merged(terms) }
}

// One atomic write, which takes up the terms that were heard, gives up recalled share, and accepts
// the pending changes that every reader has room for. A stretch needs no room.
pub fn Shelter.save(edit self) {
  claim @register == old @register
  claim if @is_up { @is_saved_from(old self) } else { identical(self, old self) }
  claim @only_nears_figure(old self)

  // Every report that it has already sent still bounds its count.
  claim every reader in 0..@shares.size { (old self).report(reader).precedes(@report(reader)) }

  // No new change uses share that has been recalled.
  claim @charged_changes == old @charged_changes or every share in @shares {
    @charged_changes - share.terms.cleared_changes <= share.terms.granted - share.terms.recalled
  }

  // It uses just the share that the changes it accepts were going to need.
  claim @charged_changes + @share_needed() == old @charged_changes + (old self).share_needed()

  if not @is_up { return }
  for reader in 0..@shares.size {
    @shares[reader] = @shares[reader].renewed(@heard[reader], @charged_changes)
  }

  @accepted = @register.stretch_end(@accepted, @free)
  while @accepted < @register.changes.size
      and @shares.all(share => @charged_changes < share.ceiling()) {
    invariant @has_no_stretch()
    invariant @charged_changes + @share_needed() == old @charged_changes + (old self).share_needed()
    invariant 0 <= @charged_changes - old @charged_changes <= @accepted - old @accepted
    invariant @only_nears_figure(old self)

    proof if @accepted < @register.recount_position {
      never_turns_back(@register, @accepted, @register.recount_position)
    }

    @free += @register.changes[@accepted].effect
    @charged_changes += 1
    @accepted = @register.stretch_end(@accepted + 1, @free)
  }
}

// Until it gets past its latest recount, a shelter's part of the true count moves only toward that
// figure, and never beyond it.
pub spec fn Shelter.only_nears_figure(self, before: Shelter) -> Bool {
  figure = @register.figure
  @accepted > @register.recount_position
    or min(before.free, figure) <= @free <= max(before.free, figure)
}

// The pending changes need a bed of share for each bed between the count and the latest recount's
// figure, however they get there, and one for each change after that recount.
spec fn Shelter.share_needed(self) -> Int {
  to_figure = if @accepted < @register.recount_position {
    (@register.figure - @free).abs()
  } else {
    0
  }

  to_figure + @register.changes.size - max(@accepted, @register.recount_position)
}

// A running shelter's save puts nothing off. It takes up all that it has heard, gives up all the
// recalled share that isn't in use, and accepts all that it can.
pub spec fn Shelter.is_saved_from(self, before: Shelter) -> Bool {
  @heard == before.heard
    and 0 <= @charged_changes - before.charged_changes <= @accepted - before.accepted
    and (every reader, share in @shares {
      Terms { cleared_changes, granted, recalled, .. } = share.terms
      in_use = before.charged_changes - cleared_changes
      share.terms == @heard[reader] and share.released >= min(recalled, granted - in_use)
    })
    and @can_accept_no_more()
}

// Nothing is pending, or else no stretch comes next and some reader's allowance is used up.
pub spec fn Shelter.can_accept_no_more(self) -> Bool {
  @accepted == @register.changes.size
    or (@has_no_stretch() and any share in @shares {
      @charged_changes - share.terms.cleared_changes >= share.terms.granted - share.terms.recalled
    })
}

spec fn Shelter.has_no_stretch(self) -> Bool {
  every end in @accepted + 1..=@register.recount_position {
    not @register.is_stretch(@accepted, end)
  }
}

pub fn Shelter.report(self, reader: Size) -> Report {
  share = @shares[reader]
  Report {
    recorded: @register.changes.size,
    accepted: @accepted,
    charged_changes: @charged_changes,
    free: @free,
    granted: share.terms.granted,
    released: share.released,
  }
}

// A shelter pushes once half of an allowance is in use, so that the acknowledgment can be on its
// way while it uses the rest. It also pushes until the reader knows of all that it has given up.
pub fn Shelter.must_push(self, reader: Size) -> Bool {
  claim result == @shares[reader].calls_for_push(@charged_changes)

  share = @shares[reader]
  2 * share.in_use(@charged_changes) >= share.terms.allowance()
    or share.released > share.terms.reclaimed
}

pub fn Shelter.crash(edit self) {
  @heard = @shares.map(share => share.terms)
  @is_up = false
}

pub fn Shelter.restart(edit self) { @is_up = true }
