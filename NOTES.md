# Notes

## Open questions
- **May a shelter's share be zero?** We say no. It could accept nothing, so one reader could stall
  it for good. So a tolerance is at least the number of shelters, and a shift that would take a
  shelter's last bed of share is refused.
- **Do an unacknowledged arrival and departure cancel out?** We say no: each uses one bed of the
  share. The reader may hold a report from between the two, whose acknowledgment was lost.
- **What happens to people who come while a shelter's node is down?** We take the desk's register
  to be durable and separate from the node, like a sign-in book. They're written there, and are
  pending until the node is back.

## Rules that must always hold
1. The true count of free beds, by the changes accepted so far, is within every range on display.
2. No range reaches further from its reader's count than that reader's tolerance.
3. A shelter uses a larger share only after another has durably given it up. So whoever crashes,
   the shares never add up to more than the tolerance.
4. A change that doesn't fit in the shelter's shares stays pending. No change is ever discarded,
   counted twice or accepted out of turn.
5. A change waits only while it has to. Once the outages end, every pending change is accepted and
   every shift is completed.

## Other rules
- A change is one bed. So a group can be accepted in part, with the rest pending.
- An arrival at a full shelter, or a departure from an empty one, is refused on the spot and is
  never recorded. Pending changes count toward full and empty.
- A reader that's down displays nothing and can't begin a shift. Its tolerance still binds the
  shelters, so that its range is right when it restarts.
- A tolerance is fixed for the run, and shares move only by a shift. If a tolerance doesn't divide
  evenly, the first shelters get the odd beds.
- Once a shelter has saved a recall, it uses none of that share for new changes.
- Every tenth tick, each shelter reports to every reader, however little has changed.
- A tick gets a row only if a range, a share or a pending list changed in it.
- A number of beds, people or share is at most 1,000,000, and a delay is at most 100 ticks.
