# Notes

## Open questions
- **Should `settle` finish a ring of shifts, though that changes what a run without a recount
  prints?** Shifts of 2 from b to c, a to b and c to a leave a and b owing each other 2. The ticket
  says that nothing is owed after `settle`, and also that such a run prints what it did before. Both
  can't hold for a `settle` in the same tick as the ring, which took no ticks. For now the first wins,
  as rule 5 asks too. That `settle` takes four ticks, and prints their rows.

## Rules that must always hold
1. The true count of free beds, by the changes accepted so far, is within every range on display.
2. No range reaches further from its reader's count than that reader's tolerance.
3. A shelter uses a larger share only after another has durably given it up. So whoever crashes,
   the shares never add up to more than the tolerance.
4. A change that doesn't fit in the shelter's shares stays pending. No change is ever discarded,
   counted twice or accepted out of turn.
5. A change waits only while it has to. Once the outages end, every pending change is accepted and
   every shift is completed, even one that a crash interrupted, within the ticks that `settle`
   promises. That's 15, plus two for each change in the longest pending list, plus ten if any reader
   has lending on.
6. A shelter or reader that's down sends nothing, hears nothing and saves nothing. Only the desk's
   register goes on.
7. Only a full or an empty shelter refuses a change.
8. A shift moves just what was asked, and a refused one moves nothing. The shelters' own shares
   always add up to the tolerance.
9. A crash or a restart leaves every disk as it was.
10. A running shelter pushes in every tick that finds at least half of a share in use.
11. A shelter gains only share that was given up for it, directly or along a chain of shifts.
12. A shift between two shelters that are in no other unfinished shift of that reader never waits on
    a third shelter. Here and in rule 11, a loan and its end each count as a shift.
13. No shelter ever has more than half of its own share lent out.
14. Lending changes nobody's own share. After `settle`, within the same ticks as in rule 5, no loan is
    left and each shelter holds just its own share.
15. After a recount, the desk's register has just that many free beds, and later arrivals and
    departures find the shelter full or empty by that figure.
16. The same recount twice in a row corrects the count only once.
17. From a recount until all the changes up to it are accepted, that shelter's part of the true count
    never moves away from the latest figure.
18. All share that one shelter still owes another is listed, and after `settle` there is none.

## Other rules
- Every shelter keeps a share of at least 1. So a tolerance is at least the number of shelters, and
  a shift that would take the last bed of a shelter's own share is refused, whatever it has lent or
  borrowed.
- An unacknowledged arrival and departure don't cancel out: each uses one bed of the share, unless
  it's in a stretch. The reader may hold a report from between the two, whose acknowledgment was lost.
- The desk's register outlives a crash. People who come or go while a shelter's node is down are
  written there, and are pending until the node is back.
- A running shelter saves at each `arrive`, `leave` or `recount`, even one that changes nothing, as
  well as in each tick.
- A recount's difference is from the desk's register, pending changes included. It's written there
  as an arrival for each bed fewer, or a departure for each bed more, and the pending lists show it
  as those. It removes no change that's waiting.
- A recount at a shelter that's down is written in the register too. Any stretch waits for the first
  save after the restart.
- Crashing a node that's down, or restarting one that's running, gets a row and changes nothing.
- A change is one bed. So a group can be accepted in part, with the rest pending.
- An arrival at a full shelter, or a departure from an empty one, is refused on the spot and is
  never recorded. Pending changes count toward full and empty.
- A reader that's down displays no range, and can't begin a shift, begin or end a loan, or turn
  lending on or off. Its loans are still listed. Its tolerance still binds the shelters, so that its
  range is right when it restarts.
- What a node sent before it crashed still arrives or is lost as usual, and its receiver may act on
  it.
- Running nodes still send to a node that's down. Those messages count as sent, and count as lost
  only if the network loses them.
- A restarted reader takes up its unfinished shifts at the next tick. It repeats each recall and
  grant that no saved report confirms, even one that did arrive.
- A running reader repeats a lost grant in answer to that shelter's next report, which may wait for
  a tenth tick.
- A tolerance is fixed for the run, and shares move only by a shift or a loan. If a tolerance doesn't
  divide evenly, the first shelters get the odd beds.
- Once a shelter has saved a recall, it uses none of that share for new changes.
- A shelter pushes before its share is exceeded, and only in a tick. So the rest of a group that's
  larger than a share is pending until that push is acknowledged, even with no outage.
- Every tenth tick, each running shelter reports to every reader, however little has changed.
- A tick gets a row only if a range, a share or a pending list changed in it, a shelter gave up and
  gained the same share, or a loan began or ended.
- A `lend` step gets a row even if it changes nothing. `lend … off` ends no loan until the next tick.
- A reader lends by each shelter's newest report, and takes one that has never reported to be idle.
  A change in its pending count doesn't make a shelter push.
- A `shift` that isn't refused, even one of 0, first ends the loans that its giver has made. It's
  then part of a chain with their return, so its receiver may wait on the borrower.
- A row tells of loans after its other news, by reader and then in the order that they happened.
  Loans are listed after the pending lists, by reader and then oldest first.
- Columns keep their opening widths. So a tick above 9999, or a pending count above a shelter's
  beds, can push the rest of its row to the right.
- A number of beds, people or share is at most 1,000,000, and a delay is at most 100 ticks.
