# Notes
README.md explains the words that are used here.

## Rules that must always hold
1. The true count of free beds, by the changes accepted so far, is within every range on display.
2. No range reaches further from its reader's count than that reader's tolerance.
3. A shelter gains only share that another has durably given up for it, directly or along a chain of
   shifts. So whoever crashes, the shares never add up to more than the tolerance.
4. Only a full or an empty shelter refuses a change. One that doesn't fit in the shelter's shares
   stays pending, and only while it has to. No change is ever discarded, counted twice or accepted
   out of turn.
5. A running shelter pushes in every tick that finds at least half of a share in use.
6. Once the outages end, everything catches up within the ticks that `settle` promises. That's 15,
   plus two for each change in the longest pending list, plus ten if any reader has lending on. By
   then every change is accepted, no loan is left, no share is owed, and each shelter holds just its
   own share. Every shift is complete, even one that a crash interrupted, and even a ring of shifts
   that changes nobody's own share, such as 2 from b to c, from a to b and from c to a.
7. A crash or a restart changes no disk. In between, that shelter or reader sends nothing, hears
   nothing and saves nothing. Only the desk's register goes on.
8. The shelters' own shares always add up to the tolerance. A shift moves just what was asked, a
   refused one moves nothing, and lending changes nobody's own share.
9. A shift between two shelters that are in no other unfinished shift of that reader never waits on
   a third shelter. Here and in rule 3, a loan and its end each count as a shift.
10. No shelter ever has more than half of its own share lent out.
11. All share that one shelter still owes another is listed.
12. After a recount, the desk's register has just that many free beds. So later arrivals and
    departures find the shelter full or empty by that figure, and the same recount twice in a row
    corrects the count only once.
13. From a recount until all the changes up to it are accepted, that shelter's part of the true count
    never moves away from the latest figure.

## Other rules
### Changes
- A group can be accepted in part. A shelter pushes only in a tick, so the rest of a group that's
  larger than a share is pending until that push is acknowledged, even with no outage.
- An unacknowledged arrival and departure don't cancel out: each uses one bed of the share, unless
  it's in a stretch. The reader may hold a report from between the two, whose acknowledgment was lost.
- Pending changes count toward full and empty, and toward a recount's difference. A change that's
  refused is never recorded.
- A running shelter saves at each `arrive`, `leave` or `recount`, even one that changes nothing.

### Crashes
- Arrivals, departures and recounts at a shelter that's down are pending until its first save after
  the restart, even if they make a stretch.
- A reader that's down displays no range, and can't begin or end a loan, or turn lending on or off.
  Its tolerance still binds the shelters, so that its range is right when it restarts.
- The network takes no notice of a crash. What a node sent beforehand can still arrive and be acted
  on. Running nodes go on sending to it, and those messages count as sent, and as lost only if the
  network loses them.
- In the tick after its restart, a reader repeats each recall and grant that no saved report
  confirms, even one that did arrive. Otherwise it repeats a lost grant in answer to that shelter's
  next report, which may wait for a tenth tick.

### Shares and loans
- Every shelter keeps a share of at least 1, so a tolerance is at least the number of shelters. If it
  doesn't divide evenly, the first shelters get the odd beds.
- A reader takes a shelter that has never reported to be idle. A change in a shelter's pending count
  doesn't make it push, so a loan may not begin or end until after a tenth tick.
- Even a `shift` of 0 ends the loans that its giver has made. A shift that ends loans is part of a
  chain with their return, so its receiver may wait on the borrower.

### Input and output
- A number of beds, people or share is at most 1,000,000, and a delay is at most 100 ticks.
- A `crash`, `restart` or `lend` step gets a row even if it changes nothing, as when the node that
  crashes is already down.
- A tick gets a row only if a range, a share or a pending list changed in it, a shelter gave up and
  gained the same share, or a loan began or ended.
- A row tells of loans after its other news, by reader and then in the order that they happened.
  The list of loans is by reader and then oldest first, and includes a reader that's down.
- Columns keep their opening widths. So a tick above 9999, or a pending count above a shelter's
  beds, can push the rest of its row to the right.
