# Bed counts within a margin

Shelters accept arrivals on their own, but limit how much they keep unreported. So each reader of
the regional count of free beds knows how wrong its copy can be. `beds` runs these nodes on a
simulated network, with losses, crashes and shifting shares, and prints each reader's range beside
the true count.

    stet build                          # writes tmp/main
    tmp/main run examples/storm.txt     # plays a script
    tmp/main random                     # makes up a run; see random --help
    tmp/main random --lend              # the same run, with every reader lending
    tmp/main random --seed 7 --shelters 4 --tolerance 8 --tolerance 40 --loss 50

Here are some rows from the first. examples/storm.out has them all.

    tick  true  county ±8  shares  state ±20  shares  pending  event
    3     48    40..56     4/4     30..70     10/10   0/0      north is cut off from every reader
    3     44    40..56     4/4     30..70     10/10   12/0     16 arrivals at north; north accepts 4
    3     44    40..56     4/4     30..70     10/10   13/0     1 departure at north
      pending at north: 12 arrivals, 1 departure
    9     36    32..48     4/1     22..62     10/10   5/0      north accepts 4; south gives up 3 to county
    13    33    25..41     7/1     13..53     10/10   0/0      end

`true` is the free beds, by the changes accepted so far. `shares` and `pending` have a number for
each shelter: the share that it holds of that reader's tolerance, and its changes that are waiting.

## A busload
In examples/busload.txt, 150 people come to one of 12 shelters. Without its `lend county on`, the
last of them is accepted in tick 149.

    tick  true  county ±24  shares                               pending                    event
    0     253   231..277    2/2/2/2/2/2/2/2/2/2/2/2              148/0/0/0/0/0/0/0/0/0/0/0  150 arrivals at arena; arena accepts 2
    3     251   229..277    2/2/2/2/2/2/2/2/2/2/2/2              146/0/0/0/0/0/0/0/0/0/0/0  arena accepts 2
    5     249   227..275    2/2/2/2/2/2/2/2/2/2/2/2              144/0/0/0/0/0/0/0/0/0/0/0  arena accepts 2
    149   105   83..131     2/2/2/2/2/2/2/2/2/2/2/2              0/0/0/0/0/0/0/0/0/0/0/0    arena accepts 2

With it, each idle shelter lends half of its share, and that takes 27 ticks. The share then goes back.

    tick  true  county ±24  shares                               pending                    event
    0     253   231..277    2/2/2/2/2/2/2/2/2/2/2/2              148/0/0/0/0/0/0/0/0/0/0/0  150 arrivals at arena; arena accepts 2
    2     253   229..277    2/2/2/2/2/2/2/2/2/2/2/2              148/0/0/0/0/0/0/0/0/0/0/0  county updates; county lends 1 from hall1 to arena; …
    5     238   227..266    13/1/1/1/1/1/1/1/1/1/1/1             133/0/0/0/0/0/0/0/0/0/0/0  arena gains 11 from county; arena accepts 13
    7     225   214..262    13/1/1/1/1/1/1/1/1/1/1/1             120/0/0/0/0/0/0/0/0/0/0/0  arena accepts 13
    27    105   84..132     13/1/1/1/1/1/1/1/1/1/1/1             0/0/0/0/0/0/0/0/0/0/0/0    arena accepts 3
    31    105   81..129     13/1/1/1/1/1/1/1/1/1/1/1             0/0/0/0/0/0/0/0/0/0/0/0    county updates; county returns 1 from arena to hall1; …
    34    105   81..129     2/2/2/2/2/2/2/2/2/2/2/2              0/0/0/0/0/0/0/0/0/0/0/0    hall1 gains 1 from county; hall2 gains 1 from county; …

## How it works
- **A shelter** (src/shelter.stet) accepts a change only if its unacknowledged changes, apart from
  stretches, will still fit in its share of every reader's tolerance. It pushes a report once half of
  a share is in use.
- **A recount** sets the desk's register to the figure that staff counted, by an arrival for each bed
  fewer or a departure for each bed more. Those wait their turn, so `true` moves in the same row as
  far as the shares allow, and the rest is pending.
- **A stretch** starts at the front of a pending list, has as many arrivals as departures, and has
  nothing recorded after that shelter's latest recount, even one with no change. In every save, a
  shelter accepts the longest stretch all together, first and again after each other change. It moves
  no count, so it uses no share, brings no push nearer and holds up no recall. The usual reports carry
  it. So a mistyped recount goes no further once it's corrected.
- **A reader** (src/reader.stet) saves a report before it acknowledges it. Its range is the counts
  that it has saved, give or take the share that each shelter may be holding.
- **To shift a share,** the reader recalls it. The shelter waits until it's out of use, saves that
  it has given it up, and reports that. Only then does the reader grant it to another.
- **Shifts that overlap** (src/ledger.stet) are finished separately. The reader saves who owes what
  to whom, and what a shelter gives up pays its own debts, oldest first, a part at a time if need be.
- **In a chain, a giver first passes on share that it's still owed,** and owes only the rest itself.
  If north still owes south 2, a shift of 3 from south to east leaves north owing east 2, and south
  owing east 1. What the new receiver itself owes the giver goes first, and is simply canceled. Then
  the newest goes first. A recall is never taken back, so a shelter may give up share for a shift
  that has been undone, and then gains it again.
- **With lending on** (src/loans.stet), a shelter is busy if its newest report shows changes pending,
  and otherwise idle. In each tick, just before it saves, the reader ends each loan whose borrower is
  idle or whose lender is busy. It then serves the busy shelters, longest queue first. Each needs its
  pending count, less twice its own share, less what it has borrowed. The idle ones lend that in
  script order, each up to half of its own share. A loan is a shift, and its end is a shift back.
- **A shelter's own share** comes from the opening division and `shift` steps alone. A `shift` step
  goes by that, and first ends the loans that its giver has made.
- **Share that's still owed** for a shift, a loan or a loan's end is listed until the reader has saved
  that it was given up, as in `awaited by county: 4 from c to a`. There's one total for each reader,
  giver and receiver, sorted by those in script order, even if the reader is down. Share recalled for
  a shift that has been undone is owed to nobody, and gets no line.
- **Messages** (src/messages.stet) hold running totals, so they can be lost, repeated or reordered.

## Limits
- A shelter goes by its smallest share, so every reader that holds it back has to lend.
- A borrower that's cut off keeps its loans, which can double a lender's wait. In a chain, a lender may
  wait on a third shelter.
- One reader that's down ends up stalling every shelter.
- Ending 100,000 loans at once takes seconds.

## Scripts
A script lists its shelters, then its readers, and then its steps. `#` starts a comment. A mistake
is reported before anything runs, with exit code 2.

| Line | Meaning |
|-|-|
| `shelter north 30 of 40` | A shelter with 30 of its 40 beds free |
| `reader county 8` | A reader whose count may be off by 8 beds, divided evenly among the shelters |
| `arrive north 3`, `leave north 1` | People take beds or free them |
| `recount north 27` | Staff count 27 free beds, which may be from 0 to all of the shelter's beds. Each bed of difference from the desk's register is a change |
| `shift county 2 from south to north` | Begin to move some share. It's a mistake to name the same shelter twice |
| `lend county on`, `lend county off` | Start or stop lending. It starts off. Once it's off, the next tick ends every loan |
| `cut north`, `mend north` | Cut or mend all of a shelter's links, or one, as in `cut north county` |
| `crash north`, `restart north` | Any node can crash, which loses what it has heard but not saved. It's silent until it restarts |
| `loss 30`, `repeats 10` | The percentage of messages to lose, or to send twice. Both start at 0 |
| `delay 4` | Messages take from 1 to 4 ticks. It starts at 1 |
| `tick`, `tick 5` | In each tick the nodes save, then send, and then hear |
| `show` | Print the pending lists, the loans and then the share that's awaited, as the end of a run does |
| `settle` | End all outages, make the network perfect, and tick until everyone has caught up, no loan is left and no share is owed |

## What's proved
These hold for any number of nodes, and any order of changes, shifts, loans, saves, crashes and
messages. Most of their claims are in src/region.stet and src/reader.stet.
- The true count is within every reader's range. That count leaves out pending changes, so the beds
  that are free by the desks' registers may be outside it.
- A row's cells hold that count, those ranges, each share that's held and the length of each pending
  list.
- A range reaches no further than the tolerance from its reader's count. It's never below zero, or
  above the region's beds.
- The shares on the shelters' disks never add up to more than the tolerance, and no shelter has more
  share in use than it holds. Share that it has given up comes back only by a new grant, and a reader
  never hears that it's given up before that's saved. Once a shelter has saved a recall, no new change
  uses that share.
- From a recount until all the changes up to it are accepted, that shelter's part of `true` never
  moves away from the latest figure, or past it. Those changes use a bed of share for each bed that
  the count moves, so a stretch uses none. Each later change uses one.
- Only a full shelter refuses an arrival, and only an empty one refuses a departure, even during
  a crash.
- No recorded change is discarded, repeated or reordered, and what's accepted stays accepted.
- The shelters' own shares always add up to the tolerance. Lending never changes them. Only a `shift`
  step does, by just what was asked.
- A `shift` step is refused only if the reader is down or it would leave the giver none of its own
  share, and then it changes nothing. Otherwise it ends the loans that its giver has made, and no
  others.
- No shelter ever has more than half of its own share lent out. A loan stops counting when the reader
  ends it, though its share may not be back yet.
- After each tick, a running reader has loans only from idle shelters to busy ones, by the reports
  that it has just saved, and none if lending is off.
- With lending on, the rule for loans ends none from an idle shelter to a busy one. Its new loans give
  each busy shelter just what it needs, as far as the idle ones can spare it. That a reader follows
  this rule in every tick is only tested.
- A shelter is granted just the share that was given up for it, in the save in which the reader learns
  of that. Share that a giver gives up pays only its own debts, oldest first, and any that's left over
  goes back to it.
- If a shift's giver has lent nothing and is owed nothing, the shift becomes the newest debt, from
  that giver to its receiver. In a chain, a giver passes on only what it's owed once its loans have
  ended, and only to the shift's receiver.
- A reader's totals of awaited share have all that each shelter owes each other one, and nothing else.
  They're in order, with one for each giver and receiver. Printing them is only tested.
- A reader that restarts has a message to send to every shelter that has missed a recall or a grant.
- A crash or a restart leaves every disk, and every other node, as it was. That includes a reader's
  debts and loans, their order, and whether it's lending.
- From its crash until its restart, a shelter or reader sends nothing, hears nothing and saves
  nothing. Only the desk's register changes.

These are about the command's steps and ticks (src/steps.stet, src/schedule.stet and
src/settling.stet), from any state.
- Once it has been read, a step acts on just the nodes, links or setting that it names, with the
  numbers that it gives. A crash saves nothing. Each reader keeps the tolerance that it was given.
- After a recount, the desk's register has just that many free beds, and later arrivals and
  departures find the shelter full or empty by that figure.
- A recount adds one change for each bed of difference, so the same recount twice in a row adds none
  the second time. A running shelter then saves. If that leaves nothing pending, its part of `true` is
  the figure at once. Otherwise the rest waits its turn.
- Whatever else is down or cut off, two running nodes whose link loses and delays nothing hear each
  other's pushes, answers, recalls and grants in the tick in which they're due.
- A shift's receiver holds all of its own share after four ticks in a row, whatever state the other
  shelters are in. That's proved when all of the following hold. Other shifts are only proved to be
  complete after `settle`.
  - The giver, the receiver and the reader are running, and their links lose and delay nothing.
  - The giver has no change pending or unacknowledged.
  - The receiver is owed share by that giver alone, and has none to give up itself.
  - Neither shelter lends or borrows meanwhile.
- After each tick, and after people come or go there or it has a recount, a running shelter has a
  change pending only if it has used all that some reader allows it, and no stretch is left.
- A running shelter pushes in every tick that finds at least half of a share in use, and in every
  tenth tick. A group that comes between two ticks can use all of a share first, but never more.
- `settle` takes at most 15 ticks, plus two for each change in the longest pending list, plus ten if
  any reader has lending on. By then every change is accepted and acknowledged, no loan is left,
  no share is owed, each shelter holds just its own share, and every reader's count is the true one.

The proofs are about the simulated world. There, a save is atomic, disks and the desks' registers
survive a crash, and messages are never corrupted. Catching up is only proved once every node is
running and the network loses and delays nothing. No proof rules out a panic, since indexes and
overflow are checked at run time.

## What's only tested
- Changes and shifts get through while losses and crashes go on.
- Which debts a giver in a chain passes on first, and that they keep their turn to be paid.
- In every tick, a reader makes and keeps just the loans that the rule for loans calls for.
- The order in which loans end, busy shelters are served and idle ones lend, and which debts a loan or
  its end adds or passes on.
- An acknowledgment frees just the share that its changes used, even with stretches among them.
- A late report never changes the pending count that a reader goes by.
- A shift still takes four ticks if other shelters' shifts and outages begin in the middle of it.
- Running nodes send no more messages than they should, in `settle` or at any other time.
- A tolerance is divided evenly at the start.
- The network loses, repeats and delays messages as it's set to.
- Scripts and options are read correctly, a run starts with the beds that they give, and their steps
  are played in order.
- The rest of what's printed: the header, when there's a row, how its cells are laid out, its event,
  the pending lists, the loans, the awaited share and the totals.
