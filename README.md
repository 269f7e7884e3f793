# Bed counts within a margin

An emergency agency can live with a slightly old count of free shelter beds, if it knows how wrong
that count could be. This program has the rules that shelters and agencies follow to keep such a
count. Its command, `beds`, plays them on a simulated network with lost messages and crashes, and
prints what each agency sees beside the truth.

## The idea
A **change** is one person taking a bed or freeing one. A shelter's desk writes each change in its
**register**. A **reader** is an agency that keeps a copy of the region's count, and its
**tolerance** is the most beds by which that copy may be wrong.

The tolerance is divided among the shelters, and each one's part is its **share**. A shelter
**accepts** a change only if the changes that a reader hasn't yet acknowledged will still fit in its
share. Otherwise the change is **pending**, and waits its turn. The **true count** is the free beds
by the accepted changes, and each reader displays a **range** that always holds it.

**A range leaves out pending changes.** People who are waiting to be counted still have their beds.
So during an outage or a rush, the beds that are really free can be outside the range, and the range
gives no sign of that. Only the pending list shows it.

## A first run
A script lists the shelters and the readers, and then says what happens to them. Time passes in
**ticks**, and on a good network a message takes one tick. In this script, ten people come to north
while it's cut off from the county. Run these commands in the project's folder.

```sh
stet build
tmp/main run - <<'END'
shelter north 30 of 40
shelter south 20 of 30
reader county 8
cut north
arrive north 10
tick 3
show
mend north
tick 6
END
```

The first builds the command as tmp/main, and the second prints this.

```text
tick  true  county ±8  shares  pending  event
0     50    42..58     4/4     0/0      start
0     50    42..58     4/4     0/0      north is cut off from every reader
0     46    42..58     4/4     6/0      10 arrivals at north; north accepts 4
  pending at north: 6 arrivals
3     46    42..58     4/4     6/0      north is reconnected to every reader
5     46    38..54     4/4     6/0      county updates
6     42    38..54     4/4     2/0      north accepts 4
7     42    34..50     4/4     2/0      county updates
8     40    34..50     4/4     0/0      north accepts 2
9     40    32..48     4/4     0/0      county updates
9     40    32..48     4/4     0/0      end
  nothing is pending
messages: 14 sent, 0 repeated, 3 lost
changes: 10 recorded, 10 accepted, 0 pending
```

In each row, `true` is the true count, and `county ±8` is the county's range. `shares` and `pending`
have a number for each shelter, which are the share that it holds and its changes that are waiting.

North accepts four of the ten arrivals, since its share is 4, and the true count falls to 46. The
other six are pending, so the range of 42..58 leaves out the 40 beds that are really free. Once the
link is mended, north reports, the county acknowledges that, and north accepts the rest in turn.

Here are some more runs to try.
- `tmp/main run examples/storm.txt` has two readers, a crash and a shift of share.
  examples/storm.out is its output.
- `tmp/main run examples/busload.txt` brings 150 people to one of 12 shelters. The other shelters
  lend it share, so the last person is accepted in tick 27. Without the line `lend county on`, that
  takes until tick 149.
- `tmp/main random` makes up a run, and `tmp/main random --lend` plays the same one with every reader
  lending. `tmp/main random --help` lists the other options.

## Scripts
`tmp/main run FILE` plays a script from a file. It lists its shelters, then its readers, and then its
steps, and `#` starts a comment. A mistake is reported before anything runs, with exit code 2.

| Line | Meaning |
|-|-|
| `shelter north 30 of 40` | North is a shelter with 30 of its 40 beds free. |
| `reader county 8` | County is a reader with a tolerance of 8 beds, which is divided evenly among the shelters. |
| `arrive north 3`, `leave north 1` | People take beds or free them. |
| `recount north 27` | Staff count 27 free beds, which may be from 0 to all of the shelter's beds. Each bed of difference from the desk's register is a change. |
| `shift county 2 from south to north` | The reader begins to move some share. It's a mistake to name the same shelter twice. |
| `lend county on`, `lend county off` | The reader starts or stops lending idle shelters' share to busy ones. Lending is off at first. Once it's off, the next tick ends every loan. |
| `cut north`, `mend north` | A shelter's links to all the readers are cut or mended. `cut north county` names just one. |
| `crash north`, `restart north` | A shelter or a reader crashes, and loses what it has heard but not saved. It's silent until it restarts. |
| `loss 30`, `repeats 10` | The network loses this percentage of messages, or sends them twice. Both start at 0. |
| `delay 4` | Messages take from 1 to 4 ticks. The delay starts at 1. |
| `tick`, `tick 5` | One tick passes, or several do. |
| `show` | The pending lists, the loans and then the share that's still owed are printed, as they are at the end of a run. |
| `settle` | All outages end, and the network becomes perfect. Ticks pass until everyone has caught up, no loan is left and no share is owed. |

## How it works
- **Each shelter and reader is a node,** with a disk that survives a crash. In each tick, the nodes
  save what they've heard, then send, and then hear. They act only on what they've saved.
- **A shelter** accepts a change only if its unacknowledged changes, apart from the stretches
  described below, will still fit in its share of every reader's tolerance. It pushes, or sends a
  report to a reader, once half of its share is in use. It also reports to every reader in every
  tenth tick.
- **A reader** saves a report before it acknowledges it. Its range is the counts that it has saved,
  give or take the share that each shelter may be holding.
- **Messages** hold running totals, so they can be lost, repeated or reordered.
- **A recount** sets the desk's register to the figure that staff counted, by an arrival for each bed
  fewer or a departure for each bed more. Those wait their turn, so `true` moves in the same row as
  far as the shares allow, and the rest is pending.
- **A stretch** starts at the front of a pending list, has as many arrivals as departures, and has
  nothing recorded after that shelter's latest recount, even one with no change. In every save, a
  shelter accepts the longest stretch all together, first and again after each other change. It moves
  no count, so it uses no share, brings no push nearer and holds up no recall. The usual reports carry
  it. So a mistyped recount goes no further once it's corrected.
- **A shift** moves share from one shelter, the giver, to another, the receiver. The reader recalls
  the share. The giver waits until it's out of use, saves that it has given it up, and reports that.
  Only then does the reader grant it to the receiver.
- **Shifts that overlap** are finished separately. The reader saves who owes what to whom, and what
  a shelter gives up pays its own debts, oldest first, a part at a time if need be.
- **In a chain of shifts, a giver first passes on share that it's still owed,** and owes only the
  rest itself. If north still owes south 2, a shift of 3 from south to east leaves north owing east
  2, and south owing east 1. What the new receiver itself owes the giver goes first, and is simply
  canceled. Then the newest goes first. A recall is never taken back, so a shelter may give up share
  for a shift that has been undone, and then gains it again.
- **A shelter's own share** comes from the opening division and `shift` steps alone. A `shift` step
  goes by that, and first ends the loans that its giver has made.
- **A loan** is a shift that a reader with lending on begins by itself, and its end is a shift back.
  A shelter is busy if its newest report shows changes pending, and otherwise idle. As it saves in
  each tick, the reader ends each loan whose borrower is idle or whose lender is busy. It then serves
  the busy shelters, longest queue first. Each needs its pending count, less twice its own share,
  less what it has borrowed. The idle ones lend that in script order, each up to half of its own
  share.
- **Share that's still owed** for a shift, a loan or a loan's end is listed until the reader has saved
  that it was given up, as in `awaited by county: 4 from c to a`. There's one total for each reader,
  giver and receiver, sorted by those in script order, even if the reader is down. Share recalled for
  a shift that has been undone is owed to nobody, and gets no line.

## Limits
- A shelter goes by its smallest share, so every reader that holds it back has to lend.
- A borrower that's cut off keeps its loans, which can double a lender's wait. In a chain, a lender may
  wait on a third shelter.
- One reader that's down ends up stalling every shelter.
- Ending 100,000 loans at once takes seconds.

## What's proved
An agency can rely on these five promises. They're proved for any number of nodes, and any order of
changes, shifts, loans, saves, crashes and messages.
1. **The true count is within every reader's range.** That count leaves out pending changes.
2. **A range reaches no further than the tolerance** from its reader's count.
3. **No share is held twice.** The shares on the shelters' disks never add up to more than the
   tolerance, and a shelter is granted only share that has been saved as given up.
4. **No change is lost.** Only a full shelter refuses an arrival, and only an empty one refuses a
   departure, even during a crash. No recorded change is discarded, repeated or reordered, and what's
   accepted stays accepted.
5. **Everything catches up once the outages end.** After `settle`, every change is accepted and every
   reader's count is the true one.

The proofs are about the simulated world. There, a save is atomic, disks and the desks' registers
survive a crash, and messages are never corrupted. Catching up is only proved once every node is
running and the network loses and delays nothing. No proof rules out a panic, since indexes and
overflow are checked at run time.

### More about the nodes
These also hold in any order of events.
- A row's cells hold the true count, each running reader's range, each share that's held and the
  length of each pending list.
- A range is never below zero, or above the region's beds.
- No shelter has more share in use than it holds. Share that it has given up comes back only by a new
  grant, and a reader never hears that it's given up before that's saved. Once a shelter has saved a
  recall, no new change uses that share.
- From a recount until all the changes up to it are accepted, that shelter's part of `true` never
  moves away from the latest figure, or past it. Those changes use a bed of share for each bed that
  the count moves, so a stretch uses none. Each later change uses one.
- The shelters' own shares always add up to the tolerance. Lending never changes them. Only a `shift`
  step does, by just what was asked.
- A `shift` step is refused only if the reader is down or it would leave the giver none of its own
  share, and then it changes nothing. Otherwise it ends the loans that its giver has made, and no
  others.
- No shelter ever has more than half of its own share lent out. A loan stops counting when the reader
  ends it, though its share may not be back yet.
- After each tick, a running reader has loans only from idle shelters to busy ones, by the reports
  that it has just saved, and none if lending is off.
- With lending on, the rule for loans ends none from an idle shelter to a busy one. Its new loans give
  each busy shelter just what it needs, as far as the idle ones can spare it. That a reader follows
  this rule in every tick is only tested.
- A shelter is granted just the share that was given up for it, in the save in which the reader learns
  of that. Share that a giver gives up pays only its own debts, oldest first, and any that's left over
  goes back to it.
- If a shift's giver has lent nothing and is owed nothing, the shift becomes the newest debt, from
  that giver to its receiver. In a chain, a giver passes on only what it's owed once its loans have
  ended, and only to the shift's receiver.
- A reader's totals of awaited share have all that each shelter owes each other one, and nothing else.
  They're in order, with one for each giver and receiver. Printing them is only tested.
- A reader that restarts has a message to send to every shelter that has missed a recall or a grant.
- A crash or a restart leaves every disk, and every other node, as it was. That includes a reader's
  debts and loans, their order, and whether it's lending.
- From its crash until its restart, a shelter or reader sends nothing, hears nothing and saves
  nothing. Only the desk's register changes.

### More about steps and ticks
These hold from any state.
- Once it has been read, a step acts on just the nodes, links or setting that it names, with the
  numbers that it gives. A crash saves nothing. Each reader keeps the tolerance that it was given.
- After a recount, the desk's register has just that many free beds, and later arrivals and
  departures find the shelter full or empty by that figure.
- A recount adds one change for each bed of difference, so the same recount twice in a row adds none
  the second time. A running shelter then saves. If that leaves nothing pending, its part of `true` is
  the figure at once. Otherwise the rest waits its turn.
- Whatever else is down or cut off, two running nodes whose link loses and delays nothing hear each
  other's pushes, answers, recalls and grants in the tick in which they're due.
- A shift's receiver holds all of its own share after four ticks in a row, whatever state the other
  shelters are in. That's proved when all of the following hold. Other shifts are only proved to be
  complete after `settle`.
  - The giver, the receiver and the reader are running, and their links lose and delay nothing.
  - The giver has no change pending or unacknowledged.
  - The receiver is owed share by that giver alone, and has none to give up itself.
  - Neither shelter lends or borrows meanwhile.
- After each tick, and after people come or go there or it has a recount, a running shelter has a
  change pending only if it has used all that some reader allows it, and no stretch is left.
- A running shelter pushes in every tick that finds at least half of a share in use, and in every
  tenth tick. A group that comes between two ticks can use all of a share first, but never more.
- `settle` takes at most 15 ticks, plus two for each change in the longest pending list, plus ten if
  any reader has lending on. By then every change is accepted and acknowledged, no loan is left,
  no share is owed, each shelter holds just its own share, and every reader's count is the true one.

## What's only tested
Tests check the following on many runs, but no proof covers them.
- Changes and shifts get through while losses and crashes go on.
- A giver in a chain passes on debts in the order given above, and they keep their turn to be paid.
- In every tick, a reader makes and keeps just the loans that the rule for loans calls for.
- Loans end, busy shelters are served and idle ones lend in the right order, and a loan or its end
  adds or passes on the right debts.
- An acknowledgment frees just the share that its changes used, even with stretches among them.
- A late report never changes the pending count that a reader goes by.
- A shift still takes four ticks if other shelters' shifts and outages begin in the middle of it.
- Running nodes send no more messages than they should, in `settle` or at any other time.
- A tolerance is divided evenly at the start.
- The network loses, repeats and delays messages as it's set to.
- Scripts and options are read correctly, a run starts with the beds that they give, and their steps
  are played in order.
- The rest of what's printed is right. That's the header, when there's a row, how its cells are laid
  out, its event, the pending lists, the loans, the awaited share and the totals.

## Working on the code
A change has to pass `stet prove --thorough`, and then `stet test --thorough --scripts`. NOTES.md has
the rules to keep. The code is in src/, and a module's tests are in the .tests file beside it.

| To find | Read |
|-|-|
| A shelter's rules | shelter.stet and register.stet |
| A reader's rules | reader.stet, and then account.stet, ledger.stet for shifts and loans.stet |
| What they send each other | messages.stet and network.stet |
| The whole region, and most of the promises | region.stet |
| What happens in a tick | schedule.stet |
| How a run is read, made up and played | main.stet, script.stet, generator.stet, scenario.stet and simulation.stet |
| What's printed | events.stet for an event's words, news.stet for what the nodes did, and display.stet for the rest |
| The claims' definitions, and the longer proofs | reader_claims.stet, reader_proofs.stet, steps.stet, progress.stet and settling.stet |
| Tests of the whole command | main.tests, end_to_end/ by subject, and the project's test/run.sh for the largest inputs |
