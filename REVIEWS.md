# Reviews

## 2027-01-07, at c8f1d62 (after the nightly recount)
**No bug found.**

### What was tried
- 12,000 generated scripts, with up to 6 shelters, 3 readers and every kind of step. Every range held
  the true count, the shares fit the tolerance, and each recount's wording and total were right. Half
  also drew losses, repeats and delays. The other half matched a separate model, which moves share a
  bed at a time, in every row's cells, loan, pending list and message count. The model was written
  after reading the code, so it could share a misreading.
- The given cases, and examples/storm.txt.
- Recounts of 0, of all the beds and of one more; twice in a row; behind a queue; at a shelter that's
  down, cut off or has no beds; and with bad names, numbers and forms.
- Scripts with a byte-order mark, CR LF, tabs, bad UTF-8, wide names and names that are commands. A
  script that's empty, cut short, doubled, linked or piped, and the program's own output as a script.
- The edges of `random`'s options, 1,000,000 shelters (12 s), and two recounts of 1,000,000 beds
  through a share of 1 (2 s).

### For the owner to decide
These follow the rules as written, or need more shelters than a region has, but could hurt a user.
Commas separate a script's lines.

1. **A recount doesn't always become the count at once,** as the ticket says it does. This is the open
   question in NOTES.md.
   - `shelter north 30 of 40, shelter south 18 of 20, reader county 8, recount north 10` moves `true`
     from 48 to 44. With no outage, it reaches 28 at tick 9. Moving it at once would put it outside
     the 40..54 on display, which SPEC.md forbids.
   - Behind a queue, `true` can even move the other way in that row. In
     `shelter north 30 of 40, reader county 4, arrive north 20, tick 2, recount north 12`, the row
     says `(2 more); north accepts 4`, and `true` falls from 26 to 22.
2. **A mistyped recount is played out in full, even if it's corrected at once.** In
   `shelter north 0 of 40, reader county 4, recount north 40, recount north 0, settle`, only 4 of the
   false beds have been accepted when the right figure is typed. Yet `true` climbs to 40, and at tick
   20 county shows 36..40 free beds at a full shelter. Its range leaves out 0 from tick 4 until tick
   38. The pending list reads `36 departures, 40 arrivals`, though nobody came or went. Should a
   recount replace what's still pending of an earlier one, or would that be discarding changes?
3. **A range gives no sign of a backlog.** In
   `shelter north 30 of 40, reader county 4, cut north, arrive north 30, tick 100`, county still shows
   26..34 for a full shelter. That meets SPEC.md, whose bound is on accepted changes alone.
4. **A loan is printed as returned while its share is still out of reach.** Begin with
   `shelter a 30 of 40, shelter b 30 of 40, shelter c 100 of 100, reader county 24, lend county on,
   arrive c 100, tick 6, cut c`.
   - After `lend county off, tick 100`, both loans have been printed as returned and none is listed,
     but the shares are still 4/4/16.
   - With `shift county 3 from a to b, tick 100` instead, b gains nothing, though a, b and their links
     all work. NOTES.md names this wait.
5. **Ending very many loans before their share has moved is slow.** Take `shelter arena 1000000 of
   1000000`, many small shelters and a tolerance of 2 for each, and then `lend county on, arrive arena
   1000000, tick 2, lend county off, tick`. That takes 0.06 s with 10,000 shelters, 5 s with 100,000
   and 20 s with 200,000. With 500,000 it was stopped after 70 s.

## 2027-01-08, at 2dd8a1e (a second look at the same code)
**No bug found.**

### What was tried
The review above had its exact model only for a perfect network, and looked mostly at recounts. This
one looked at bad networks, at what the earlier tickets promised, and at lending during an outage.
- 4,000 generated scripts, with up to 20 shelters and 5 readers, most with losses, repeats or delays
  of up to 100 ticks. A checker rebuilt the true count, shares, pending lists and loans from the
  printed events alone, and they matched every row and list. No share fell below 1, nobody lent more
  than half, and the last `settle` kept its deadline. Splitting up a `tick`, or adding `show`, changed
  no row. 1,000 of them also caught up without `settle`, with 30% to 80% of messages lost.
- Three tickets promise that other runs print what they did before. Builds from before the recount,
  before lending and before overlapping shifts were mended each printed the same, on at least 4,000
  scripts that the promise covers. `settle` with lending on was left out, since its ticket changes it.
- The given cases of all four tickets that had any, and examples.jsonl.
- 3,000 shifts between two working shelters, amid the others' shifts, cuts and crashes. Each took four
  ticks.
- 500 `random` runs, which played the same steps with `--lend` as without. The rates of loss and
  repeats, and the spread of delays, were as set.
- Odd numbers (`+3`, `003`, `1,000`), names in Persian and emoji, no-break spaces and escape codes. A
  folder, a missing file or UTF-16 as the script, closed input, and output to a full disk.
- A year of ticks, one a minute, at 50 shelters with nightly recounts (4 s). Also `random` for
  1,000,000 ticks (2 s), 50,000 chained shifts (2 s), 1,000 readers and ten billion beds.

### For the owner to decide
These are besides the five above, which are still open. Commas separate a script's lines.

1. **Lending can double a wait during an outage.** In examples/busload.txt, give hall1 `150 of 150`,
   and replace `settle` with `tick 6, cut arena, arrive hall1 150, tick 1000`. hall1 and its link
   work, but its last arrival is accepted at tick 305. Without lending it's tick 155, and with lending
   and no cut it's tick 49. The arena holds all that can be lent, including half of hall1's own share,
   and can't safely be made to give it up. That follows the ticket, but README.md shows only the gain.
2. **One reader's outage stops the shelters for every reader.** In
   `shelter north 30 of 40, reader county 4, reader state 10, crash state, arrive north 30, tick 1000`,
   north accepts 10 and no more. County, whose link works, shows 16..24 free beds at a full shelter
   until state is back. NOTES.md chooses this, though a reader that's down displays no range.
3. **A lender can be left waiting on a shelter that had no part in its loan.** In
   `shelter a 30 of 40, shelter b 40 of 40, shelter c 30 of 40, reader county 24, lend county on,
   cut c, shift county 4 from c to b, arrive b 40, tick 1000`, tick 8 says `county returns 4 from b to
   a`. Both are working and idle, yet the shares are still 4/12/8 at tick 1000. By the rule for chains,
   b keeps a's share and passes on what c owes it. Without lending, a keeps its 8.
4. **Lending at only one of two equally strict readers does nothing for a queue.** Add `reader state
   24` to examples/busload.txt. County makes its loans, and the arena's share shows as 13, but the bus
   still takes 149 ticks. README.md doesn't say that both have to lend.
5. **A tick can get a row in which no cell has changed.** `shelter a 30 of 40, shelter b 30 of 40,
   reader county 8, cut a, shift county 2 from b to a, tick 3, shift county 2 from a to b, settle`
   prints `a gives up 2 to county; a gains 2 from county` at tick 5, with the shares still 4/2. NOTES.md
   gives a tick a row only if something changed. The row is true and useful, so it isn't counted as a
   bug, but the note could say so.
