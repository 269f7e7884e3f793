# Reviews

## 2027-01-07, at c8f1d62 (after the nightly recount)
**No bug found.**

### What was tried
- 12,000 generated scripts, with up to 6 shelters, 3 readers and every kind of step. Every range held
  the true count, the shares fit the tolerance, and each recount's wording and total were right. Half
  also drew losses, repeats and delays. The other half matched a separate model, which moves share a
  bed at a time, in every row's cells, loan, pending list and message count. The model was written
  after reading the code, so it could share a misreading.
- The given cases, and examples/storm.txt.
- Recounts of 0, of all the beds and of one more; twice in a row; behind a queue; at a shelter that's
  down, cut off or has no beds; and with bad names, numbers and forms.
- Scripts with a byte-order mark, CR LF, tabs, bad UTF-8, wide names and names that are commands. A
  script that's empty, cut short, doubled, linked or piped, and the program's own output as a script.
- The edges of `random`'s options, 1,000,000 shelters (12 s), and two recounts of 1,000,000 beds
  through a share of 1 (2 s).

### For the owner to decide
These follow the rules as written, or need more shelters than a region has, but could hurt a user.
Commas separate a script's lines.

1. **A recount doesn't always become the count at once,** as the ticket says it does. This is the open
   question in NOTES.md.
   - `shelter north 30 of 40, shelter south 18 of 20, reader county 8, recount north 10` moves `true`
     from 48 to 44. With no outage, it reaches 28 at tick 9. Moving it at once would put it outside
     the 40..54 on display, which SPEC.md forbids.
   - Behind a queue, `true` can even move the other way in that row. In
     `shelter north 30 of 40, reader county 4, arrive north 20, tick 2, recount north 12`, the row
     says `(2 more); north accepts 4`, and `true` falls from 26 to 22.
2. **A mistyped recount is played out in full, even if it's corrected at once.** In
   `shelter north 0 of 40, reader county 4, recount north 40, recount north 0, settle`, only 4 of the
   false beds have been accepted when the right figure is typed. Yet `true` climbs to 40, and at tick
   20 county shows 36..40 free beds at a full shelter. Its range leaves out 0 from tick 4 until tick
   38. The pending list reads `36 departures, 40 arrivals`, though nobody came or went. Should a
   recount replace what's still pending of an earlier one, or would that be discarding changes?
3. **A range gives no sign of a backlog.** In
   `shelter north 30 of 40, reader county 4, cut north, arrive north 30, tick 100`, county still shows
   26..34 for a full shelter. That meets SPEC.md, whose bound is on accepted changes alone.
4. **A loan is printed as returned while its share is still out of reach.** Begin with
   `shelter a 30 of 40, shelter b 30 of 40, shelter c 100 of 100, reader county 24, lend county on,
   arrive c 100, tick 6, cut c`.
   - After `lend county off, tick 100`, both loans have been printed as returned and none is listed,
     but the shares are still 4/4/16.
   - With `shift county 3 from a to b, tick 100` instead, b gains nothing, though a, b and their links
     all work. NOTES.md names this wait.
5. **Ending very many loans before their share has moved is slow.** Take `shelter arena 1000000 of
   1000000`, many small shelters and a tolerance of 2 for each, and then `lend county on, arrive arena
   1000000, tick 2, lend county off, tick`. That takes 0.06 s with 10,000 shelters, 5 s with 100,000
   and 20 s with 200,000. With 500,000 it was stopped after 70 s.
