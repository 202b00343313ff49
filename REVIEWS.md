# Reviews

## 2027-01-07, at 91eaab4
**No bug found.** All of this was tried on the built server:
- 3,000 random lots against a model written for the review, with re-probes, overlapping maps, start
  lists and both kinds of final test. The summaries, wafer pages and downloads agreed with it.
- Odd files: byte-order marks, line endings, stray quotes, repeated headers, odd numbers and names,
  the corner coordinates, 31 MiB cells, 1,000 columns, and forms cut short.
- Strangers, engineers and both teams' keys on each of a team's routes. A key revoked and a member
  removed during an upload. 32 uploads racing for one name. A lot deleted during its download.
- A kill and a clean stop during a burst of 100 lots, and six kills during one job. Every accepted lot
  was reconciled. A cut journal, a damaged upload and a second server on the same data gave errors.
- Bursts of the largest uploads, within README.md's memory. Another team's small lot took under 1 s
  beside one such team, and under 5 s beside four.

### For the owner to decide
Each of these follows README.md or NOTES.md, but could hurt a user. Maps have `wafer,x,y,bin` unless
other columns are given.
1. **A re-probe in its own file rejects the lot** (the open question in NOTES.md). One map has
   `W1,0,0,7` and `W1,1,0,1`, a second has `W1,0,0,1`, and final test has 2 good. The lot is rejected,
   as the maps "disagree on die (0, 0)". The same rows in one file reconcile. The ticket asked for the
   last reading "in the upload", so someone whose prober writes a new file still has to merge by hand.
2. **Two lots in one map are taken for a re-probe.** With the columns `lot,wafer,x,y,bin`, the rows
   `A,W1,0,0,1`, `A,W1,1,0,1`, `B,W1,0,0,7` and `B,W1,1,0,1` reconcile as 2 dies with B's bins, even
   with the start list `W1,2`. The `lot` column is ignored, and no reply says that readings were dropped.
3. **A near miss for an optional column is ignored.** If `result` has a no-break space after it,
   `W1,0,0,1,fail` counts as good. A final test of `wafer_id,good,failed` with the one row `W2,3,0` is
   read as the lot's totals, so it reconciles `by_lot` though W2 has just one die.
4. **A map that's cut short can reconcile.** Without a start list, lost rows just lower `started`. A
   last row `W1,1,0,12` that's cut to `W1,1,0,1` turns an inked die into an unexplained one.
5. **A removed lead's key still works.** It read a flagged lot's summary and replaced that lot's files.
   README.md warns of this, but the removal's reply doesn't.
6. **Sending a lot again doesn't mend a stored file that the disk has damaged.** The upload gets 200,
   and the file still gets 503.
