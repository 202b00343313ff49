# Reviews

## 2027-01-07, at 91eaab4
**No bug found.** All of this was tried on the built server:
- 3,000 random lots against a model written for the review, with re-probes, overlapping maps, start
  lists and both kinds of final test. The summaries, wafer pages and downloads agreed with it.
- Odd files: byte-order marks, line endings, stray quotes, repeated headers, odd numbers and names,
  the corner coordinates, 31 MiB cells, 1,000 columns, and forms cut short.
- Strangers, engineers and both teams' keys on each of a team's routes. A key revoked and a member
  removed during an upload. 32 uploads racing for one name. A lot deleted during its download.
- A kill and a clean stop during a burst of 100 lots, and six kills during one job. Every accepted lot
  was reconciled. A cut journal, a damaged upload and a second server on the same data gave errors.
- Bursts of the largest uploads, within README.md's memory. Another team's small lot took under 1 s
  beside one such team, and under 5 s beside four.

### For the owner to decide
Each of these follows README.md or NOTES.md, but could hurt a user. Maps have `wafer,x,y,bin` unless
other columns are given.
1. **A re-probe in its own file rejects the lot** (the open question in NOTES.md). One map has
   `W1,0,0,7` and `W1,1,0,1`, a second has `W1,0,0,1`, and final test has 2 good. The lot is rejected,
   as the maps "disagree on die (0, 0)". The same rows in one file reconcile. The ticket asked for the
   last reading "in the upload", so someone whose prober writes a new file still has to merge by hand.
2. **Two lots in one map are taken for a re-probe.** With the columns `lot,wafer,x,y,bin`, the rows
   `A,W1,0,0,1`, `A,W1,1,0,1`, `B,W1,0,0,7` and `B,W1,1,0,1` reconcile as 2 dies with B's bins, even
   with the start list `W1,2`. The `lot` column is ignored, and no reply says that readings were dropped.
3. **A near miss for an optional column is ignored.** If `result` has a no-break space after it,
   `W1,0,0,1,fail` counts as good. A final test of `wafer_id,good,failed` with the one row `W2,3,0` is
   read as the lot's totals, so it reconciles `by_lot` though W2 has just one die.
4. **A map that's cut short can reconcile.** Without a start list, lost rows just lower `started`. A
   last row `W1,1,0,12` that's cut to `W1,1,0,1` turns an inked die into an unexplained one.
5. **A removed lead's key still works.** It read a flagged lot's summary and replaced that lot's files.
   README.md warns of this, but the removal's reply doesn't.
6. **Sending a lot again doesn't mend a stored file that the disk has damaged.** The upload gets 200,
   and the file still gets 503.

## 2027-01-07, at dd6c7ba
**One bug found.** This review looked where the last one didn't. Apart from the bug, these all held on
the built server:
- A team of 20,000 lots: the 409, memory, a restart, and paging through them. 3,000 uploads at once.
- Slow uploads and the ten-minute 429, a seven-minute download, and callers that hang up part way.
- The densest lot (3.2 million dies), its longest rows, eight downloads, and 200 wafer pages at once.
- Idempotency keys, HEAD, ranges, chunked and gzipped bodies, odd file names, and odd page bounds.
- The program from before re-probes: the same downloads in about the same time, and its data, keys and
  queued lots carried over after a kill.

In a simulated day, a deleted lot was erased from the disk. The real 100 GiB quota is still untried.

### Bug: while one team clears out old lots, its uploads keep other teams' lots waiting, and get 503
**Input.** Team A has 5,000 reconciled lots, each with 25 maps of 100 dies, a traveler and a final test.
A script deletes them one after another, which takes 16 s. A second after it starts, A sends a backlog
of 100 new lots at once, each with 25 maps of 19,600 dies (5.4 MB). Meanwhile team B sends lots of 25
maps of 4,900 dies (1.3 MB), one at a time.

**Right answer.** B's lots are reconciled about as quickly as beside the same backlog with no deleting,
where the slowest took 0.55 s. SPEC.md and rule 6 of NOTES.md say that one team's backlog mustn't keep
another's lot waiting, and NOTES.md puts the wait at about one large change of each busy team. A's own
uploads get 202, as it's within its quota and memory isn't short. Clearing out is what a team at its
limit is told to do: "The team has too many lots. Delete some."

**What it did.** One of B's lots took 18.7 s. Other runs, with A's old lots as above:

| A's old lots | Then A uploads | B's lot | B waited | A got |
|-|-|-|-|-|
| None deleted | 27 MB | 3 KB | 0.14 s | 202 |
| 1,000 just deleted, 16 at a time | 27 MB | 0.2 MB | 2.3 s | 202 |
| 20,000 just deleted, 16 at a time | 27 MB, three times in a row | 3 KB each time | 20 s, 20 s, 16 s | 503, 503, 202 |
| 5,000 being deleted, one at a time | 3 KB | 27 MB | 21 s | 503 |
| 10,000 being deleted, one at a time | the backlog of 100 | 3 KB | 0.23 s | 503 for six of them |

Each 503 for a single upload came after 20 s, and said "it can't be done now". Deleting alone doesn't
do it: after the 20,000, and before A uploaded, B's lot took 0.03 s. Nor did deleting 100 lots, or 40 a
second. No accepted lot was lost.

### For the owner to decide
Each of these follows README.md or NOTES.md, or isn't covered by them, but could hurt a user.
1. **A wafer that's spelled two ways is counted twice.** With no start list, the rows `1,0,0,7` and
   `01,0,0,1` reconcile as two wafers and 2 dies, not as a re-probe. So do `W1` and `w1`.
2. **Slow uploads keep the rest of their own team out.** Four that each trickled in for 11 minutes or
   more made the team's next uploads wait ten minutes and get 429. Other teams weren't held up. One that
   needed 16 minutes got 504 after 15, a limit that README.md and NOTES.md don't give.
3. **`GET /lots?from=B` gives the first page, with lot A.** `from` has to be a reply's `next`, and a
   lot's name there is ignored without an error.
