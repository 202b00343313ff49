# Notes

## Rules that must always hold
1. Every die that a lot started is counted exactly once, on its own wafer: as good, scrapped, inked,
   failed at test or unexplained. That goes for a die that was probed many times, and for one that's
   only in a start list.
2. A die on a scrapped wafer is counted as scrapped, and never as inked.
3. The unexplained count is never negative. A lot whose good and failed parts together are more than
   its maps allow is flagged, and not reconciled. With final test by wafer, that goes for each wafer,
   and no wafer's parts are credited to another.
4. The same files always give the same attribution.
5. A lot that was accepted is never lost or left waiting, even if the server crashes.
6. One team doesn't keep another team's lot waiting: not by its backlog, by anything that it deletes,
   or by a short start list that stands for millions of dies.
7. Nobody outside a team sees or changes its lots.
8. No lot is reconciled while one of its map files adds no dies to it.
9. No lot is reconciled with one wafer's rows from two lots.
10. No lot is reconciled with two wafers whose names differ only in case, in the leading zeros of a
    run of digits, or in both.

## Other rules
These are the ones that neither SPEC.md nor README.md gives.

### Uploading and deleting
- Uploading a lot's own files again changes nothing and gets 200, whatever their names and order. The
  lot keeps its result, even one that an older version gave. To have the same files checked again,
  delete the lot first.
- Other files replace a flagged or rejected lot. A queued or reconciled one gets 409 until it's deleted.
- An upload gets 400 if it lacks a file that it needs, or has a second traveler, final test or start
  list, or a field that's unknown or isn't a file. A field with an empty file name and no content is a
  file input left empty, and is ignored.
- A deleted lot is gone at once, and is erased from the disk within a day.

### Reading the files
- A rejection comes before a flag, and gives just one of the lot's problems. The order of the rows in
  a start list or final test doesn't change which wafer it names.
- A file with no rows rejects the lot, and blank lines aren't rows. For a map, the problem is
  `NAME: it has no dies`. If the file is empty or malformed, the problem says that instead.
- A map's `result` is `pass` or `fail` in lower case, or is empty. Anything else rejects the lot.
- A row that a re-probe replaces still has to be readable, and still names its lot.
- Two maps' readings of a die agree if they have the same bin, and both pass or both fail.
- If a wafer's rows name two lots, the problem gives the first 64 bytes of each.
- A run of zeros is still a number, so wafers `W0` and `W00` are named alike, but `W` and `W0` aren't.
- A lot is rejected if its start list has a wafer twice, lacks one that a map or the traveler has, or
  gives even a scrapped one fewer dies than its maps have.
- A lot is rejected if its final test has a wafer twice, has one that isn't in the lot, or has a second
  row of totals, which could be a sum or a retest.

### What's shown
- A lot that isn't reconciled has no wafers or dies to show, and asking for them gets 409.
- Wafers are listed with shorter names first, so W2 comes before W10. Dies go by y, and then by x.
- The download is made for a spreadsheet, so a name that one would run or turn into a number, such as
  `=1+1` or `007`, has a `'` before it.

### Taking turns
- A deletion waits for any of its team's uploads that are being saved just then, and for no others.
- Up to 16 MiB of uploads and results are saved at once, and a larger one is saved alone. Each waits
  for about one large change of each busy team, however many those teams have waiting.
- Up to four lots are reconciled at once, and at most two of one team's. The fourth worker is kept for
  a team that has none running. Teams take turns.

### Limits
- A lot's or a wafer's name is 1 to 64 ASCII letters, digits, `.`, `_` or `-`, and starts with a
  letter or a digit. Case matters. An upload under any other name gets 404.
- A lot has at most 200 wafers and 200 map files. Coordinates run from -32768 to 32767, and bins from
  0 to 65535. A listed wafer starts with at least one die. A step's name has at most 200 characters,
  and a file's at most 255 bytes.
- A page's `limit` is 1 to 500 lots, or 1 to 10,000 dies. Any other gets 400.
- A team may keep 20,000 lots and 100 GiB of files. Past the first an upload gets 409, and past the
  second 403.
- A person may have eight downloads under way, and gets 429 for more.

### Teams
- A team may have 100 keys, and gets 409 for more.
- A lead may add someone to a team without their accepting.
- Someone who is in 100 teams can't create another.
- Accounts and teams can't be deleted.
