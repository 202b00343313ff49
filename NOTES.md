# Notes

## Rules that must always hold
1. Every die that a lot started is counted exactly once: as good, scrapped, inked, failed at test or
   unexplained.
2. A die on a scrapped wafer is counted as scrapped, and never as inked.
3. The unexplained count is never negative. A lot whose good and failed parts together are more than
   its maps allow is flagged, and not reconciled. With final test by wafer, that goes for each wafer.
4. The same files always give the same attribution.
5. A lot that was accepted is never lost or left waiting, even if the server crashes.
6. One team's backlog doesn't keep another team's lot waiting, and nor does anything that it deletes.
7. Nobody outside a team sees or changes its lots.
8. No lot is reconciled while one of its map files adds no dies to it.
9. With a start list, every die that it lists is counted exactly once, on its own wafer.
10. With final test by wafer, no wafer's parts are credited to another.
11. A short start list that stands for millions of dies doesn't keep another team's lot waiting.
12. A die is counted once, however often it was probed.
13. A lot with no repeated die gets the same answer as if repeats weren't allowed, and as quickly.
14. No lot is reconciled with one wafer's rows from two lots.
15. No lot is reconciled with two wafers whose names differ only in case, in the leading zeros of a
    run of digits, or in both.

## Other rules
- Uploading a lot's own files again changes nothing and gets 200, whatever their names and order.
- Other files replace a flagged or rejected lot. A queued or reconciled one gets 409 until it's deleted.
- A lot that isn't reconciled has no wafers or dies to show, and asking for them gets 409.
- If final test gives the lot's totals (`by_lot`), a wafer's good, failed and unexplained counts are
  only its even share of them, allocated in a fixed order.
- If final test has a `wafer` column (`by_wafer`), a wafer's good and failed counts are its row's, and
  its fates are spread evenly within it. A wafer with no row had no parts tested. One that has two
  rows, or isn't in the lot, rejects the lot. A flag is for the first wafer that has too many parts.
- An upload has one start list at most, and needs a map only if it has none. Otherwise it gets 400.
- With a start list, a scrapped or broken wafer may have a partial map, or none. Its unmapped dies are
  scrapped, and follow its mapped ones, with no place or bin. Any other wafer's maps have just as many
  dies as it started.
- A lot is rejected if its start list has a wafer twice, lacks one that a map or the traveler has, or
  gives one fewer dies than its maps have. A list has 1 to 200 wafers, of at least one die each and at
  most 5,000,000 in all.
- Without a start list, a scrapped or broken wafer that has no map rejects the lot, since the files
  don't say how many dies it had.
- A rejection comes before a flag, and gives just one of the lot's problems. The order of the rows in
  a start list or final test doesn't change which wafer it names.
- A wafer that the traveler lists more than once was lost at the first of those steps. If one step
  lists it as both, it was broken.
- A lot is rejected if any one of its maps has no dies, with the problem `NAME: it has no dies`. Blank
  lines aren't dies. If the file is empty or malformed, the problem says that instead.
- A die is its wafer, `x` and `y`. Its last row alone gives its bin and says whether it's inked, even
  if that's worse. An earlier row that can't be read still rejects the lot.
- Several maps may list a die if their last readings of it have the same bin, and all pass or all fail.
  Each map needs a die that no other map lists. Otherwise the lot is rejected, even if that map is a
  re-probe in a file of its own.
- If a wafer's rows name two lots, the problem gives the first 64 bytes of each. A row that a re-probe
  replaces still names its lot.
- A lot is rejected if its traveler or final test has no rows. So is one whose final test has no `wafer`
  column and more than one row, which could be a total or a retest.
- A stored lot keeps its result, even a rejection for a repeated die. To have the same files checked
  again, delete it and upload it again.
- A form's part that has an empty file name and no content is a file input left empty, and is ignored.
- A lot's or a wafer's name is 1 to 64 ASCII letters, digits, `.`, `_` or `-`, and starts with a
  letter or a digit. Case matters. An upload under any other name gets 404.
- A run of zeros is still a number, so wafers `W0` and `W00` are named alike, but `W` and `W0` aren't.
- A lot has at most 200 wafers and 200 map files. Coordinates run from -32768 to 32767, and bins from
  0 to 65535. A step's name has at most 200 characters, and a file's at most 255 bytes.
- A map's `result` is `pass` or `fail` in lower case, or is empty. Anything else rejects the lot.
- Wafers are listed with shorter names first, so W2 comes before W10. Dies go by y, and then by x.
- The download is made for a spreadsheet, so a name that one would run or turn into a number, such as
  `=1+1` or `007`, has a `'` before it. A person may have eight downloads under way, and gets 429 for more.
- Four of a team's uploads are read at once, and its others wait. They also wait while the team is
  deleting lots, and until those lots' files are freed. An upload gets 429 after ten minutes of waiting.
- A deletion waits for any of its team's uploads that are being saved just then, and for no others.
- Teams take turns to save uploads and results, up to 16 MiB at once. A larger one is saved alone.
  Each waits for about one large change of each busy team, however many those teams have waiting.
- Up to four lots are reconciled at once, and at most two of one team's. The fourth worker is kept for
  a team that has none running. Teams take turns.
- A team may keep 20,000 lots and 100 GiB of files. Past the first an upload gets 409, and past the
  second 403.
- A deleted lot is gone at once, and is erased from the disk within a day.
- A team may have 100 keys, and gets 409 for more.
- A lead may add someone to a team without their accepting.
- Someone who is in 100 teams can't create another.
- Accounts and teams can't be deleted.
