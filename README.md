# Lot yield reconciliation

This HTTP service tells a chip fab's product engineers where every die of a lot went. A team uploads
the lot's wafer maps, its traveler, its final test counts and perhaps a start list. A background job
lines them up, and gives each die one of five fates. The team can then read the lot's summary, look at
one wafer, or download a row for every die.

| Fate | What it means | Basis |
|-|-|-|
| `scrapped` | The traveler says that the die's wafer was scrapped or broken, whatever its map says. | `traced` |
| `inked` | Its map marked it bad, so it never went to assembly. | `traced` |
| `good` | It was assembled into a part, which passed final test. | `allocated` |
| `failed` | It was assembled into a part, which failed final test. | `allocated` |
| `unexplained` | It should have gone to assembly, but final test never counted it. | `allocated` |

A `traced` fate is known for that very die. Final test gives only counts, so **the other three are
`allocated`**: they're spread evenly over the dies that were neither scrapped nor inked. Don't read a
pattern into where they fall. If final test gives only the lot's totals, a wafer's counts of those
three are just its even share, too.

NOTES.md has the finer rules and limits that this page leaves out.

## Reconcile a lot

Build and start the server from the project's top folder:

    stet build
    tmp/main

In another shell, in the same folder, join, create a team, and make a key for its test-floor scripts:

    field() { python3 -c "import json, sys; print(json.load(sys.stdin)['$1'])"; }
    api=http://127.0.0.1:8080
    token=$(curl -s $api/join --json '{"name": "ann", "password": "a long password"}' | field token)
    ann="Authorization: Bearer $token"
    team=$api/teams/$(curl -s $api/teams -H "$ann" --json '{"name": "Power"}' | field id)
    key=$(curl -s $team/keys -H "$ann" --json '{"label": "tester 4", "password": "a long password"}' | field key)

Upload the sample lot with that key. Then read its summary, one of its wafers and its download:

    curl -X PUT $team/lots/A1 -H "Authorization: Bearer $key" -F map=@sample/maps.csv \
      -F traveler=@sample/traveler.csv -F final_test=@sample/final_test.csv
    sleep 1
    curl $team/lots/A1 -H "$ann"
    curl $team/lots/A1/wafers/W3 -H "$ann"
    curl $team/lots/A1/dies.csv -H "$ann"

The lot has three wafers of four dies. W2 broke and two other dies were inked, which leaves six, but
final test counted only five parts. So the summary has
`"counts":{"started":12,"good":3,"scrapped":4,"inked":2,"failed":2,"unexplained":1}`.

The second sample has a start list, so W4, which was scrapped before probe, needs no map. Its final
test is by wafer, so each wafer's counts are exact:

    curl -X PUT $team/lots/A2 -H "Authorization: Bearer $key" -F map=@sample/maps.csv \
      -F starts=@sample/by_wafer/starts.csv -F traveler=@sample/by_wafer/traveler.csv \
      -F final_test=@sample/by_wafer/final_test.csv
    sleep 1
    curl $team/lots/A2 -H "$ann"
    curl $team/lots/A2/wafers/W4 -H "$ann"

The summary has `"test_counts":"by_wafer"` and
`"counts":{"started":16,"good":3,"scrapped":8,"inked":2,"failed":2,"unexplained":1}`. All three good
parts are W1's, and each of W4's four dies is just `{"fate":"scrapped","basis":"traced"}`.

A lot's `status` is `queued` at first, and then one of these:
- It's `reconciled` if the files line up. There are `counts` for the lot and for each wafer.
  `test_counts` is `by_wafer` if final test gave each wafer's counts, and `by_lot` if it gave totals.
- It's `flagged` if final test reports more parts than the maps allow. `flag` has the numbers, and a
  `reason` of `too_many_good` or `too_many_tested`. If final test is by wafer, `flag.wafer` is the first
  wafer that has too many, and the numbers are its own.
- It's `rejected` if the files can't be read or lined up. `problem` says why.

## A lot's files

An upload is a multipart form of up to 32 MiB, with a field for each file.

| Field | How many | Columns | Rows |
|-|-|-|-|
| `map` | One or more, or none with a start list | `wafer,x,y,bin`, and optionally `result` and `lot` | One for each reading of a die |
| `traveler` | One | `step,scrapped,broken` | One for each process step, in order |
| `final_test` | One | `good,failed`, and optionally `wafer` | One with the lot's totals, or with `wafer`, one for each wafer that had parts tested |
| `starts` | One or none | `wafer,dies` | One for each wafer that was started |

Each file is UTF-8 CSV with a header row. The columns may be in any order and any case, and others are
ignored. Spaces around a column's name are dropped, and so are no-break (U+00A0) and zero-width (U+200B)
ones. There may be up to 1,000 columns, and no two may have the same name.

A wafer's name has to match exactly from file to file. A lot is rejected if two of its wafers, mapped or
only in its start list, have names that differ only in case, in the leading zeros of a run of digits, or
in both, as `W1` and `w01` do. **Any other spellings, such as `W1` and `1`, are two wafers.**

### The maps
A die is its wafer, `x` and `y`. Bin 1 passes and any other is inked, unless `result` says `pass` or
`fail`. If a die was probed more than once, **its last reading counts**, whether that's better or worse.
The earlier ones are dropped, though the map still reads back with all its rows.

**Put a re-probe's rows after the first ones, in the same map file.** The order of an upload's files
means nothing, so a lot is rejected if two maps' last readings of a die differ. So is one with a map
whose dies are all in other maps too.

A lot is rejected if two rows of one wafer, in one map or in two, name different lots in a `lot` column.
The cells are compared exactly, apart from spaces around them, and an empty one names no lot. Different
wafers may name different lots, as in a merged lot, and none has to match the upload's name. Other
files' `lot` columns are ignored.

### The traveler and the start list
A step's `scrapped` and `broken` cells list the wafers that were lost there, with spaces between them.

The start list says how many dies each wafer started with. It may have up to 200 wafers, and 5,000,000
dies in all. With one, a lost wafer may have a partial map, or none. Its unmapped dies are shown after
its mapped ones, with no `x`, `y` or `bin`. Any other wafer's maps need exactly as many dies as it
started with.

Without a start list, only the maps say how many dies there were, so a lost wafer that has no map
rejects the lot. It also means that **a map that's cut short can still reconcile**, since its missing
rows just lower `started`.

## Routes

Send a session's token or a team's key as `Authorization: Bearer …`. An error is
`{"error": code, "message": text}`. Where a reply has `next`, pass that as `from` for the next page.

| Route | Who | |
|-|-|-|
| `POST /join`, `POST /login` | anyone | `{name, password}` gets a `token`, which `POST /logout` ends |
| `POST /teams`, `GET /teams` | signed in | `{name}` creates a team that you lead |
| `GET /healthz` | anyone | |

These are under `/teams/:team`:

| Route | Who | |
|-|-|-|
| `PUT /lots/:name` | team, key | Uploads a lot, and answers 202 |
| `GET /lots/:name` | team, key | Its summary, wafers and files |
| `GET /lots?from=&limit=` | team | The summaries, by name |
| `GET /lots/:name/wafers/:wafer?from=&limit=` | team | A wafer's counts and dies |
| `GET /lots/:name/dies.csv` | team | The die-by-die attribution |
| `GET /lots/:name/files/:number` | team | A file as it was uploaded |
| `DELETE /lots/:name` | team | Deletes the lot and its files |
| `GET /members` | team | |
| `POST /members` | lead | `{name, role}` adds someone or changes their role, to `lead` or `engineer` |
| `DELETE /members/:id` | lead, or that member | |
| `POST /keys` | lead | `{label, password}` gets a `key`, which is shown only once |
| `GET /keys`, `DELETE /keys/:id` | lead | |

A key belongs to its team, and outlives the lead who made it. So when someone leaves, a lead should
revoke any key that they may have kept.

### When an upload waits
Four of a team's uploads are read at once, and its others wait. Teams then take turns to save them. An
upload also waits while its own team is deleting lots, and until their files are freed, which can take a
minute after thousands of lots. It gets 429 if it has waited ten minutes.

**An upload that takes over 15 minutes gets 504.** That counts its waits as well as sending its files.
It's safe to send it again.

## Running the service

The server listens on `HOST` (127.0.0.1) and `PORT` (8080), and keeps its data in the folder `DATA`
(data).

Anyone who can reach it can join and create teams, and each team gets its own quota and turns. So the
service is for a fab's own network, where its users are trusted not to exhaust it.

`STET_MEMORY` limits its memory, as in `STET_MEMORY=4G`. Allow 1 GiB for each team that sends a burst
of the largest uploads at the same time, and 60 KB for each stored lot of 25 wafers, which keeps the
lots in half of it. If memory runs short, any team's upload can get 500, 503 or 507.

**Sending a lot again doesn't mend a stored file that the disk has damaged.** The upload gets 200, and
the file still gets 503. Delete the lot first.

## What's proved

Each step from a file's rows to a wafer's page is proved separately, for any input on which it
finishes. The proofs about stored data trust the library's store and sign-in. What they leave out is
under [What's only tested](#whats-only-tested), with the same headings. `stet prove` checks them.

**Lining up the files** (src/lot_files.stet). These start from each file's header and rows, as they
were read. If a lot isn't rejected:
- Each of its maps has the columns `wafer`, `x`, `y` and `bin`, and a die that no other map lists.
- Each die that its maps list is there exactly once, on the wafer that its rows name, and there are no
  other mapped dies. No wafer is there twice, and no two of its dies are in the same place.
- A die's bin, and whether it's marked bad, are those of its last row in each map that lists it.
- No two rows of one wafer name different lots, in one map or in two.
- No two of its wafers have the same name once case and leading zeros are dropped, provided that
  they're dropped correctly.
- With a start list, it has just the list's wafers, each listed once, and each one's mapped and
  unmapped dies add up to its row's. Only a scrapped or broken wafer has unmapped dies, and none does
  without a list.
- A wafer is scrapped just when the traveler lists it. It was lost at the first step that does, and
  was broken if that step lists it as both.
- If final test has no `wafer` column, the lot's test counts are those in its only row. If it has one,
  each row's counts go to the wafer that it names, which is in the lot and has no other row.

**Reconciling** (src/reconcile.stet):
- Each die gets exactly one fate, and the dies started equal the sum of the five counts.
- A die, mapped or not, is counted as scrapped just when its wafer was scrapped or broken. It's counted
  as inked just when its map marked it bad and its wafer wasn't scrapped.
- The good and failed counts are final test's, and the unexplained count is never negative. If final
  test is by wafer, each wafer's are its own row's, or 0 if it has no row.
- A lot is flagged just when its good and failed parts outnumber its dies that were neither scrapped
  nor inked. If final test is by wafer, it's flagged just when that's so for some wafer, and the flag
  names the first one in the lot's list.

**What's stored** (src/uploads.stet, src/worker.stet, src/decision.stet and src/bulk.stet):
- An upload that changes anything queues its lot, asks the queue for a job, and stores its files for
  that job. It never overwrites a queued or reconciled lot, or takes a team past 20,000 lots.
- A job reads back just those files, provided that the upload's id was new and they haven't been
  touched since.
- A job that runs to its end stores the rejection, the flag or the counts that those files come to.
  Each wafer's counts are those of its stored dies, and the wafers' counts add up to the lot's. They're
  marked `by_wafer` just when final test was.
- A job stores its result only for its own upload, and changes no other lot.
- Teams take turns to save, and a lot's files and dies are only saved in its own team's turn.

**What's shown** (src/summaries.stet and src/dies.stet). Once a lot or a wafer has been found:
- A summary has the stored status, counts, `test_counts`, flag or problem, and wafers.
- A wafer's stored dies read back as they were. A page has the ones that were asked for, and following
  `next` gives each of them once. The unmapped ones come last, as scrapped, with no place or bin.

**Who may do what** (src/access.stet, src/privacy.stet and src/state.stet):
- A request can open a team's lots only if its caller is in that team or has one of its keys.
- Anyone else who asks for a lot's summary gets the same reply whatever lots the team has.
- Only a lead changes who is in a team, apart from someone who creates it or leaves it. A team always
  keeps a lead, so its last one can't leave.
- A lot belongs to the team that it's filed under. A reconciled lot's summary can be deleted, but never
  altered.

The last two hold for every route and job, and are checked on every change too.

## What's checked, but not proved

- The compiler checks that working out a lot's result uses no clock, random number or other outside
  input, so the same files give the same attribution.
- The server checks, on every change, that a lot's stored dies change only as that lot is added,
  settled or deleted.

## What's only tested

`stet test --scripts` runs these tests, apart from slow/clear_out.py.

**Lining up the files:**
- CSV text is turned into the right header and rows.
- Good files aren't rejected, and a `problem` has the right words. Maps that share dies are rejected
  only if their order would matter, or one of them adds no dies.
- Case and leading zeros are dropped correctly when wafers' names are compared.
- The order of the maps doesn't matter. Nor does that of different dies' rows in a map, or of the rows
  in a start list or final test.

**Reconciling:**
- Wafers go in order of name, with shorter names first.
- Allocated fates are spread evenly.

**What's stored:**
- The right files are taken out of the form, and two uploads of the same files are recognized.
- The queue runs each job to its end, so an accepted lot is reconciled despite crashes, power failures
  and disk faults.
- A lot's status and dies, as stored before there were start lists, read back the same, and `by_lot`.
- The turns are fair: a change waits for at most one large change of each busy team. This is tried with
  up to five such teams on the turns alone, in simulated time, and with one on the whole server. It
  isn't proved that a turn asks for the right number of bytes.

**What's shown:**
- A request finds the lot or wafer that it names, and the JSON is written correctly.
- The list of lots can be paged through, and an uploaded file reads back as it was sent.
- The summary, the wafer pages and the CSV download agree with each other and with a plain model, on
  generated lots. Nothing about the download is proved.

**Who may do what:**
- Nobody outside a team can add, replace or delete one of its lots.
- The routes other than the summary give nothing away to an outsider. How long a reply takes isn't
  checked at all.
- Within a team, each role and key may call just its own routes.

**Waits and limits:**
- One team's backlog, or its burst of the largest uploads, doesn't hold up another team's lot, and the
  right number of lots are reconciled at once.
- A team's deletions don't hold up another team's lot, and its own uploads then get 202, or 429 after
  ten minutes. slow/clear_out.py tries this with 15,000 lots, whose files take about a minute to free.
- A start list of 5,000,000 dies comes to a few bytes to store, and another team's lot is reconciled
  while eight downloads of such a lot are under way.
- Uploads and downloads get their 429s, and a slow upload gets its 504. The quota is tried with room for
  two small lots in place of 100 GiB.
- The largest lots are reconciled, and a die with millions of readings is counted once.

Speed was only timed by hand, on four cores. A lot of 2.6 million dies takes about 1 s to reconcile, and
as long to download. A list of 5,000,000 unmapped dies takes about 10 ms to reconcile, and 1 to 3 s to
download.
