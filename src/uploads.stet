// The routes that take in a lot's files, hand them back and delete them.
import error
import multipart
import server/attachments
import server/http { Request, Response, SignedIn }
import server/private_rows { Private }
import server/rules
import server/saved_state { Tx }
import server/slots
import server/verbs { Verbs }
import ./access { Viewer }
import ./bulk
import ./clearing
import ./lot { FileKind, Lot, LotFile, LotFiles }
import ./lot_files { Name }
import ./state { database, State }
import ./summaries
import ./turns
import ./worker { Ticket }

// Each team's quota. Its lots are kept in memory, and their files on disk.
const max_lots = 20_000

pub const file_limits = attachments.Options {
  max_bytes_per_owner: 100 << 30,
  max_files_per_owner: max_lots * (lot_files.max_wafers + 3),
}

// A team's other uploads wait with their bodies unread. Otherwise a burst would fill the memory for
// bodies, and another team's upload would wait behind it.
const uploads_at_once = 4

// How long an upload may wait in all. `upload` says what for.
const max_wait = 10m

const upload_limits = http.Options {
  max_body: 32 << 20,
  stream_body: true,
  time_limit: 15m,
  cpu: 2s,
  memory: 512 << 20,
}

pub fn add_routes(edit router: http.Router<Text>) {
  router.with(access.keys_too, open_to_keys => {
    open_to_keys.with(
      upload_limits,
      group => group.write_stream("PUT /teams/:team/lots/:name", upload),
    )
  })

  router.stream("GET /teams/:team/lots/:name/files/:number", download)
  router.write("DELETE /teams/:team/lots/:name", delete)
}

// An upload waits for these, in this order:
// 1. One of its team's `uploads_at_once` slots, which it keeps to the end.
// 2. Its body to arrive.
// 3. Its team's turn to save (turns.stet).
// 4. If the team is clearing out by then, the end of that (clearing.stet). It gives up the turn
//    meanwhile, and then goes back to 3.
//
// All but the body count toward `max_wait`, and 1 and 4 end with 429 once that's used up. All four
// count toward the route's time limit.
fn upload(
  caller: SignedIn<Text>,
  edit out: http.Stream,
  team: Str,
  name: Name,
  body: http.Later<multipart.Form>,
) {
  // This keeps a stranger out of the team's slots. The change that saves the lot checks again.
  _ = access.admit_uploader(database.state(), database.members(), caller, team)

  deadline = Clock.monotonic() + max_wait
  response = slots.run_when_free("uploads of {team}", () => uploads_at_once, max_wait, () => {
    body_began = Clock.monotonic()
    out.with_full_body(body, form => {
      body_time = Clock.monotonic() - body_began
      store_in_turn(caller, team, name, files_in(form), deadline + body_time)
    })
  })

  out.send(
    response else fail error.new(429, "The team has too many uploads waiting.", code: "too_many")
  )
}

fn store_in_turn(
  caller: SignedIn<Text>,
  team: Str,
  name: Str,
  sent: [SentFile],
  deadline: MonotonicTime,
) -> Response {
  // The turn is that of the team whose lot is stored.
  claim before turns.in_turn(name_in_line, _, _) { name_in_line == team }
  claim before bulk.put_all(_, owner, _, _, _) { owner.team() == team }

  loop {
    stored = turns.in_turn(team, contents_of(sent), () => {
      clearing.store_unless_clearing_out(team, () => store_files(caller, team, name, sent))
    })

    if stored is some(response) { return response }
    clearing.wait_for_clear_out(team, deadline)
  }
}

// Writes the files to the disk, and then saves the lot in one change.
fn store_files(caller: SignedIn<Text>, team: Str, name: Str, sent: [SentFile]) -> Response {
  (folder, contents) = (database.upload_folder(), contents_of(sent))
  attachments.create_many(
    rules.caller(caller),
    team,
    folder,
    contents,
    database,
    (state, tx, stored) => {
      viewer = access.admit_uploader(state, tx.members, caller, team)
      save(edit state, edit tx, viewer, name, as_lot_files(sent, stored), contents)
    },
  )
}

// One of a form's files, before it's stored.
data SentFile { kind: FileKind, name: Str, content: [u8] }

fn contents_of(sent: [SentFile]) -> List<[u8]> { sent.map(file => file.content) }

// `stored[i]` is where `sent[i]` was written.
fn as_lot_files(sent: [SentFile], stored: [attachments.File]) -> LotFiles {
  all = List.filled_by(stored.size, at => {
    LotFile { kind: sent[at].kind, name: sent[at].name, file: stored[at] }
  })

  LotFiles { all }
}

// Refuses a field that it doesn't know, since a map that was skipped would change the lot's
// numbers.
fn files_in(form: multipart.Form) -> List<SentFile> {
  error.check(form.fields.all.is_empty(), "Every part has to be a file.", code: "bad_form")
  var sent = List<SentFile>()
  for file in form.files {
    name = file.header.client_file_name
    error.check(name.size <= 255, "A file's name is too long.", code: "bad_form")
    kind = FileKind.from_name(file.header.field_name) else fail error.bad_request(
      "A part has to be named map, traveler, final_test or starts.",
      code: "bad_form",
    )

    sent.push(SentFile { kind, name, content: file.content })
  }

  error.check(
    lot.is_complete(sent.map(file => file.kind)),
    "Send one traveler, one final_test, and up to {lot_files.max_wafers} maps, one starts, or both.",
    code: "bad_form",
  )

  sent
}

// Sending the same files again changes nothing, so a script can always retry.
fn save(
  edit state: State,
  edit tx: Tx,
  viewer: Viewer,
  name: Str,
  files: LotFiles,
  contents: [[u8]],
) -> Response {
  // Unless nothing changed, the lot is queued with these files, and has a job.
  claim if succeeds and not identical(state, old state) {
    viewer.stored_lot(state, name) is some(saved)
      and saved.files == files
      and saved.status is :queued
      and any worker.enqueue(_, ticket) returned _ {
        ticket == Ticket { team: viewer.team(), lot: name, upload_id: saved.upload_id }
      }
      and if bulk.lacks_upload((old state).chunks, saved.upload_id) {
        bulk.holds_all(state.chunks, viewer, saved.upload_id, :source, contents)
      }
  }

  claim if succeeds and not identical(state, old state) {
    state.lots.count_under(viewer.team()) <= 20_000
  }

  // The harm: a script is told that its upload is in, and the lot has other files.
  claim if succeeds {
    viewer.stored_lot(state, name) is some(saved)
      and (saved.files == files or saved.files.is_same_as(files))
  }

  // The harm: an upload overwrites another lot, or one that's queued or reconciled.
  claim every other: (Text, Text) {
    other == viewer.key(name) or identical(state.lots.row(other), (old state).lots.row(other))
  }

  claim if viewer.stored_lot(old state, name)?.status is some(:queued | :reconciled(_)) {
    identical(state, old state)
  }

  key = viewer.key(name)
  if state.lots.has(key) {
    existing = viewer.open(state.lots.get(key))
    if existing.files.is_same_as(files) {
      return http.json_of(200, summaries.detail(name, existing))
    }

    if not existing.status.may_be_replaced() {
      fail error.conflict("That lot has other files. Delete it first.", code: "lot_exists")
    }
  }

  require_room(state.lots.count_under(viewer.team()) - if state.lots.has(key) { 1 } else { 0 })

  new = Lot {
    upload_id: tx.new_id(),
    uploaded_at: tx.now,
    uploaded_by: tx.user_id,
    files,
    status: :queued,
  }

  state.lots.put(key, Private(viewer.team(), new))
  bulk.put_all(edit state.chunks, viewer, new.upload_id, :source, contents)
  worker.enqueue(edit tx, Ticket { team: viewer.team(), lot: name, upload_id: new.upload_id })
  http.json_of(202, summaries.detail(name, new))
}

fn require_room(other_lots: Int) {
  if other_lots >= max_lots {
    fail error.conflict("The team has too many lots. Delete some.", code: "too_many_lots")
  }
}

fn download(
  caller: SignedIn<Text>,
  edit out: http.Stream,
  request: Request,
  team: Str,
  name: Str,
  number: Size,
) {
  found = database.read(request, state => access.lot(state, caller, team, name, :read_lots))
  wanted = error.found(found.files.all.get(number - 1))
  attachments.send(
    request,
    database.upload_folder(),
    wanted.file,
    "text/csv",
    wanted.name,
    edit out,
  )
}

fn delete(caller: SignedIn<Text>, request: Request, team: Str, name: Str) -> Response {
  // This keeps a stranger from holding up the team's uploads. The change checks again.
  _ = access.admit(database.state(), caller, team, :delete_lot)

  clearing.delete_between_uploads(team, () => {
    database.write(request, caller, (state, _) => {
      found = access.lot(state, caller, team, name, :delete_lot)
      bulk.remove_all(edit state.chunks, found.upload_id)
      state.lots.remove((team, name))
      http.empty(204)
    })
  })
}
