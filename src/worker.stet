// Reconciles uploaded lots in the background. A lot's job is saved in the same change as the lot,
// so it survives a crash.
import cores
import error
import json { Json }
import tasks
import server/http
import server/jobs
import server/private_rows { Private }
import server/rules
import server/saved_state { Tx }
import server/store
import ./access
import ./bulk
import ./decision { Outcome, decide }
import ./lot { FileKind, Lot, LotFile }
import ./lot_files { Source, Sources }
import ./state { database, State }
import ./turns

pub data Ticket { team: Text, lot: Text, upload_id: Text }
pub Ticket is Json { is_saved = true }

data Reconciliations {}

Reconciliations is jobs.Queue {
  name = "reconciliations"
  Value = Ticket
}

// Teams take turns, and one team never has every worker, so another team's lot can start at once.
// Bad files reject a lot and don't fail its job, so a failure is the server's, and worth retrying.
const options = jobs.Options {
  max_concurrent: 4,
  max_concurrent_per_owner: 2,
  give_up: :not_ever,
  try_timeout: 10m,
  limits: tasks.Limits { cpu: :total(2m) },
}

pub fn add_workers(edit router: http.Router<Text>) {
  router.background(() => Reconciliations {}.run_calls(database, :exact, work, options))
}

pub fn enqueue(edit tx: Tx, ticket: Ticket) {
  // The queue gives turns by owner, so that has to be the lot's team.
  claim any jobs.Queue.add(_, _, owner, _) returned _ { owner == ticket.team }

  Reconciliations {}.add(edit tx, ticket.team, ticket)
}

fn work(job: jobs.Job<Ticket>) {
  // What's saved is what was decided from the files that were loaded for this job.
  claim before decide(given) {
    any load(_, for_job) returned some(loaded) {
      for_job.value == job.value and given == loaded.value
    }
  }

  claim before settle(_, for_job, saved) {
    for_job.value == job.value and any decide returned decided { saved == decided }
  }

  // Unless its lot is no longer waiting, a job whose change isn't saved fails, and is tried again.
  claim if succeeds {
    load returned none or (saved_state.Database.change returned _ and settle returned _)
  }

  // The turn is that of the team whose lot is stored.
  claim before turns.in_turn(name_in_line, _, _) { name_in_line == job.value.team }
  claim before bulk.put_all(_, owner, _, _, _) { owner.team() == job.value.team }

  sources = store.read_state(database.state(), state => load(state, job)) else return
  outcome = cores.compute(() => Frozen.of(decide(sources))) else fail error.new(503, "canceled")
  turns.in_turn(job.value.team, outcome.encoded_wafers.map(encoded => encoded[..]), () => {
    database.change(rules.no_caller(), (state, _) => settle(edit state, job, outcome))
  })
}

// The lot that the job was added for, if it's still there and still queued.
spec fn awaited_lot(state: State, job: jobs.Job<Ticket>) -> Lot? {
  found = try access.admit_job(job).stored_lot(state, job.value.lot)
  if found.upload_id == job.value.upload_id and found.status is :queued { found } else { none }
}

// A job may run twice, or after its lot was deleted or replaced. This then returns none.
fn queued_lot(state: State, job: jobs.Job<Ticket>) -> Lot? {
  claim result == awaited_lot(state, job)

  viewer = access.admit_job(job)
  found = try viewer.read(try state.lots.get(viewer.key(job.value.lot)))
  if found.upload_id == job.value.upload_id and found.status is :queued { found } else { none }
}

spec fn has_sources(state: State, job: jobs.Job<Ticket>, queued: Lot, contents: [[u8]]) -> Bool {
  contents.size == queued.files.all.size
    and bulk.holds_all(state.chunks, access.admit_job(job), queued.upload_id, :source, contents)
}

// The files of one kind, in order. `contents[i]` is what was uploaded as `files[i]`.
spec fn sources_of(files: [LotFile], contents: [[u8]], kind: FileKind) -> [Source] {
  last = files.last() else return []
  earlier = sources_of(files[..files.size - 1], contents, kind)
  content = contents.get(files.size - 1) else return earlier
  if last.kind == kind { earlier + [Source { name: last.name, content }] } else { earlier }
}

fn load(state: State, job: jobs.Job<Ticket>) -> Frozen<Sources>? {
  claim if succeeds { (result is none) == (awaited_lot(state, job) is none) }

  // The job is given every file that was stored for its lot, each as the kind that it was sent as.
  claim every contents: List<List<u8>> {
    if awaited_lot(state, job) is some(queued) and has_sources(state, job, queued, contents) {
      succeeds
        and result is some(sources)
        and sources.maps == sources_of(queued.files.all, contents, :map)
        and sources_of(queued.files.all, contents, :traveler).first() == sources.traveler
        and sources_of(queued.files.all, contents, :final_test).first() == sources.final_test
        and sources_of(queued.files.all, contents, :starts).last() == sources.starts
    }
  }

  queued = try queued_lot(state, job)
  Frozen.of(Sources {
    maps: load_each(state, job, queued, :map),
    traveler: load_each(state, job, queued, :traveler).remove(0),
    final_test: load_each(state, job, queued, :final_test).remove(0),
    starts: load_each(state, job, queued, :starts).pop(),
  })
}

fn load_each(state: State, job: jobs.Job<Ticket>, queued: Lot, kind: FileKind) -> List<Source> {
  claim every contents: List<List<u8>> {
    if has_sources(state, job, queued, contents) {
      succeeds and result == sources_of(queued.files.all, contents, kind)
    }
  }

  var sources = List<Source>()
  for at, file in queued.files.all {
    if file.kind != kind { continue }
    content = bulk.get(state.chunks, access.admit_job(job), queued.address(:source, at))
    sources.push(Source { name: file.name, content })
  }

  sources
}

fn settle(edit state: State, job: jobs.Job<Ticket>, outcome: Outcome) {
  spec reader = access.admit_job(job)

  // The outcome is stored whole, and only for the upload that it was worked out for.
  claim if awaited_lot(old state, job) is some(awaited) {
    reader.stored_lot(state, job.value.lot) == Lot { ..awaited, status: outcome.status }
      and bulk.holds_all(state.chunks, reader, awaited.upload_id, :wafer, outcome.encoded_wafers)
  } else {
    identical(state, old state)
  }

  // The harm: a job changes another lot.
  claim every key: (Text, Text) {
    key == (job.value.team, job.value.lot)
      or identical(state.lots.row(key), (old state).lots.row(key))
  }

  claim bulk.differ_only_in_upload(state.chunks, (old state).chunks, job.value.upload_id)

  queued = queued_lot(state, job) else return
  viewer = access.admit_job(job)
  bulk.remove_all(edit state.chunks, queued.upload_id)
  wafers = outcome.encoded_wafers.map(encoded => encoded[..])
  bulk.put_all(edit state.chunks, viewer, queued.upload_id, :wafer, wafers)

  settled = Lot { ..queued, status: outcome.status }
  state.lots.put(viewer.key(job.value.lot), Private(viewer.team(), settled))
}
