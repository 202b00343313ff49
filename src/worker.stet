// Reconciles uploaded lots in the background. A lot's job is saved in the same change as the lot,
// so it survives a crash.
import cores
import error
import json { Json }
import tasks
import server/http
import server/jobs
import server/private_rows { Private }
import server/rules
import server/saved_state { Tx }
import server/store
import ./access
import ./bulk
import ./decision { Outcome, decide }
import ./lot { FileKind, Lot }
import ./lot_files { Source, Sources }
import ./state { database, State }

pub data Ticket { team: Text, lot: Text, upload_id: Text }
pub Ticket is Json { is_saved = true }

data Reconciliations {}

Reconciliations is jobs.Queue {
  name = "reconciliations"
  Value = Ticket
}

// Teams take turns, and one team never has every worker, so another team's lot can start at once.
// Bad files reject a lot and don't fail its job, so a failure is the server's, and worth retrying.
const options = jobs.Options {
  max_concurrent: 4,
  max_concurrent_per_owner: 2,
  give_up: :not_ever,
  try_timeout: 10m,
  limits: tasks.Limits { cpu: :total(2m) },
}

pub fn add_workers(edit router: http.Router<Text>) {
  router.background(() => Reconciliations {}.run_calls(database, :exact, work, options))
}

pub fn enqueue(edit tx: Tx, ticket: Ticket) { Reconciliations {}.add(edit tx, ticket.team, ticket) }

fn work(job: jobs.Job<Ticket>) {
  sources = store.read_state(database.state(), state => load(state, job)) else return
  outcome = cores.compute(() => Frozen.of(decide(sources))) else fail error.new(503, "canceled")
  database.change(rules.no_caller(), (state, _) => settle(edit state, job, outcome))
}

// A job may run twice, or after its lot was deleted or replaced. This then returns none.
fn queued_lot(state: State, job: jobs.Job<Ticket>) -> Lot? {
  viewer = access.admit_job(job)
  found = try viewer.read(try state.lots.get(viewer.key(job.value.lot)))
  if found.upload_id == job.value.upload_id and found.status is :queued { found } else { none }
}

fn load(state: State, job: jobs.Job<Ticket>) -> Frozen<Sources>? {
  queued = try queued_lot(state, job)
  Frozen.of(Sources {
    maps: load_each(state, job, queued, :map),
    traveler: load_each(state, job, queued, :traveler).remove(0),
    final_test: load_each(state, job, queued, :final_test).remove(0),
  })
}

fn load_each(state: State, job: jobs.Job<Ticket>, queued: Lot, kind: FileKind) -> List<Source> {
  var sources = List<Source>()
  for at, file in queued.files.all {
    if file.kind != kind { continue }
    content = bulk.get(state.chunks, access.admit_job(job), queued.part(:source, at))
    sources.push(Source { name: file.name, content })
  }

  sources
}

fn settle(edit state: State, job: jobs.Job<Ticket>, outcome: Outcome) {
  queued = queued_lot(state, job) else return
  viewer = access.admit_job(job)
  bulk.remove_all(edit state.chunks, queued.upload_id)
  for at, encoded in outcome.encoded_wafers {
    bulk.put(edit state.chunks, viewer, queued.part(:wafer, at), encoded)
  }

  settled = Lot { ..queued, status: outcome.status }
  state.lots.put(viewer.key(job.value.lot), Private(viewer.team(), settled))
}
