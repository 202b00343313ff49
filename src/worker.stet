// Reconciles uploaded lots in the background. A lot's job is saved in the same change as the lot,
// so it survives a crash.
import cores
import error
import json { Json }
import tasks
import server/attachments
import server/http
import server/jobs
import server/private_rows { Private }
import server/rules
import server/saved_state { Tx }
import ./access
import ./lot { FileKind, Lot, LotFiles, Report, Status, WaferReport }
import ./lot_files { Rejection, Source, Sources }
import ./reconcile { AttributedWafer, Counts, Flag }
import ./state { database, State }
import ./stored_files

pub data Ticket { team: Text, lot: Text, upload_id: Text }
pub Ticket is Json { is_saved = true }

data Reconciliations {}

Reconciliations is jobs.Queue {
  name = "reconciliations"
  Value = Ticket
}

// Teams take turns, and one team never has every worker, so another team's lot can start at once.
// Bad files reject a lot and don't fail its job, so a failure is the server's, and worth retrying.
const options = jobs.Options {
  max_concurrent: 4,
  max_concurrent_per_owner: 2,
  give_up: :not_ever,
  try_timeout: 10m,
  limits: tasks.Limits { cpu: :total(2m) },
}

pub fn add_workers(edit router: http.Router<Text>) {
  router.background(() => Reconciliations {}.run_calls(database, :exact, work, options))
}

pub fn enqueue(edit tx: Tx, ticket: Ticket) { Reconciliations {}.add(edit tx, ticket.team, ticket) }

// A job may run twice, or after its lot was deleted or replaced. It then finds nothing to do.
fn work(job: jobs.Job<Ticket>) {
  queued = access.queued_lot(database.state(), job) else return
  sources = load(queued.files)
  outcome = cores.compute(() => Frozen.of(decide(sources))) else fail error.new(503, "canceled")
  match outcome {
    :rejected(rejection) => save_status(job, :rejected(rejection))
    :flagged(flag) => save_status(job, :flagged(flag))
    :reconciled(counts, wafers) => save_report(job, counts, wafers)
  }
}

fn load(files: LotFiles) -> Sources {
  Sources {
    maps: load_each(files, :map),
    traveler: load_each(files, :traveler).remove(0),
    final_test: load_each(files, :final_test).remove(0),
  }
}

fn load_each(files: LotFiles, kind: FileKind) -> List<Source> {
  files.all
    .filter(each => each.kind == kind)
    .map(each => Source { name: each.name, content: stored_files.read(each.file) })
}

type Outcome = rejected(Rejection) | flagged(Flag) | reconciled(Counts, List<EncodedWafer>)
data EncodedWafer { summary: lot.WaferSummary, dies: List<u8> }

fn decide(sources: Sources) -> Outcome {
  evidence = lot_files.read(sources) catch rejection { return :rejected(rejection) }
  match reconcile.reconcile(evidence) {
    :flagged(flag) => :flagged(flag)
    :reconciled(wafers) => :reconciled(reconcile.count(wafers), wafers.map(encode))
  }
}

fn encode(attributed: AttributedWafer) -> EncodedWafer {
  summary = lot.WaferSummary {
    wafer: attributed.wafer.name,
    scrap: attributed.wafer.scrap,
    counts: reconcile.count([attributed]),
  }

  EncodedWafer { summary, dies: stored_files.encode_wafer(attributed) }
}

fn save_status(job: jobs.Job<Ticket>, status: Status) {
  database.change(rules.no_caller(), (state, _) => settle(edit state, job, status))
}

fn save_report(job: jobs.Job<Ticket>, counts: Counts, encoded: [EncodedWafer]) {
  contents = encoded.map(wafer => wafer.dies[..])
  folder = database.upload_folder()
  attachments.create_many(
    rules.no_caller(),
    job.value.team,
    folder,
    contents,
    database,
    (state, _, files) => {
      wafers = List.filled_by(files.size, at => WaferReport {
        summary: encoded[at].summary,
        dies: files[at],
      })

      settle(edit state, job, :reconciled(Report { counts, wafers }))
    },
  )
}

fn settle(edit state: State, job: jobs.Job<Ticket>, status: Status) {
  queued = access.queued_lot(state, job) else return
  state.lots.put((job.value.team, job.value.lot), Private(job.value.team, Lot { ..queued, status }))
}
