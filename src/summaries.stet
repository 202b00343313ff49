// The routes that sum up a team's lots.
import format
import json { Json }
import server/http { Request, SignedIn }
import server/members { Members }
import server/verbs { Verbs }
import ./access
import ./lot { FileKind, Lot, TestScope, WaferSummary }
import ./reconcile { Counts, Flag }
import ./state { database, State }

pub fn add_routes(edit router: http.Router<Text>) {
  router.read("GET /teams/:team/lots", list)
  router.with(access.keys_too, group => group.read("GET /teams/:team/lots/:name", show))
}

pub type StatusName = queued | reconciled | flagged | rejected

pub data Summary {
  lot: Text,
  status: StatusName = :queued,
  counts: Counts? = none,
  test_counts: TestScope? = none,
  flag: Flag? = none,
  problem: Text? = none,
  uploaded_at: Moment,
  uploaded_by: Text,
}

pub data FileView { number: Int, kind: FileKind, name: Text, bytes: Int, sha256: Text }
pub data Detail { summary: format.Flat<Summary>, wafers: List<WaferSummary>, files: List<FileView> }
pub Detail is Json

// The summary has the stored result, and nothing that belongs to another status.
spec fn shows(summary: Summary, name: Str, stored: Lot) -> Bool {
  summary.lot == name
    and summary.test_counts
      == if stored.status is :reconciled(report) { report.test_counts } else { none }
    and match (stored.status, summary.status, summary.counts, summary.flag, summary.problem) {
      (:queued, :queued, none, none, none) => true
      (:reconciled(report), :reconciled, some(counts), none, none) => counts == report.counts
      (:flagged(stored_flag), :flagged, none, some(flag), none) => flag == stored_flag
      (:rejected(rejection), :rejected, none, none, some(problem)) => problem == rejection.reason
      else => false
    }
}

fn summarize(name: Str, stored: Lot) -> Summary {
  claim shows(result, name, stored)

  queued = Summary { lot: name, uploaded_at: stored.uploaded_at, uploaded_by: stored.uploaded_by }
  match stored.status {
    :queued => queued
    :reconciled(report) => Summary {
      ..queued,
      status: :reconciled,
      counts: report.counts,
      test_counts: report.test_counts,
    }
    :flagged(flag) => Summary { ..queued, status: :flagged, flag }
    :rejected(rejection) => Summary { ..queued, status: :rejected, problem: rejection.reason }
  }
}

pub fn detail(name: Str, stored: Lot) -> Detail {
  claim shows(result.summary.value, name, stored)
  claim if stored.status is :reconciled(report) {
    result.wafers == report.wafers
  } else {
    result.wafers.is_empty()
  }

  var files = List<FileView>()
  for at, each in stored.files.all {
    files.push(FileView {
      number: at + 1,
      kind: each.kind,
      name: each.name,
      bytes: each.file.blob.size,
      sha256: each.file.sha256,
    })
  }

  var wafers = List<WaferSummary>()
  if stored.status is :reconciled(report) { wafers = report.wafers }
  Detail { summary: format.Flat { value: summarize(name, stored) }, wafers, files }
}

fn show(caller: SignedIn<Text>, team: Str, name: Str) -> Detail {
  look_up(database.state(), database.members(), caller, team, name)
}

// privacy.stet proves that this shows an outsider nothing, so keep all of `show`'s logic here.
pub fn look_up(
  state: State,
  accounts: Members,
  caller: SignedIn<Text>,
  team: Str,
  name: Str,
) -> Detail {
  viewer = access.admit_uploader(state, accounts, caller, team)
  detail(name, viewer.open(state.lots.get(viewer.key(name))))
}

type PageSize = Int where 1 <= it <= 500
data Wanted is http.Query { from: Text = "", limit: PageSize = 100 }
data LotPage is Json { lots: List<Summary>, next: Text? }

fn list(caller: SignedIn<Text>, request: Request, team: Str, wanted: Wanted) -> LotPage {
  database.read(request, state => {
    viewer = access.admit(state, caller, team, :read_lots)
    page = state.lots.all()
      .under(viewer.team())
      .page(wanted.from, wanted.limit, ((_, name), row) => {
        summarize(name, try viewer.read(row))
      })

    LotPage { lots: page.items, next: page.next }
  })
}
