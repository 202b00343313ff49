// The routes that show a reconciled lot die by die.
import csv
import error
import format
import json { Json }
import server/http { Request, SignedIn }
import server/sheets
import server/slots
import server/verbs { Verbs }
import ./access { Viewer }
import ./bulk
import ./lot { Lot, Report, WaferSummary }
import ./reconcile { AttributedWafer, Die, Fate }
import ./state { database, State }

// The largest lot has five million dies, which may all be on one wafer.
pub fn add_routes(edit router: http.Router<Text>) {
  router.with(http.Options { cpu: 10s }, group => {
    group.read("GET /teams/:team/lots/:name/wafers/:wafer", show_wafer)
    group.stream("GET /teams/:team/lots/:name/dies.csv", download)
  })
}

fn report_of(found: Lot) -> Report {
  :reconciled(report) = found.status
    else fail error.conflict("Only a reconciled lot has an attribution.", code: "not_reconciled")
  report
}

// This fails if the caller has left the team, or the lot was deleted, since the request began.
fn read_wafer(
  caller: SignedIn<Text>,
  request: Request,
  team: Str,
  name: Str,
  upload_id: Str,
  at: Size,
) -> Frozen<AttributedWafer> {
  content = database.read(request, state => {
    Frozen.of(
      encoded_wafer(state, access.admit(state, caller, team, :read_lots), name, upload_id, at)
    )
  })

  request.compute(() => Frozen.of(bulk.decode_wafer(content)))
}

fn encoded_wafer(state: State, viewer: Viewer, name: Str, upload_id: Str, at: Size) -> List<u8> {
  claim if succeeds { viewer.stored_lot(state, name)?.upload_id == upload_id }
  claim every wafers: List<List<u8>> {
    if viewer.stored_lot(state, name)?.upload_id == upload_id
        and bulk.holds_all(state.chunks, viewer, upload_id, :wafer, wafers)
        and at < wafers.size {
      succeeds and result == wafers[at]
    }
  }

  if viewer.open(state.lots.get(viewer.key(name))).upload_id != upload_id {
    fail error.conflict("The lot was replaced.", code: "replaced")
  }

  bulk.get(state.chunks, viewer, bulk.Address { upload_id, kind: :wafer, at })
}

type PageSize = Int where 1 <= it <= 10_000
data Wanted is http.Query { from: Size = 0, limit: PageSize = 1_000 }
data DieView { x: i16?, y: i16?, bin: u16?, fate: Fate, basis: Text }
data WaferView is Json { summary: format.Flat<WaferSummary>, dies: List<DieView>, next: Int? }

fn show_wafer(
  caller: SignedIn<Text>,
  request: Request,
  team: Str,
  name: Str,
  wafer: Str,
  wanted: Wanted,
) -> WaferView {
  found = access.lot(database.state(), caller, team, name, :read_lots)
  wafers = report_of(found).wafers
  at = error.found(wafers.find_where(each => each.wafer == wafer))
  page_of(wafers[at], read_wafer(caller, request, team, name, found.upload_id, at), wanted)
}

// The unmapped dies come last, and have no place or bin.
spec fn shows(view: DieView, attributed: AttributedWafer, at: Int) -> Bool {
  view.basis == (if view.fate is :scrapped | :inked { "traced" } else { "allocated" })
    and if attributed.wafer.dies.get(at) is some(die) {
      view.x == die.x
        and view.y == die.y
        and view.bin == die.bin
        and view.fate == attributed.fates[at]
    } else {
      view.x is none and view.y is none and view.bin is none and view.fate is :scrapped
    }
}

fn page_of(summary: WaferSummary, attributed: AttributedWafer, wanted: Wanted) -> WaferView {
  spec left = max(attributed.fates.size + attributed.wafer.unmapped - wanted.from, 0)
  claim result.summary.value == summary
  claim result.dies.size == min(wanted.limit, left)
    and every i in 0..result.dies.size { shows(result.dies[i], attributed, wanted.from + i) }

  // The harm: someone who follows `next` misses a die, or sees one twice.
  claim if result.next is some(next) {
    next == wanted.from + result.dies.size and result.dies.size < left
  } else {
    result.dies.size == left
  }

  size = attributed.wafer.started()
  end = min(wanted.from + wanted.limit, size)
  var dies = List<DieView>()
  for at in wanted.from..end {
    (die, fate) = (attributed.wafer.dies.get(at), attributed.fate_at(at))
    dies.push(DieView { x: die?.x, y: die?.y, bin: die?.bin, fate, basis: fate.basis })
  }

  WaferView {
    summary: format.Flat { value: summary },
    dies,
    next: if end < size { end } else { none },
  }
}

const header: List<Text> = [
  "lot", "wafer", "x", "y", "bin", "fate", "basis", "scrap_step", "scrap_cause",
]

const formats: List<csv.ColumnFormat> = [
  :words,
  :words,
  :general,
  :general,
  :general,
  :general,
  :general,
  :words,
]

const rows_per_batch = 2_000

// A download holds a wafer in memory for as long as its client takes.
const downloads = slots.Limit { name: "downloads", max_per_key: 8 }

fn download(caller: SignedIn<Text>, edit out: http.Stream, request: Request, team: Str, name: Str) {
  found = access.lot(database.state(), caller, team, name, :read_lots)
  wafer_count = report_of(found).wafers.size
  head = http.bytes(200, sheets.content_type, []).as_attachment("{name}-dies.csv")
  slots.try_run(downloads, caller.id, () => out.send_with(head, to => {
    var sheet = csv.Writer.for_people(',', formats)
    to.add("\u{feff}")  // Excel needs this mark to read UTF-8.
    sheet.write_row(header)
    for wafer_at in 0..wafer_count {
      attributed = read_wafer(caller, request, team, name, found.upload_id, wafer_at)
      for at in 0..attributed.fates.size {
        write_die(edit sheet, name, attributed, at)
        if at % rows_per_batch == 0 { to.add(sheet.take_text()) }
      }

      to.add(sheet.take_text())
      if attributed.wafer.unmapped == 0 { continue }

      // The unmapped dies' rows are all alike. Formatting millions would keep others from the core.
      write_die(edit sheet, name, attributed, attributed.fates.size)
      unmapped_row = sheet.take_text()
      for _ in 0..attributed.wafer.unmapped { to.add(unmapped_row) }
    }
  })) else fail error.new(429, "You have too many downloads under way.", code: "too_many")
}

fn write_die(edit sheet: csv.Writer, lot_name: Str, attributed: AttributedWafer, at: Size) {
  (wafer, fate) = (attributed.wafer, attributed.fate_at(at))
  (x, y, bin) = if wafer.dies.get(at) is some(die) {
    ("{die.x}", "{die.y}", "{die.bin}")
  } else {
    ("", "", "")
  }

  sheet.write_row([
    lot_name,
    wafer.name,
    x,
    y,
    bin,
    fate.name,
    fate.basis,
    wafer.scrap?.step else "",
    wafer.scrap?.cause.name else "",
  ])
}
