// The routes that show a reconciled lot die by die.
import csv
import error
import format
import json { Json }
import server/exports
import server/http { Request, SignedIn }
import server/sheets
import server/verbs { Verbs }
import ./access
import ./lot { Report, WaferSummary }
import ./reconcile { AttributedWafer, Fate }
import ./state { database }
import ./stored_files

// The largest lot has some five million dies, which may all be on one wafer.
pub fn add_routes(edit router: http.Router<Text>) {
  router.with(http.Options { cpu: 5s }, group => {
    group.read("GET /teams/:team/lots/:name/wafers/:wafer", show_wafer)
  })

  router.with(http.Options { ..exports.long, cpu: 60s }, group => {
    group.stream("GET /teams/:team/lots/:name/dies.csv", download)
  })
}

fn report_of(caller: SignedIn<Text>, team: Str, name: Str) -> Report {
  found = access.lot(database.state(), caller, team, name, :read_lots)
  :reconciled(report) = found.status
    else fail error.conflict("Only a reconciled lot has an attribution.", code: "not_reconciled")
  report
}

type PageSize = Int where 1 <= it <= 10_000
data Wanted is http.Query { from: Size = 0, limit: PageSize = 1_000 }
data DieView { x: Int, y: Int, bin: Int, fate: Fate, basis: Text }
data WaferView is Json { summary: format.Flat<WaferSummary>, dies: List<DieView>, next: Int? }

fn show_wafer(
  caller: SignedIn<Text>,
  request: Request,
  team: Str,
  name: Str,
  wafer: Str,
  wanted: Wanted,
) -> WaferView {
  report = report_of(caller, team, name)
  found = error.found(report.wafers.first_where(each => each.summary.wafer == wafer))
  content = stored_files.read(found.dies)
  request.compute(() => page_of(found.summary, stored_files.decode_wafer(content), wanted))
}

fn page_of(summary: WaferSummary, attributed: AttributedWafer, wanted: Wanted) -> WaferView {
  size = attributed.fates.size
  end = min(wanted.from + wanted.limit, size)
  var dies = List<DieView>()
  for at in wanted.from..end {
    (die, fate) = (attributed.wafer.dies[at], attributed.fates[at])
    dies.push(DieView { x: die.x, y: die.y, bin: die.bin, fate, basis: fate.basis })
  }

  WaferView {
    summary: format.Flat { value: summary },
    dies,
    next: if end < size { end } else { none },
  }
}

const header: List<Text> = [
  "lot", "wafer", "x", "y", "bin", "fate", "basis", "scrap_step", "scrap_cause",
]

const rows_per_batch = 2_000

fn download(caller: SignedIn<Text>, edit out: http.Stream, request: Request, team: Str, name: Str) {
  report = report_of(caller, team, name)
  exports.send_with(
    database.upload_folder().path,
    caller.id,
    exports.File { name: "{name}-dies.csv", content_type: sheets.content_type },
    spool => {
      var sheet = csv.Writer.for_people(',', [
        :words,
        :words,
        :general,
        :general,
        :general,
        :general,
        :general,
        :words,
      ])
      sheet.write_row(header)
      for wafer in report.wafers {
        content = stored_files.read(wafer.dies)
        attributed = request.compute(() => Frozen.of(stored_files.decode_wafer(content)))
        for at in 0..attributed.fates.size {
          write_die(edit sheet, name, attributed, at)
          if at % rows_per_batch == 0 { sheets.add(edit spool, edit sheet) }
        }
      }

      sheets.add(edit spool, edit sheet)
    },
    () => {
      _ = access.admit(database.state(), caller, team, :read_lots)
      true
    },
    edit out,
  )
}

fn write_die(edit sheet: csv.Writer, lot_name: Str, attributed: AttributedWafer, at: Size) {
  (wafer, fate) = (attributed.wafer, attributed.fates[at])
  die = wafer.dies[at]
  sheet.write_row([
    lot_name,
    wafer.name,
    "{die.x}",
    "{die.y}",
    "{die.bin}",
    fate.name,
    fate.basis,
    wafer.scrap?.step else "",
    wafer.scrap?.cause.name else "",
  ])
}
