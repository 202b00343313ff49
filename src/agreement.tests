// Uploads generated lots, and checks every view of them against the model and against each other.
import csv
import json { Json }
import server/scenarios { Reply }
import ./helpers { TestTeam, fates, new_team, with_server }
import ./model { Additions, Draw, ModelFlag, ModelLot, WaferName }
import ./test_files { TestFile, raw_file }

with scenarios

// These are the replies as README.md describes them, and not the server's own types.
data ShownDie is Json { x: Int?, y: Int?, bin: Int?, fate: Text, basis: Text }
data Page is Json { dies: List<ShownDie>, next: Int? }

type PageSize = Int where 1 <= it <= 4

fn counts_of(dies: [ShownDie]) -> Text {
  var counts = json.object().put("started", dies.size)
  for fate in fates {
    counts = counts.put(fate, dies.count(die => die.fate == fate))
  }

  counts.finish()
}

// Follows `next` to the wafer's last page. Each page has to begin with the wafer's summary.
fn page_through(team: TestTeam, wafer: Str, limit: Int, summary: Str) -> List<ShownDie> {
  var dies = List<ShownDie>(), from = 0
  loop {
    reply = team.lead.get(team.lot("A1/wafers/{wafer}?from={from}&limit={limit}"))
    expect reply.body.starts_with(summary.trim_suffix("}") + ",")
    page = json.decode<Page>(reply.body)
    expect 1 <= page.dies.size <= limit
    dies.extend(page.dies)
    from = page.next else return dies
  }
}

fn check_dies(lot: ModelLot, name: WaferName, shown: [ShownDie]) {
  expect shown.size == lot.started(name)
  for die in shown[lot.dies_on(name).size..] {
    expect die == ShownDie { x: none, y: none, bin: none, fate: "scrapped", basis: "traced" }
  }

  if not lot.rows.is_empty() {
    expect shown.count(die => die.fate == "good") == lot.row_of(name).good
    expect shown.count(die => die.fate == "failed") == lot.row_of(name).failed
  }

  for at, die in lot.dies_on(name) {
    expect shown[at].x == die.x and shown[at].y == die.y and shown[at].bin == die.bin.number
    if lot.traced_fate(die) is some(fate) {
      expect shown[at].fate == fate and shown[at].basis == "traced"
    } else {
      expect shown[at].fate[..] is "good" | "failed" | "unexplained"
        and shown[at].basis == "allocated"
    }
  }
}

fn check_reconciled(team: TestTeam, lot: ModelLot, summary: Reply, limit: Int) {
  expect summary.text_at("status") == "reconciled"
  expect summary.text_at("test_counts") == if lot.rows.is_empty() { "by_lot" } else { "by_wafer" }
  expect summary.int_at("wafers.size") == lot.wafers().size

  var all = List<ShownDie>(), rows = List<Text>()
  for at, name in lot.wafers() {
    dies = page_through(team, name.label, limit, summary.json_at("wafers.{at}"))
    check_dies(lot, name, dies)
    expect summary.text_at("wafers.{at}.wafer") == name.label
    expect summary.json_at("wafers.{at}.counts") == counts_of(dies)

    (step, cause) = lot.loss_of(name) else ("", "")
    scrap = json.object().put("step", step).put("cause", cause).finish()
    expect summary.json_at("wafers.{at}").contains(scrap) == (lot.loss_of(name) is not none)

    all.extend(dies)
    for die in dies {
      place = [die.x, die.y, die.bin].map(cell => cell.map(n => "{n}") else "").join(",")
      rows.push("A1,{name.label},{place},{die.fate},{die.basis},{step},{cause}")
    }
  }

  expect summary.json_at("counts") == counts_of(all)
  expect summary.int_at("counts.started") == lot.wafers().sum(name => lot.started(name))
  expect summary.int_at("counts.good") == lot.good and summary.int_at("counts.failed") == lot.failed
  expect team.lead.get("{team.path}/lots").json_at("lots.0.counts") == counts_of(all)

  sheet = csv.rows(team.lead.get(team.lot("A1/dies.csv")).body, ',')
  expect sheet[1..].map(row => row.join(",")) == rows
}

fn check_flagged(team: TestTeam, flag: ModelFlag, summary: Reply) {
  expect summary.text_at("status") == "flagged" and not summary.contains("counts")
  expect summary.int_at("flag.allowed") == flag.allowed
  expect summary.int_at("flag.final_test.good") == flag.good
  expect summary.int_at("flag.final_test.failed") == flag.failed
  expect summary.json_at("flag").contains("wafer") == (flag.wafer is not none)
  if flag.wafer is some(name) { expect summary.text_at("flag.wafer") == name.label }
  expect summary.text_at("flag.reason")
    == if flag.good > flag.allowed { "too_many_good" } else { "too_many_tested" }
  expect team.lead.get(team.lot("A1/dies.csv")).status() == 409
}

fn check_lot(lot: ModelLot, limit: Int) {
  maps = lot.maps().map(map => raw_file("map", map))
  var files: List<TestFile> = [
    raw_file("final_test", lot.final_test()),
    raw_file("traveler", lot.traveler()),
  ]
  if maps.get(0) is some(first) { files.insert(0, first) }
  if maps.get(1) is some(second) { files.push(second) }
  if lot.start_list() is some(list) { files.push(raw_file("starts", list)) }
  with_server(() => {
    team = new_team("ann")
    summary = team.settle("A1", files)
    if lot.flag() is some(flag) { return check_flagged(team, flag, summary) }
    check_reconciled(team, lot, summary, limit)
  })
}

test "the summary, the wafer pages and the download agree with a generated lot's files" (
  draw: Draw,
  limit: PageSize,
) {
  set_time_limit(2m)
  check_lot(draw.lot(), limit)
}

test "they agree with a generated start list and final test by wafer too" (
  draw: Draw,
  additions: Additions,
  limit: PageSize,
) {
  set_time_limit(2m)
  check_lot(draw.lot_with(additions), limit)
}
