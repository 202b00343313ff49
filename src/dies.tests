import server/scenarios { TestClient, becomes_true, close, kill, start, wait, write }
import ./reconcile { Die, Scrap, Wafer }
import ./helpers { fates, new_team, put_lot, with_server }
import ./test_files { map_of, plain_lot, totals, traveler, usual_map, usual_rows, usual_traveler }

with scenarios

test "the download has a row for each die" {
  with_server(() => {
    team = new_team("ann")
    _ = put_lot(team.lead, team.lot("A1"))
    _ = team.settled("A1")
    sheet = team.lead.get(team.lot("A1/dies.csv"))
    expect sheet.header("content-disposition").contains("A1-dies.csv")
    expect sheet.body.trim_prefix("\u{feff}").lines().join("\n") == """
      lot,wafer,x,y,bin,fate,basis,scrap_step,scrap_cause
      A1,W1,0,0,1,good,allocated,,
      A1,W1,1,0,1,failed,allocated,,
      A1,W1,0,1,7,inked,traced,,
      A1,W1,1,1,1,good,allocated,,
      A1,W2,0,0,7,scrapped,traced,backgrind,broken
      A1,W2,1,0,1,scrapped,traced,backgrind,broken
      A1,W2,0,1,9,scrapped,traced,backgrind,broken
      A1,W2,1,1,1,scrapped,traced,backgrind,broken
      A1,W3,0,0,1,unexplained,allocated,,
      A1,W3,1,0,1,failed,allocated,,
      A1,W3,0,1,1,good,allocated,,
      A1,W3,1,1,9,inked,traced,,
      """
  })
}

test "the same dies get the same attribution after a restart, in whatever order they're listed" {
  with_server(() => {
    team = new_team("ann")
    _ = put_lot(team.lead, team.lot("A1"))
    _ = team.settled("A1")
    first = team.lead.get(team.lot("A1/dies.csv")).body
    expect team.lead.delete(team.lot("A1")).status() == 204

    kill()
    start([])
    backward = map_of(usual_rows.lines().reversed().map(row => copy row))
    _ = team.settle("A1", [totals(3, 2), usual_traveler, backward])
    expect team.lead.get(team.lot("A1/dies.csv")).body == first
  })
}

test "a step's name can't run as a formula" {
  with_server(() => {
    team = new_team("ann")
    _ = team.settle("A1", [usual_map, traveler("litho,,\n=1+1,,W2"), totals(3, 2)])
    expect team.lead.get(team.lot("A1/dies.csv")).body.count("'=1+1") == 4
  })
}

test "names that look like numbers are kept, and are marked where a spreadsheet would change them" {
  with_server(() => {
    team = new_team("ann")
    map = map_of(["0", "01", "7", "1e5"].map(wafer => "{wafer},-1,0,1"))
    summary = team.settle("007", [map, traveler(), totals(4, 0)])
    expect summary.text_at("lot") == "007"
    expect List.filled_by(4, at => summary.text_at("wafers.{at}.wafer")) == ["0", "7", "01", "1e5"]

    sheet = csv.rows(team.lead.get(team.lot("007/dies.csv")).body, ',')
    expect sheet[1..].map(row => row[..3].join(" "))
      == ["'007 0 -1", "'007 7 -1", "'007 '01 -1", "'007 '1e5 -1"]
  })
}

test "a wafer's dies are shown a page at a time" {
  with_server(() => {
    team = new_team("ann")
    _ = put_lot(team.lead, team.lot("A1"))
    summary = team.settled("A1")
    first = team.lead.get(team.lot("A1/wafers/W3?limit=3"))
    expect first.json_at("counts") == summary.json_at("wafers.2.counts")
    expect first.json_at("dies.0")
      == `{"x":0,"y":0,"bin":1,"fate":"unexplained","basis":"allocated"}`
    expect first.int_at("dies.size") == 3 and first.int_at("next") == 3

    rest = team.lead.get(team.lot("A1/wafers/W3?from=3"))
    expect rest.json_at("dies") == `[{"x":1,"y":1,"bin":9,"fate":"inked","basis":"traced"}]`
    expect not rest.contains("next")
    expect team.lead.get(team.lot("A1/wafers/W3?from=99")).int_at("dies.size") == 0
    expect team.lead.get(team.lot("A1/wafers/W4")).status() == 404
  })
}

test "a wafer's page has 1 to 10,000 dies" {
  with_server(() => {
    team = new_team("ann")
    _ = team.settle("A", plain_lot())
    page = team.lot("A/wafers/W1")
    expect [0, 1, 10_000, 10_001].map(limit => team.lead.get("{page}?limit={limit}").status())
      == [400, 200, 200, 400]
  })
}

test "a wafer's unmapped dies follow its mapped ones, with no place or bin" {
  scrap = Scrap { step: "etch", cause: :broken }
  wafer = Wafer { name: "W1", scrap, dies: [Die { x: 1, y: 2, bin: 7, is_bad: true }], unmapped: 2 }
  attributed = AttributedWafer { wafer, fates: [:scrapped] }
  summary = WaferSummary { wafer: "W1", scrap, counts: reconcile.count([attributed]) }
  page = page_of(summary, attributed, Wanted { limit: 2 })
  expect page.dies.map(die => die.bin) == [7, none] and page.next == 2

  var sheet = csv.Writer.for_people(',', formats)
  for at in 0..2 { write_die(edit sheet, "A1", attributed, at) }
  expect sheet.take_text().lines()
    == ["A1,W1,1,2,7,scrapped,traced,etch,broken", "A1,W1,,,,scrapped,traced,etch,broken"]
}

test "a flagged lot has no attribution" {
  with_server(() => {
    team = new_team("ann")
    _ = put_lot(team.lead, team.lot("A1"), good: 7)
    _ = team.settled("A1")
    expect team.lead.get(team.lot("A1/dies.csv")).status() == 409
    expect team.lead.get(team.lot("A1/wafers/W1")).status() == 409
  })
}

// Asks for a download on a connection of its own, and then doesn't read it.
fn stall_download(connection: Str, client: TestClient, path: Str) {
  headers = client.headers.map(((name, value)) => "{name}: {value}\r\n").join("")
  _ = write(connection, "GET {path} HTTP/1.1\r\nhost: 127.0.0.1\r\n{headers}\r\n", 0s)
  wait(1s)
}

test "someone with eight downloads under way gets 429, until one ends" {
  set_time_limit(2m)
  with_server(() => {
    team = new_team("ann")
    (bo, _) = team.add("bo", "engineer")
    _ = put_lot(team.lead, team.lot("small"))

    // Each row has the step's name, so this download is more than a connection can hold.
    map = map_of(List.filled_by(2_000, x => "W1,{x},0,1"))
    _ = team.settle("large", [map, traveler("{"e".repeat(200)},W1,"), totals(0, 0)])
    _ = team.settled("small")

    small = team.lot("small/dies.csv")
    for n in 0..8 {
      expect team.lead.get(small).status() == 200
      stall_download("stalled {n}", team.lead, team.lot("large/dies.csv"))
    }

    refused = team.lead.get(small)
    expect refused.status() == 429 and refused.text_at("error") == "too_many"
    expect bo.get(small).status() == 200

    close("stalled 0")
    expect becomes_true(2s, () => team.lead.get(small).status() == 200)
  })
}
