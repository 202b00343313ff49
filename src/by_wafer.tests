// Uploads lots whose files say what each wafer started or ended with.
import server/scenarios { Reply }
import ./helpers { TestFile, TestTeam, new_team, put_files, with_server }

with scenarios

fn file(part: Str, lines: [Text]) -> TestFile {
  TestFile { part, name: "{part}.csv", text: lines.join("\n") + "\n" }
}

// Three of each wafer's four dies pass.
fn maps_of(wafers: [Str]) -> List<TestFile> {
  wafers.map(wafer => {
    rows = ["0,0,1", "1,0,1", "0,1,1", "1,1,7"].map(die => "{wafer},{die}")
    file("map", ["wafer,x,y,bin"] + rows)
  })
}

fn traveler(step: Str = "etch,,") -> TestFile { file("traveler", ["step,scrapped,broken", step]) }
fn tested(rows: [Text]) -> TestFile { file("final_test", ["wafer,good,failed"] + rows) }

fn totals(good: Int, failed: Int) -> TestFile {
  file("final_test", ["good,failed", "{good},{failed}"])
}

fn settle(team: TestTeam, lot: Str, files: [TestFile]) -> Reply {
  expect put_files(team.lead, team.lot(lot), files).status() == 202
  team.settled(lot)
}

const fates: List<Text> = ["good", "scrapped", "inked", "failed", "unexplained"]

// The dies started, and then those of each of `fates`.
fn counts_at(summary: Reply, path: Str) -> List<Int> {
  expect summary.text_at("status") == "reconciled"
  (["started"] + fates).map(name => summary.int_at("{path}.{name}"))
}

fn problem_of(summary: Reply) -> Text {
  expect summary.text_at("status") == "rejected"
  summary.text_at("problem")
}

fn download(team: TestTeam, lot: Str) -> List<Text> {
  team.lead.get(team.lot("{lot}/dies.csv")).body.lines()[1..].map(row => copy row)
}

test "each wafer has its own row's parts, and one with no row had none tested" {
  with_server(() => {
    team = new_team("ann")
    files = maps_of(["W1", "W2", "W10"]) + [traveler(), tested(["W2,1,0", "W1,2,1"])]
    summary = settle(team, "D", files)
    expect summary.text_at("test_counts") == "by_wafer"
    expect counts_at(summary, "counts") == [12, 3, 0, 3, 1, 5]
    expect counts_at(summary, "wafers.0.counts") == [4, 2, 0, 1, 1, 0]
    expect counts_at(summary, "wafers.1.counts") == [4, 1, 0, 1, 0, 2]
    expect counts_at(summary, "wafers.2.counts") == [4, 0, 0, 1, 0, 3]

    for at, wafer in ["W1", "W2", "W10"] {
      rows = download(team, "D").filter(row => row.starts_with("D,{wafer},"))
      expect [rows.size] + fates.map(fate => rows.count(row => row.contains(",{fate},")))
        == counts_at(summary, "wafers.{at}.counts")
    }
  })
}

test "the first wafer with too many parts flags its lot, even if the totals fit" {
  with_server(() => {
    team = new_team("ann")
    maps = maps_of(["W1", "W2", "W10"])
    summary = settle(team, "E", maps + [traveler(), tested(["W10,4,0", "W2,2,2", "W1,0,0"])])
    expect summary.text_at("status") == "flagged"
    expect summary.json_at("flag")
      == `{"reason":"too_many_tested","allowed":3,"final_test":{"good":2,"failed":2},"wafer":"W2"}`

    scrapped = settle(team, "E", maps + [traveler("etch,W1,"), tested(["W1,1,0"])])
    expect scrapped.text_at("status") == "flagged"
    expect scrapped.json_at("flag")
      == `{"reason":"too_many_good","allowed":0,"final_test":{"good":1,"failed":0},"wafer":"W1"}`
  })
}

test "a row for a wafer that isn't in the lot, or a second row, rejects it before any flag" {
  with_server(() => {
    team = new_team("ann")
    others = maps_of(["W1", "W2", "W10"]) + [traveler()]
    expect problem_of(settle(team, "E", others + [tested(["W1,9,0", "TOTAL,9,0"])]))
      == "final_test.csv: wafer TOTAL isn't in the lot"
    expect problem_of(settle(team, "E", others + [tested(["W1,1,0", "W1,1,0"])]))
      == "final_test.csv: wafer W1 has more than one row"
  })
}

test "only a reconciled lot says how final test was counted, and the list of lots does too" {
  with_server(() => {
    team = new_team("ann")
    others = maps_of(["W1"]) + [traveler()]
    expect settle(team, "A", others + [totals(2, 1)]).text_at("test_counts") == "by_lot"
    expect settle(team, "B", others + [tested(["W1,2,1"])]).text_at("test_counts") == "by_wafer"
    expect not settle(team, "C", others + [tested(["W1,9,0"])]).contains("test_counts")

    list = team.lead.get("{team.path}/lots")
    expect list.text_at("lots.0.test_counts") == "by_lot"
    expect list.text_at("lots.1.test_counts") == "by_wafer"
    expect not list.json_at("lots.2").contains("test_counts")
  })
}
