// Uploads lots whose files say what each wafer started or ended with.
import json
import server/scenarios { Reply }
import ./helpers { TestTeam, counts_at, fates, new_team, no_place, problem_of, with_server }
import ./test_files { TestFile, plain_maps, starts, tested, totals, traveler }

with scenarios

test "each wafer has its own row's parts, and one with no row had none tested" {
  with_server(() => {
    team = new_team("ann")
    files = plain_maps(["W1", "W2", "W10"]) + [traveler(), tested(["W2,1,0", "W1,2,1"])]
    summary = team.settle("D", files)
    expect summary.text_at("test_counts") == "by_wafer"
    expect counts_at(summary, "counts") == [12, 3, 0, 3, 1, 5]
    expect counts_at(summary, "wafers.0.counts") == [4, 2, 0, 1, 1, 0]
    expect counts_at(summary, "wafers.1.counts") == [4, 1, 0, 1, 0, 2]
    expect counts_at(summary, "wafers.2.counts") == [4, 0, 0, 1, 0, 3]

    for at, wafer in ["W1", "W2", "W10"] {
      rows = team.download("D").filter(row => row.starts_with("D,{wafer},"))
      expect [rows.size] + fates.map(fate => rows.count(row => row.contains(",{fate},")))
        == counts_at(summary, "wafers.{at}.counts")
    }
  })
}

test "the first wafer with too many parts flags its lot, even if the totals fit" {
  with_server(() => {
    team = new_team("ann")
    maps = plain_maps(["W1", "W2", "W10"])
    summary = team.settle("E", maps + [traveler(), tested(["W10,4,0", "W2,2,2", "W1,0,0"])])
    expect summary.text_at("status") == "flagged"
    expect summary.json_at("flag")
      == `{"reason":"too_many_tested","allowed":3,"final_test":{"good":2,"failed":2},"wafer":"W2"}`

    scrapped = team.settle("E", maps + [traveler("etch,W1,"), tested(["W1,1,0"])])
    expect scrapped.text_at("status") == "flagged"
    expect scrapped.json_at("flag")
      == `{"reason":"too_many_good","allowed":0,"final_test":{"good":1,"failed":0},"wafer":"W1"}`
  })
}

test "a row for a wafer that isn't in the lot, or a second row, rejects it before any flag" {
  with_server(() => {
    team = new_team("ann")
    others = plain_maps(["W1", "W2", "W10"]) + [traveler()]
    expect problem_of(team.settle("E", others + [tested(["W1,9,0", "TOTAL,9,0"])]))
      == "final_test.csv: wafer TOTAL isn't in the lot"
    expect problem_of(team.settle("E", others + [tested(["W1,1,0", "W1,1,0"])]))
      == "final_test.csv: wafer W1 has more than one row"
  })
}

test "only a reconciled lot says how final test was counted, and the list of lots does too" {
  with_server(() => {
    team = new_team("ann")
    others = plain_maps(["W1"]) + [traveler()]
    expect team.settle("A", others + [totals(2, 1)]).text_at("test_counts") == "by_lot"
    expect team.settle("B", others + [tested(["W1,2,1"])]).text_at("test_counts") == "by_wafer"
    expect not team.settle("C", others + [tested(["W1,9,0"])]).contains("test_counts")

    list = team.lead.get("{team.path}/lots")
    expect list.text_at("lots.0.test_counts") == "by_lot"
    expect list.text_at("lots.1.test_counts") == "by_wafer"
    expect not list.json_at("lots.2").contains("test_counts")
  })
}

// W3 was scrapped before probe.
fn lot_a(final_test: TestFile = totals(4, 1), first_row: Str = "W3,4") -> List<TestFile> {
  plain_maps(["W1", "W2"]) + [starts([first_row, "W1,4", "W2,4"]), traveler("etch,W3,"), final_test]
}

test "with a start list, a scrapped wafer needs no map" {
  with_server(() => {
    team = new_team("ann")
    summary = team.settle("A", lot_a())
    expect summary.text_at("test_counts") == "by_lot"
    expect counts_at(summary, "counts") == [12, 4, 4, 2, 1, 1]
    expect team.lead.get(team.lot("A/wafers/W3")).json_at("dies")
      == "[{List.filled(4, no_place).join(",")}]"

    rows = team.download("A")
    expect rows.size == 12
    expect rows[8..].all(row => row == "A,W3,,,,scrapped,traced,etch,scrapped")
  })
}

test "a start list is kept with its lot's files, and is compared as they are" {
  with_server(() => {
    team = new_team("ann")
    expect team.settle("A", lot_a()).text_at("files.2.kind") == "starts"
    expect team.lead.get(team.lot("A/files/3")).body == "wafer,dies\nW3,4\nW1,4\nW2,4\n"

    expect team.upload("A", lot_a()).status() == 200
    expect team.upload("A", lot_a(first_row: "W3,5")).status() == 409
    expect team.upload("A", lot_a().filter(each => each.field != "starts")).status() == 409
  })
}

fn placed(x: Int, y: Int, bin: Int) -> Text {
  place = json.object().put("x", x).put("y", y).put("bin", bin)
  place.put("fate", "scrapped").put("basis", "traced").finish()
}

test "a broken wafer's unmapped dies follow its partial map" {
  with_server(() => {
    team = new_team("ann")
    others = [starts(["W1,4", "W2,6"]), traveler("probe,,W2"), totals(3, 0)]
    summary = team.settle("B", plain_maps(["W1", "W2"]) + others)
    expect counts_at(summary, "counts") == [10, 3, 6, 1, 0, 0]

    first = team.lead.get(team.lot("B/wafers/W2?limit=3"))
    expect first.json_at("dies") == "[{placed(0, 0, 1)},{placed(1, 0, 1)},{placed(0, 1, 1)}]"
    last = team.lead.get(team.lot("B/wafers/W2?limit=3&from={first.int_at("next")}"))
    expect last.json_at("dies") == "[{placed(1, 1, 7)},{no_place},{no_place}]"
    expect not last.contains("next")
  })
}

fn settle_lot_c(team: TestTeam, rows: [Text], step: Str = "etch,,") -> Reply {
  team.settle("C", plain_maps(["W1", "W2"]) + [starts(rows), traveler(step), totals(2, 1)])
}

test "a start list that disagrees with the maps rejects its lot, and the wafer is named" {
  with_server(() => {
    team = new_team("ann")
    expect problem_of(settle_lot_c(team, ["W1,4", "W2,4", "W3,4"]))
      == "wafer W3 started with 4 dies, but has no map"
    expect problem_of(settle_lot_c(team, ["W1,4", "W2,5"]))
      == "wafer W2 started with 5 dies, but its maps have 4"
    expect problem_of(settle_lot_c(team, ["W1,4", "W2,3"], "etch,W2,"))
      == "wafer W2 started with 3 dies, but its maps have 4"
    expect problem_of(settle_lot_c(team, ["W1,4"]))
      == "wafer W2 has a map, but isn't in the start list"
    expect problem_of(settle_lot_c(team, ["W1,4", "W2,4", "W2,4"]))
      == "starts.csv: wafer W2 has more than one row"
    expect counts_at(settle_lot_c(team, ["W1,4", "W2,4"]), "counts") == [8, 2, 0, 2, 1, 3]
  })
}

test "a start list and final test by wafer work together" {
  with_server(() => {
    team = new_team("ann")
    summary = team.settle("F", lot_a(tested(["W1,3,0", "W2,1,1", "W3,0,0"])))
    expect summary.text_at("test_counts") == "by_wafer"
    expect counts_at(summary, "counts") == [12, 4, 4, 2, 1, 1]
    expect counts_at(summary, "wafers.0.counts") == [4, 3, 0, 1, 0, 0]
    expect counts_at(summary, "wafers.1.counts") == [4, 1, 0, 1, 1, 1]
    expect counts_at(summary, "wafers.2.counts") == [4, 0, 4, 0, 0, 0]
  })
}

// Its download is tried in test/load.py.
test "a lot that was all scrapped before probe needs no map, and may list 5,000,000 dies" {
  with_server(() => {
    team = new_team("ann")
    wafers = List.filled_by(25, n => "W{n + 1}")
    rows = wafers.map(wafer => "{wafer},200000")
    others = [traveler("etch,{wafers.join(" ")},"), totals(0, 0)]
    expect counts_at(team.settle("G", others + [starts(rows)]), "counts")
      == [5_000_000, 0, 5_000_000, 0, 0, 0]
    expect problem_of(team.settle("H", others + [starts(["W1,200001"] + rows[1..])]))
      == "starts.csv: it has more than 5000000 dies in all"
  })
}

test "an upload with two start lists, or with neither a map nor a list, is refused" {
  with_server(() => {
    team = new_team("ann")
    expect team.upload("A", lot_a() + [starts(["W1,4"])]).status() == 400
    expect team.upload("A", [traveler(), totals(0, 0)]).status() == 400
  })
}
