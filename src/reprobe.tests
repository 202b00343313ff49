// Uploads lots in which a die was probed more than once.
import server/scenarios
import ./helpers { counts_at, new_team, no_place, problem_of, with_server }
import ./test_files { TestFile, file, map_of, plain_map, starts, tested, totals, traveler }

with scenarios

test "a die that recovers is one good die, and its map reads back with all of its rows" {
  with_server(() => {
    team = new_team("ann")
    map = plain_map("W1", ["W1,1,1,1"])
    expect counts_at(team.settle("A", [map, traveler(), totals(4, 0)]), "counts")
      == [4, 4, 0, 0, 0, 0]

    page = team.lead.get(team.lot("A/wafers/W1"))
    expect page.int_at("dies.size") == 4
    expect page.json_at("dies.3") == `{"x":1,"y":1,"bin":1,"fate":"good","basis":"allocated"}`
    expect team.download("A")
      == ["0,0", "1,0", "0,1", "1,1"].map(place => "A,W1,{place},1,good,allocated,,")
    expect team.lead.get(team.lot("A/files/1")).bytes() == map.content
  })
}

test "a worse last reading counts too, and the maps then allow fewer parts" {
  with_server(() => {
    team = new_team("ann")
    others = [plain_map("W1", ["W1,0,0,9"]), traveler()]
    flagged = team.settle("B", others + [totals(3, 0)])
    expect flagged.text_at("status") == "flagged"
    expect flagged.json_at("flag")
      == `{"reason":"too_many_good","allowed":2,"final_test":{"good":3,"failed":0}}`

    expect counts_at(team.settle("B", others + [totals(2, 0)]), "counts") == [4, 2, 0, 2, 0, 0]
    expect team.download("B")[0] == "B,W1,0,0,9,inked,traced,,"
  })
}

test "a die's rows needn't be together, and another wafer's die in its place is another die" {
  with_server(() => {
    team = new_team("ann")
    map = map_of(["W1,0,0,7", "W2,0,0,3", "W1,0,0,1", "W2,0,0,1", "W1,0,0,5"])
    expect counts_at(team.settle("C", [map, traveler(), tested(["W2,1,0"])]), "counts")
      == [2, 1, 0, 1, 0, 0]
    expect team.download("C") == ["C,W1,0,0,5,inked,traced,,", "C,W2,0,0,1,good,allocated,,"]
  })
}

test "the last row alone says whether a die is inked, even if its result is empty" {
  with_server(() => {
    team = new_team("ann")
    rows: List<Text> = ["W1,0,0,1,fail", "W1,1,0,1,", "W1,0,0,1,", "W1,1,0,1,fail"]
    map = file("map", ["wafer,x,y,bin,result"] + rows)
    expect counts_at(team.settle("D", [map, traveler(), totals(1, 0)]), "counts")
      == [2, 1, 0, 1, 0, 0]
    expect team.download("D") == ["D,W1,0,0,1,good,allocated,,", "D,W1,1,0,1,inked,traced,,"]
  })
}

test "a start list is compared with a wafer's dies, and not with its rows" {
  with_server(() => {
    team = new_team("ann")
    others = [plain_map("W1", ["W1,1,1,1"]), traveler(), totals(4, 0)]
    expect problem_of(team.settle("E", others + [starts(["W1,5"])]))
      == "wafer W1 started with 5 dies, but its maps have 4"
    expect counts_at(team.settle("E", others + [starts(["W1,4"])]), "counts") == [4, 4, 0, 0, 0, 0]
  })
}

test "a scrapped wafer's die is scrapped once, and shows its last bin" {
  with_server(() => {
    team = new_team("ann")
    files = [plain_map("W1", ["W1,1,1,1"]), starts(["W1,6"]), traveler("etch,W1,"), totals(0, 0)]
    expect counts_at(team.settle("F", files), "counts") == [6, 0, 6, 0, 0, 0]

    mapped = [(0, 0), (1, 0), (0, 1), (1, 1)].map(((x, y)) => {
      "\{\"x\":{x},\"y\":{y},\"bin\":1,\"fate\":\"scrapped\",\"basis\":\"traced\"}"
    })

    expect team.lead.get(team.lot("F/wafers/W1")).json_at("dies")
      == "[{mapped.join(",")},{no_place},{no_place}]"
  })
}

test "a row that can't be read rejects its lot, even if a later one would replace it" {
  with_server(() => {
    team = new_team("ann")
    files = [map_of(["W1,0,0,oops", "W1,0,0,1"]), traveler(), totals(1, 0)]
    expect problem_of(team.settle("G", files)) == "map.csv: bin: must be a whole number, on line 2"
  })
}

fn second_map(rows: [Text]) -> TestFile { map_of(rows).named("second.csv") }

test "two maps may share a die if their last readings agree, and their order doesn't matter" {
  with_server(() => {
    team = new_team("ann")
    (first, second) =
      (plain_map("W1", ["W1,1,1,1"]), second_map(["W1,1,1,9", "W1,2,1,1", "W1,1,1,1"]))
    others = [traveler(), totals(3, 1)]
    expect counts_at(team.settle("A", [first, second] + others), "counts") == [5, 3, 0, 0, 1, 1]
    expect team.upload("A", [second, first] + others).status() == 200

    dies = team.download("A")
    expect team.lead.delete(team.lot("A")).status() == 204
    _ = team.settle("A", [second, first] + others)
    expect team.download("A") == dies
  })
}

test "two maps that disagree on a die reject their lot, until its rows are in one map" {
  with_server(() => {
    team = new_team("ann")
    (first, second) = (plain_map("W1"), second_map(["W1,1,1,1", "W2,0,0,1"]))
    others = [traveler(), totals(5, 0)]
    rest = "disagree on die (1, 1) of wafer W1, so put its rows in one map"
    expect problem_of(team.settle("A", [first, second] + others)) == "map.csv and second.csv {rest}"
    expect problem_of(team.settle("B", [second, first] + others)) == "second.csv and map.csv {rest}"

    mended: List<TestFile> = [plain_map("W1", ["W1,1,1,1"]), second_map(["W2,0,0,1"])]
    expect counts_at(team.settle("A", mended + others), "counts") == [5, 5, 0, 0, 0, 0]
  })
}

test "a map whose dies are all in other maps rejects its lot, wherever it comes" {
  with_server(() => {
    team = new_team("ann")
    (whole, subset) = (plain_map("W1"), second_map(["W1,0,0,7", "W1,0,0,1"]))
    for lot, maps in [[whole, subset], [subset, whole]] {
      expect problem_of(team.settle("A{lot}", maps + [traveler(), totals(3, 0)]))
        == "second.csv: it adds no dies, as other maps list them all"
    }
  })
}
