// Uploads lots in which a die was probed more than once.
import server/scenarios
import ./helpers { TestFile, new_team, with_server }
import ./lot_scenes {
  counts_at, download, file, no_place, problem_of, settle, starts, tested, totals, traveler, upload,
}

with scenarios

fn map_of(rows: [Text]) -> TestFile { file("map", ["wafer,x,y,bin"] + rows) }

// Three of W1's four dies pass at first.
fn w1_and(rows: [Text]) -> TestFile {
  map_of(["W1,0,0,1", "W1,1,0,1", "W1,0,1,1", "W1,1,1,7"] + rows)
}

test "a die that recovers is one good die, and its map reads back with all of its rows" {
  with_server(() => {
    team = new_team("ann")
    map = w1_and(["W1,1,1,1"])
    expect counts_at(settle(team, "A", [map, traveler(), totals(4, 0)]), "counts")
      == [4, 4, 0, 0, 0, 0]

    page = team.lead.get(team.lot("A/wafers/W1"))
    expect page.int_at("dies.size") == 4
    expect page.json_at("dies.3") == `{"x":1,"y":1,"bin":1,"fate":"good","basis":"allocated"}`
    expect download(team, "A")
      == ["0,0", "1,0", "0,1", "1,1"].map(place => "A,W1,{place},1,good,allocated,,")
    expect team.lead.get(team.lot("A/files/1")).body == map.text
  })
}

test "a worse last reading counts too, and the maps then allow fewer parts" {
  with_server(() => {
    team = new_team("ann")
    others = [w1_and(["W1,0,0,9"]), traveler()]
    flagged = settle(team, "B", others + [totals(3, 0)])
    expect flagged.text_at("status") == "flagged"
    expect flagged.json_at("flag")
      == `{"reason":"too_many_good","allowed":2,"final_test":{"good":3,"failed":0}}`

    expect counts_at(settle(team, "B", others + [totals(2, 0)]), "counts") == [4, 2, 0, 2, 0, 0]
    expect download(team, "B")[0] == "B,W1,0,0,9,inked,traced,,"
  })
}

test "a die's rows needn't be together, and another wafer's die in its place is another die" {
  with_server(() => {
    team = new_team("ann")
    map = map_of(["W1,0,0,7", "W2,0,0,3", "W1,0,0,1", "W2,0,0,1", "W1,0,0,5"])
    expect counts_at(settle(team, "C", [map, traveler(), tested(["W2,1,0"])]), "counts")
      == [2, 1, 0, 1, 0, 0]
    expect download(team, "C") == ["C,W1,0,0,5,inked,traced,,", "C,W2,0,0,1,good,allocated,,"]
  })
}

test "the last row alone says whether a die is inked, even if its result is empty" {
  with_server(() => {
    team = new_team("ann")
    rows: List<Text> = ["W1,0,0,1,fail", "W1,1,0,1,", "W1,0,0,1,", "W1,1,0,1,fail"]
    map = file("map", ["wafer,x,y,bin,result"] + rows)
    expect counts_at(settle(team, "D", [map, traveler(), totals(1, 0)]), "counts")
      == [2, 1, 0, 1, 0, 0]
    expect download(team, "D") == ["D,W1,0,0,1,good,allocated,,", "D,W1,1,0,1,inked,traced,,"]
  })
}

test "a start list is compared with a wafer's dies, and not with its rows" {
  with_server(() => {
    team = new_team("ann")
    others = [w1_and(["W1,1,1,1"]), traveler(), totals(4, 0)]
    expect problem_of(settle(team, "E", others + [starts(["W1,5"])]))
      == "wafer W1 started with 5 dies, but its maps have 4"
    expect counts_at(settle(team, "E", others + [starts(["W1,4"])]), "counts") == [4, 4, 0, 0, 0, 0]
  })
}

test "a scrapped wafer's die is scrapped once, and shows its last bin" {
  with_server(() => {
    team = new_team("ann")
    files = [w1_and(["W1,1,1,1"]), starts(["W1,6"]), traveler("etch,W1,"), totals(0, 0)]
    expect counts_at(settle(team, "F", files), "counts") == [6, 0, 6, 0, 0, 0]

    mapped = [(0, 0), (1, 0), (0, 1), (1, 1)].map(((x, y)) => {
      "\{\"x\":{x},\"y\":{y},\"bin\":1,\"fate\":\"scrapped\",\"basis\":\"traced\"}"
    })

    expect team.lead.get(team.lot("F/wafers/W1")).json_at("dies")
      == "[{mapped.join(",")},{no_place},{no_place}]"
  })
}

test "a row that can't be read rejects its lot, even if a later one would replace it" {
  with_server(() => {
    team = new_team("ann")
    files = [map_of(["W1,0,0,oops", "W1,0,0,1"]), traveler(), totals(1, 0)]
    expect problem_of(settle(team, "G", files)) == "map.csv: bin: must be a whole number, on line 2"
  })
}

fn second_map(rows: [Text]) -> TestFile { TestFile { ..map_of(rows), name: "second.csv" } }

test "two maps may share a die if their last readings agree, and their order doesn't matter" {
  with_server(() => {
    team = new_team("ann")
    (first, second) = (w1_and(["W1,1,1,1"]), second_map(["W1,1,1,9", "W1,2,1,1", "W1,1,1,1"]))
    others = [traveler(), totals(3, 1)]
    expect counts_at(settle(team, "A", [first, second] + others), "counts") == [5, 3, 0, 0, 1, 1]
    expect upload(team, "A", [second, first] + others) == 200

    dies = download(team, "A")
    expect team.lead.delete(team.lot("A")).status() == 204
    _ = settle(team, "A", [second, first] + others)
    expect download(team, "A") == dies
  })
}

test "two maps that disagree on a die reject their lot, until its rows are in one map" {
  with_server(() => {
    team = new_team("ann")
    (first, second) = (w1_and([]), second_map(["W1,1,1,1", "W2,0,0,1"]))
    others = [traveler(), totals(5, 0)]
    rest = "disagree on die (1, 1) of wafer W1, so put its rows in one map"
    expect problem_of(settle(team, "A", [first, second] + others))
      == "map.csv and second.csv {rest}"
    expect problem_of(settle(team, "B", [second, first] + others))
      == "second.csv and map.csv {rest}"

    mended: List<TestFile> = [w1_and(["W1,1,1,1"]), second_map(["W2,0,0,1"])]
    expect counts_at(settle(team, "A", mended + others), "counts") == [5, 5, 0, 0, 0, 0]
  })
}

test "a map whose dies are all in other maps rejects its lot, wherever it comes" {
  with_server(() => {
    team = new_team("ann")
    (whole, part) = (w1_and([]), second_map(["W1,0,0,7", "W1,0,0,1"]))
    for lot, maps in [[whole, part], [part, whole]] {
      expect problem_of(settle(team, "A{lot}", maps + [traveler(), totals(3, 0)]))
        == "second.csv: it adds no dies, as other maps list them all"
    }
  })
}
