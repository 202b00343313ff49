// Uploads files that would reconcile to the wrong numbers, if they were taken as they look.
import server/scenarios
import ./helpers { counts_at, new_team, problem_of, with_server }
import ./test_files { TestFile, file, map_of, map_with_lots, starts, totals, traveler }

with scenarios

const two_lots = "wafer W1 has rows from two lots, A and B"

test "a wafer's rows from two lots aren't taken for a re-probe" {
  with_server(() => {
    team = new_team("ann")
    map = map_with_lots(["A,W1,0,0,1", "A,W1,1,0,1", "B,W1,0,0,7", "B,W1,1,0,1"])
    expect problem_of(team.settle("A", [map, traveler(), totals(1, 0)])) == two_lots
  })
}

test "two maps can't give one wafer different lots, in either order" {
  with_server(() => {
    team = new_team("ann")
    (first, second) = (map_with_lots(["A,W1,0,0,1"]), map_with_lots(["B,W1,1,0,1"]))
    expect problem_of(team.settle("A", [first, second, traveler(), totals(1, 0)])) == two_lots
    expect problem_of(team.settle("B", [second, first, traveler(), totals(1, 0)])) == two_lots
  })
}

test "a merged lot's wafers may name different lots, or none, and other files' lots are ignored" {
  with_server(() => {
    team = new_team("ann")
    map = map_with_lots(["A,W1,0,0,7", "A,W1,0,0,1", ",W1,1,0,7", "B,W2,0,0,1"])
    expect counts_at(team.settle("M", [map, traveler(), totals(2, 0)]), "counts")
      == [3, 2, 0, 1, 0, 0]

    others: List<TestFile> = [
      file("starts", ["lot,wafer,dies", "C,W1,2", "C,W2,1"]),
      file("traveler", ["lot,step,scrapped,broken", "D,etch,,", "E,backgrind,,"]),
      file("final_test", ["lot,wafer,good,failed", "F,W1,1,0", "F,W2,1,0"]),
    ]

    expect counts_at(team.settle("N", [map] + others), "counts") == [3, 2, 0, 1, 0, 0]
  })
}

fn named_alike(first: Str, second: Str) -> Text {
  "wafers {first} and {second} differ only in case or leading zeros, so they may be one wafer"
}

test "a wafer that's spelled two ways isn't counted twice" {
  other = each("w1", "W01", "w01")
  with_server(() => {
    files = [map_of(["W1,0,0,7", "{other},0,0,7"]), traveler("etch,W1,"), totals(0, 0)]
    expect problem_of(new_team("ann").settle("A", files)) == named_alike("W1", other)
  })
}

test "a start list can't spell a wafer two ways" {
  with_server(() => {
    files = [starts(["1,4", "01,4"]), traveler("etch,1 01,"), totals(0, 0)]
    expect problem_of(new_team("ann").settle("A", files)) == named_alike("1", "01")
  })
}

test "names that differ in any other way are different wafers" {
  with_server(() => {
    map = map_of(["1", "W1", "W10", "W11", "W100", "W101"].map(name => "{name},0,0,1"))
    expect counts_at(new_team("ann").settle("A", [map, traveler(), totals(6, 0)]), "counts")
      == [6, 6, 0, 0, 0, 0]
  })
}

test "an invisible space doesn't hide a map's result column" {
  column = each("result\u{a0}", "\u{200b}result")
  with_server(() => {
    map = file("map", ["wafer,x,y,bin,{column}", "W1,0,0,1,fail", "W1,1,0,1,pass"])
    expect counts_at(new_team("ann").settle("A", [map, traveler(), totals(1, 0)]), "counts")
      == [2, 1, 0, 1, 0, 0]
  })
}

test "an invisible space doesn't hide final test's wafer column, but another name is ignored" {
  with_server(() => {
    team = new_team("ann")
    others = [map_of(["W1,0,0,1", "W1,1,0,1", "W2,0,0,1"]), traveler()]
    flagged = team.settle("A", others + [file("final_test", ["wafer\u{a0},good,failed", "W2,3,0"])])
    expect flagged.text_at("status") == "flagged" and flagged.text_at("flag.wafer") == "W2"
    expect flagged.text_at("flag.reason") == "too_many_good" and flagged.int_at("flag.allowed") == 1

    by_lot = team.settle("B", others + [file("final_test", ["wafer_id,good,failed", "W2,3,0"])])
    expect counts_at(by_lot, "counts") == [3, 3, 0, 0, 0, 0]
    expect by_lot.text_at("test_counts") == "by_lot"
  })
}
