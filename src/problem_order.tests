// Which problem a rejection gives, when a lot has several.
import server/scenarios
import ./helpers { counts_at, new_team, problem_of, with_server }
import ./test_files { map_with_lots, starts, tested, traveler }

with scenarios

test "a lot's five problems are given one at a time, as each is mended" {
  with_server(() => {
    team = new_team("ann")
    var map = map_with_lots(["A,W1,0,0,1", "B,W1,1,0,1", "A,w1,0,0,1"])
    var steps = traveler("etch,W9,"), list = starts(["W1,3"]), parts = tested(["W8,2,0"])
    expect problem_of(team.settle("A", [map, steps, list, parts]))
      == "wafer W1 has rows from two lots, A and B"

    map = map_with_lots(["A,W1,0,0,1", "A,W1,1,0,1", "A,w1,0,0,1"])
    expect problem_of(team.settle("A", [map, steps, list, parts]))
      == "wafers W1 and w1 differ only in case or leading zeros, so they may be one wafer"

    map = map_with_lots(["A,W1,0,0,1", "A,W1,1,0,1"])
    expect problem_of(team.settle("A", [map, steps, list, parts]))
      == "traveler.csv: wafer W9 is scrapped at etch, but isn't in the start list"

    steps = traveler()
    expect problem_of(team.settle("A", [map, steps, list, parts]))
      == "wafer W1 started with 3 dies, but its maps have 2"

    list = starts(["W1,2"])
    expect problem_of(team.settle("A", [map, steps, list, parts]))
      == "final_test.csv: wafer W8 isn't in the lot"

    parts = tested(["W1,2,0"])
    summary = team.settle("A", [map, steps, list, parts])
    expect counts_at(summary, "counts") == [2, 2, 0, 0, 0, 0]
    expect summary.text_at("test_counts") == "by_wafer"
  })
}
