// Uploads lots in which a prober's export stopped after the header.
import server/scenarios
import ./helpers { counts_at, new_team, problem_of, with_server }
import ./test_files { map_of, plain_map, raw_file, totals, traveler }

with scenarios

const whole_w1 = plain_map("W1").named("w1.csv")
const empty_w2 = map_of([]).named("w2.csv")

test "a map with no dies rejects its lot, until the whole file replaces it" {
  with_server(() => {
    team = new_team("ann")
    expect problem_of(team.settle("A", [whole_w1, empty_w2, traveler(), totals(2, 1)]))
      == "w2.csv: it has no dies"
    expect team.lead.get(team.lot("A/dies.csv")).status() == 409

    mended = [whole_w1, plain_map("W2").named("w2.csv"), traveler(), totals(2, 1)]
    expect counts_at(team.settle("A", mended), "counts") == [8, 2, 0, 2, 1, 3]
  })
}

test "blank lines after a map's header aren't dies" {
  with_server(() => {
    blank = raw_file("map", "\u{feff}BIN,Y,X,Wafer,result\r\n\r\n\r\n").named("w2.csv")
    files = [blank, whole_w1, traveler(), totals(2, 1)]
    expect problem_of(new_team("ann").settle("B", files)) == "w2.csv: it has no dies"
  })
}

test "a lot with a map that has no dies is rejected, and not flagged" {
  with_server(() => {
    files = [whole_w1, empty_w2, traveler(), totals(5, 1)]
    expect problem_of(new_team("ann").settle("C", files)) == "w2.csv: it has no dies"
  })
}

test "a lot's only map is named if it has no dies" {
  with_server(() => {
    files = [raw_file("map", "wafer,x,y,bin").named("only.csv"), traveler(), totals(2, 1)]
    expect problem_of(new_team("ann").settle("D", files)) == "only.csv: it has no dies"
  })
}

test "one inked die is enough for a map" {
  with_server(() => {
    files = [whole_w1, map_of(["W2,0,0,7"]).named("w2.csv"), traveler(), totals(2, 1)]
    expect counts_at(new_team("ann").settle("E", files), "counts") == [5, 2, 0, 2, 1, 0]
  })
}
