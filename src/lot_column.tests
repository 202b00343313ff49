import server/scenarios
import ./helpers { counts_at, new_team, problem_of, with_server }
import ./model { WaferName }
import ./test_files { TestFile, file, map_with_lots, totals, traveler }

const two_lots = "wafer W1 has rows from two lots, A and B"

test "a wafer's rows from two lots aren't taken for a re-probe" with scenarios {
  with_server(() => {
    team = new_team("ann")
    map = map_with_lots(["A,W1,0,0,1", "A,W1,1,0,1", "B,W1,0,0,7", "B,W1,1,0,1"])
    expect problem_of(team.settle("A", [map, traveler(), totals(1, 0)])) == two_lots
  })
}

test "two maps can't give one wafer different lots, in either order" with scenarios {
  with_server(() => {
    team = new_team("ann")
    (first, second) = (map_with_lots(["A,W1,0,0,1"]), map_with_lots(["B,W1,1,0,1"]))
    expect problem_of(team.settle("A", [first, second, traveler(), totals(1, 0)])) == two_lots
    expect problem_of(team.settle("B", [second, first, traveler(), totals(1, 0)])) == two_lots
  })
}

test "a merged lot's wafers may name different lots, or none, and other files' lots are ignored"
    with scenarios {
  with_server(() => {
    team = new_team("ann")
    map = map_with_lots(["A,W1,0,0,7", "A,W1,0,0,1", ",W1,1,0,7", "B,W2,0,0,1"])
    expect counts_at(team.settle("M", [map, traveler(), totals(2, 0)]), "counts")
      == [3, 2, 0, 1, 0, 0]

    others: List<TestFile> = [
      file("starts", ["lot,wafer,dies", "C,W1,2", "C,W2,1"]),
      file("traveler", ["lot,step,scrapped,broken", "D,etch,,", "E,backgrind,,"]),
      file("final_test", ["lot,wafer,good,failed", "F,W1,1,0", "F,W2,1,0"]),
    ]

    expect counts_at(team.settle("N", [map] + others), "counts") == [3, 2, 0, 1, 0, 0]
  })
}

test "long lots are compared whole, and cut short in a problem" {
  long = "x".repeat(64)
  expect reason(["lot,wafer,x,y,bin\n{long}1,W1,0,0,1\n{long}2,W1,0,0,1\n"])
    == "wafer W1 has rows from two lots, {long} and {long}"
}

// What a map's `lot` cell may hold, and the lot that it names.
table LotCell | text: Str | lot: Str {
  empty       | ""        | ""
  blank       | "  "      | ""
  plain       | "A1"      | "A1"
  spaced      | " A1 "    | "A1"
  quoted      | "\"A1\""  | "A1"
  lower       | "a1"      | "a1"
  padded      | "A01"     | "A01"
}

data LotRow { is_in_second_map: Bool, wafer: WaferName, cell: LotCell, is_reprobe: Bool }
type FewLotRows = List<LotRow> where it.size <= 8

// Each map begins with a die of its own, and shares none with the other.
fn map_of_lot_rows(rows: [LotRow], y: Int, column: Str) -> Text {
  var text = "wafer,x,y,bin,{column}\nW1,0,{y},1,\n"
  for at, row in rows {
    text.add("{row.wafer.label},{if row.is_reprobe { 0 } else { at }},{y},1,{row.cell.text}\n")
  }

  text
}

test "a lot column rejects a lot just if one wafer's rows name two lots, and changes nothing else" (
  rows: FewLotRows,
  has_second_column: Bool,
) {
  first = rows.filter(row => not row.is_in_second_map)
  second = rows.filter(row => row.is_in_second_map)
  first_map = map_of_lot_rows(first, 0, "lot")
  second_map = map_of_lot_rows(second, 1, if has_second_column { "LOT" } else { "lot_id" })

  named = (if has_second_column { copy rows } else { copy first }).filter(row => row.cell.lot != "")
  var problems = List<Text>()
  for a in named {
    for b in named.filter(b => b.wafer == a.wafer and b.cell.lot != a.cell.lot) {
      problems.push("wafer {a.wafer.label} has rows from two lots, {a.cell.lot} and {b.cell.lot}")
    }
  }

  if problems.is_empty() {
    expect read_texts([first_map, second_map])
      == read_texts([map_of_lot_rows(first, 0, "note"), map_of_lot_rows(second, 1, "note")])
  } else {
    expect problems.has(reason([first_map, second_map]))
  }
}
