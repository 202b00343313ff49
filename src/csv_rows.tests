import server/scenarios
import ./helpers { counts_at, new_team, problem_of, with_server }
import ./test_files { TestFile, file, plain_lot, plain_map, raw_file, totals, traveler }

fn lot_with_other_columns(count: Size) -> List<TestFile> {
  header = "wafer,x,y,bin" + List.filled_by(count, n => ",c{n}").join("")
  [file("map", [header, "W1,0,0,1" + ",".repeat(count)]).named("m.csv"), traveler(), totals(1, 0)]
}

test "a file has at most 1,000 columns" with scenarios {
  with_server(() => {
    team = new_team("ann")
    expect counts_at(team.settle("A", lot_with_other_columns(996)), "counts") == [1, 1, 0, 0, 0, 0]
    expect problem_of(team.settle("B", lot_with_other_columns(997)))
      .starts_with("m.csv: a row has too many cells")
  })
}

test "two columns that differ only in case have the same name" with scenarios {
  with_server(() => {
    map = file("map", ["wafer,x,y,bin,BIN", "W1,0,0,1,1"]).named("m.csv")
    expect problem_of(new_team("ann").settle("A", plain_lot(map)))
      == "m.csv: two columns have the same name, on line 1"
  })
}

test "a file in UTF-16 is rejected" with scenarios {
  with_server(() => {
    var utf16: List<u8> = [0xff, 0xfe]
    for byte in plain_map("W1").content { utf16.put_le16(byte) }
    map = raw_file("map", utf16).named("m.csv")
    expect problem_of(new_team("ann").settle("A", plain_lot(map))) == "m.csv: it isn't UTF-8 text"
  })
}
