import random
import server/scenarios
import ./helpers { counts_at, new_team, problem_of, with_server }
import ./model { Additions, Draw }
import ./test_files { TestFile, file, map_of, plain_lot, plain_map, raw_file, totals, traveler }

fn lot_with_other_columns(count: Size) -> List<TestFile> {
  header = "wafer,x,y,bin" + List.filled_by(count, n => ",c{n}").join("")
  [file("map", [header, "W1,0,0,1" + ",".repeat(count)]).named("m.csv"), traveler(), totals(1, 0)]
}

test "a file has at most 1,000 columns" with scenarios {
  with_server(() => {
    team = new_team("ann")
    expect counts_at(team.settle("A", lot_with_other_columns(996)), "counts") == [1, 1, 0, 0, 0, 0]
    expect problem_of(team.settle("B", lot_with_other_columns(997)))
      .starts_with("m.csv: a row has too many cells")
  })
}

test "two columns that differ only in case have the same name" with scenarios {
  with_server(() => {
    map = file("map", ["wafer,x,y,bin,BIN", "W1,0,0,1,1"]).named("m.csv")
    expect problem_of(new_team("ann").settle("A", plain_lot(map)))
      == "m.csv: two columns have the same name, on line 1"
  })
}

test "a file in UTF-16 is rejected" with scenarios {
  with_server(() => {
    var utf16: List<u8> = [0xff, 0xfe]
    for byte in plain_map("W1").content { utf16.put_le16(byte) }
    map = raw_file("map", utf16).named("m.csv")
    expect problem_of(new_team("ann").settle("A", plain_lot(map))) == "m.csv: it isn't UTF-8 text"
  })
}

test "a spreadsheet's export is read" {
  exported = "\u{feff}Bin, Wafer ,Tester,X,Y\r\n1, W1 ,\"t, 4\",0,0\r\n\r\n"
  expect read_texts([exported]) == read_texts([one_die])
}

test "an invisible space doesn't hide a map's result column" with scenarios {
  column = each("result\u{a0}", "\u{200b}result")
  with_server(() => {
    map = file("map", ["wafer,x,y,bin,{column}", "W1,0,0,1,fail", "W1,1,0,1,pass"])
    expect counts_at(new_team("ann").settle("A", [map, traveler(), totals(1, 0)]), "counts")
      == [2, 1, 0, 1, 0, 0]
  })
}

test "an invisible space doesn't hide final test's wafer column, but another name is ignored"
    with scenarios {
  with_server(() => {
    team = new_team("ann")
    others = [map_of(["W1,0,0,1", "W1,1,0,1", "W2,0,0,1"]), traveler()]
    flagged = team.settle("A", others + [file("final_test", ["wafer\u{a0},good,failed", "W2,3,0"])])
    expect flagged.text_at("status") == "flagged" and flagged.text_at("flag.wafer") == "W2"
    expect flagged.text_at("flag.reason") == "too_many_good" and flagged.int_at("flag.allowed") == 1

    by_lot = team.settle("B", others + [file("final_test", ["wafer_id,good,failed", "W2,3,0"])])
    expect counts_at(by_lot, "counts") == [3, 3, 0, 0, 0, 0]
    expect by_lot.text_at("test_counts") == "by_lot"
  })
}

// Puts up to three spaces, of any kinds, on each side of each name in the file's header.
fn pad_header(text: Str, edit rng: random.Rng) -> Text {
  spaces = [" ", "\t", "\u{a0}", "\u{200b}"]
  (header, rows) = text.cut('\n')
  var names = List<Text>()
  for name in header.split(',') {
    sides = List.filled_by(2, _ => List.filled_by(rng.below(4), _ => spaces[rng.below(4)]).join(""))
    names.push("{sides[0]}{name}{sides[1]}")
  }

  "{names.join(",")}\n{rows else ""}"
}

test "spaces around the columns' names, seen or not, change nothing in any file" (
  draw: Draw,
  additions: Additions,
  seed: u32,
) {
  lot = draw.lot_with(additions)
  var rng = random.new(seed)
  maps = lot.maps().map(map => pad_header(map, edit rng))
  traveler = pad_header(lot.traveler(), edit rng)
  final_test = pad_header(lot.final_test(), edit rng)
  starts = lot.start_list().map(list => pad_header(list, edit rng))
  expect read_texts(maps.map(map => map[..]), traveler, final_test, starts) == read_model(lot)

  two_lots = pad_header("lot,wafer,x,y,bin\nA,W1,0,0,1\nB,W1,0,0,1\n", edit rng)
  expect reason([two_lots]) == "wafer W1 has rows from two lots, A and B"
}

test "a column whose name has any other character, or a space inside it, is still ignored" {
  name =
    each("result_", "res\u{a0}ult", "res\u{200b}ult", "result\u{2003}", "\u{200c}result", "\u{a0}")
  expect read_texts(["wafer,x,y,bin,{name}\nW1,0,0,1,fail\n"]) == read_texts([one_die])
}

test "two columns that differ only by a space have the same name" {
  expect reason(["wafer,x,y,bin,result,result{each("\u{a0}", "\u{200b}")}\nW1,0,0,1,pass,fail\n"])
    == reason(["wafer,x,y,bin,result,result \nW1,0,0,1,pass,fail\n"])
}
