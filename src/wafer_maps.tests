import random
import ./model { Draw }
import ./test_files { source }

test "a lot has at most 200 wafers" {
  rows = List.filled_by(201, n => "W{n},0,0,1\n")
  expect reason(["wafer,x,y,bin\n" + rows[..200].join("")]) == "accepted"
  expect reason(["wafer,x,y,bin\n" + rows.join("")]) == "the maps have more than 200 wafers"
}

test "the order of the maps and their rows doesn't matter" (
  places: List<(Bool, i16, i16)>,
  seed: u32,
) {
  var rows: List<Text> = ["W9,0,0,1\n"], rng = random.new(seed)
  for (is_first, x, y) in places {
    rows.push_unique("W{if is_first { 1 } else { 2 }},{x},{y},{(Int(x) + y).floor_mod(3)}\n")
  }

  in_order = read_texts(["wafer,x,y,bin\n" + rows.join("")])
  expect in_order.wafers.sum(wafer => wafer.dies.size) == rows.size

  rng.shuffle(edit rows)
  cut = rng.below(rows.size)
  halves = ["wafer,x,y,bin\n" + rows[..cut].join(""), "wafer,x,y,bin\n" + rows[cut..].join("")]
  if cut == 0 {
    expect reason([halves[0], halves[1]]) == "map.csv: it has no dies"
    expect read_texts([halves[1]]) == in_order
  } else {
    expect read_texts([halves[0], halves[1]]) == in_order
  }
}

test "a map with no dies is found and named, wherever it is" (draw: Draw, pick: u8) {
  lot = draw.lot()
  header = each("wafer,x,y,bin", "\u{feff}Result, BIN ,y,x,wafer,tester")
  ending = each("", "\n", "\r\n\r\n\n")
  var maps = lot.maps().map(map => source("map.csv", map))
  maps.insert(Int(pick) % (maps.size + 1), source("cut short.csv", header + ending))
  expect read(Sources {
    maps,
    traveler: source("traveler.csv", lot.traveler()),
    final_test: source("test.csv", lot.final_test()),
    starts: none,
  }) fails Rejection { reason: "cut short.csv: it has no dies" }
}
