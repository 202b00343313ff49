import random
import ./model { Draw, ModelDie, ModelLot, WaferName }
import ./test_files { source }

const one_die = "wafer,x,y,bin\nW1,0,0,1\n"
const two_wafers = one_die + "W2,0,0,1\n"
const no_scrap = "step,scrapped,broken\netch,,\n"
const no_parts = "good,failed\n0,0\n"

fn read_texts(
  maps: [Str],
  traveler: Str = no_scrap,
  final_test: Str = no_parts,
  starts: Str? = none,
) -> Evidence {
  read(Sources {
    maps: maps.map(map => source("map.csv", map)),
    traveler: source("traveler.csv", traveler),
    final_test: source("test.csv", final_test),
    starts: starts.map(list => source("starts.csv", list)),
  })
}

fn reason(
  maps: [Str],
  traveler: Str = no_scrap,
  final_test: Str = no_parts,
  starts: Str? = none,
) -> Text {
  _ = read_texts(maps, traveler, final_test, starts) catch e { return e.reason }
  "accepted"
}

fn reason_by_wafer(rows: [Str]) -> Text {
  reason([two_wafers], final_test: "wafer,good,failed\n" + rows.join("\n"))
}

fn reason_with_list(rows: [Text], maps: [Str] = [two_wafers], lost: Str = "") -> Text {
  reason(maps, "step,scrapped,broken\netch,{lost},\n", starts: "wafer,dies\n" + rows.join("\n"))
}

fn read_model(lot: ModelLot) -> Evidence {
  maps = lot.maps()
  read_texts(maps.map(map => map[..]), lot.traveler(), lot.final_test(), lot.start_list())
}

fn as_die(die: ModelDie) -> Die {
  Die { x: i16(die.x), y: i16(die.y), bin: u16(die.bin.number), is_bad: die.bin.is_bad }
}

test "the three kinds of file are lined up" {
  lot = read_texts(
    ["wafer,x,y,bin\nW10,0,0,1\nW2,0,1,7\nW2,-1,1,1\nW2,5,0,0\n", "wafer,x,y,bin\nW3,0,0,1"],
    "step,scrapped,broken\nlitho,,\netch,W3,W10\nreview,W10  W3,\n",
    "good,failed\n1,2\n",
  )

  expect lot.wafers.map(wafer => wafer.name) == ["W2", "W3", "W10"]
  expect lot.wafers[0].dies == [
    Die { x: 5, y: 0, bin: 0, is_bad: true },
    Die { x: -1, y: 1, bin: 1, is_bad: false },
    Die { x: 0, y: 1, bin: 7, is_bad: true },
  ]
  expect lot.wafers[0].scrap is none
  expect lot.wafers[1].scrap == Scrap { step: "etch", cause: :scrapped }
  expect lot.wafers[2].scrap == Scrap { step: "etch", cause: :broken }
  expect lot.test_results == :by_lot(PartCounts { good: 1, failed: 2 })
}

test "a map's result column overrides its bin" {
  lot = read_texts(["wafer,x,y,bin,result\nW1,0,0,2,pass\nW1,1,0,1,fail\nW1,2,0,1,\nW1,3,0,2,\n"])
  expect lot.wafers[0].dies.map(die => die.is_bad) == [false, true, false, true]
}

test "a map that's sent twice adds no dies" {
  expect reason([one_die, one_die]) == "map.csv: it adds no dies, as other maps list them all"
}

test "a malformed map is rejected, with its name" {
  expect reason(["wafer,x,y,bin\n"]) == "map.csv: it has no dies"
  expect reason([one_die, ""]) == "map.csv: it's empty"
  expect reason([one_die + "W1,1,0,seven\n"]) == "map.csv: bin: must be a whole number, on line 3"
  expect reason([one_die + "W1,1\n"])
    == "map.csv: a row has a different number of cells than the header, on line 3"
  expect reason([one_die + each("W1,32768,0,1", "W1,1,0,-1", "W1,1,0,", "=W1,1,0,1", ",1,0,1")])
    .starts_with("map.csv: ")
}

test "a file of one line that isn't a map is rejected, even beside a good map" {
  other = each(
    "Export failed: tester offline\n",
    "<Map wafer='W2'><Row>1101</Row></Map>",
    "W2,3,4,1\n",
    "\u{0}".repeat(4096),
  )

  expect reason([one_die, other]) == "map.csv: its header has no column named wafer"
}

test "a map needs each of its columns, whether or not it has rows" {
  column = each("wafer", "x", "y", "bin")
  (map, with_columns) =
    each(("wafer,x,y,bin\n", "map.csv: it has no dies"), ("wafer,x,y,bin\nW2,0,0,1\n", "accepted"))

  expect reason([one_die, map]) == with_columns
  expect reason([one_die, map.replace(column, "other")])
    == "map.csv: its header has no column named {column}"
}

test "a lot has at most 200 wafers" {
  rows = List.filled_by(201, n => "W{n},0,0,1\n")
  expect reason(["wafer,x,y,bin\n" + rows[..200].join("")]) == "accepted"
  expect reason(["wafer,x,y,bin\n" + rows.join("")]) == "the maps have more than 200 wafers"
}

test "coordinates, bins and names are read up to their limits, and no further" {
  corners = "wafer,x,y,bin\nW1,32767,32767,0\nW1,-32768,32767,1\nW1,32767,-32768,65535\n"
  expect read_texts([corners]).wafers[0].dies == [
    Die { x: 32767, y: -32768, bin: 65535, is_bad: true },
    Die { x: -32768, y: 32767, bin: 1, is_bad: false },
    Die { x: 32767, y: 32767, bin: 0, is_bad: true },
  ]
  expect reason([one_die + each("W1,-32769,0,1", "W1,0,32768,1", "W1,1,0,65536")])
    .starts_with("map.csv: ")

  expect reason([one_die + "9a.B_-".pad_end(64, 'c') + ",0,0,1"]) == "accepted"
  expect reason([one_die + "w2,0,0,1"]) == "accepted"
  for name in ["c".repeat(65), ".a", "a/b", "a b", "é"] {
    expect reason(["{one_die}{name},0,0,1"]).starts_with("map.csv: wafer: ")
  }
}

test "the order of the maps and their rows doesn't matter" (
  places: List<(Bool, i16, i16)>,
  seed: u32,
) {
  var rows: List<Text> = ["W9,0,0,1\n"], rng = random.new(seed)
  for (is_first, x, y) in places {
    rows.push_unique("W{if is_first { 1 } else { 2 }},{x},{y},{(Int(x) + y).floor_mod(3)}\n")
  }

  in_order = read_texts(["wafer,x,y,bin\n" + rows.join("")])
  expect in_order.wafers.sum(wafer => wafer.dies.size) == rows.size

  rng.shuffle(edit rows)
  cut = rng.below(rows.size)
  halves = ["wafer,x,y,bin\n" + rows[..cut].join(""), "wafer,x,y,bin\n" + rows[cut..].join("")]
  if cut == 0 {
    expect reason([halves[0], halves[1]]) == "map.csv: it has no dies"
    expect read_texts([halves[1]]) == in_order
  } else {
    expect read_texts([halves[0], halves[1]]) == in_order
  }
}

test "a generated lot is read as the model says" (draw: Draw) {
  lot = draw.lot()
  evidence = read_model(lot)
  expect evidence.test_results
    == :by_lot(PartCounts { good: u32(lot.good), failed: u32(lot.failed) })
  expect evidence.wafers.map(wafer => wafer.name).join(" ")
    == lot.wafers().map(name => name.label).join(" ")
  for at, name in lot.wafers() {
    wafer = evidence.wafers[at]
    expect wafer.scrap.map(scrap => (scrap.step, "{scrap.cause.name}")) == lot.loss_of(name)
    expect wafer.dies == lot.dies_on(name).map(as_die)
  }
}

test "a die's last reading counts, wherever the earlier one is" (
  draw: Draw,
  pick: u8,
  bin: model.Bin,
) {
  var lot = ModelLot { ..Draw { ..draw, reprobes: [] }.lot(), cut: 0 }
  at = Int(pick) % lot.readings.size
  again = ModelDie { ..lot.readings[at], bin }
  probed_again = ModelLot { ..lot, readings: lot.readings + [again] }
  lot.readings[at] = again
  expect read_model(probed_again) == read_model(lot)
}

// Maps of up to four rows on eight dies, most of which pass, so that they often overlap and agree.
fn crowded_map(edit rng: random.Rng) -> List<ModelDie> {
  List.filled_by(1 + rng.below(4), _ => ModelDie {
    wafer: WaferName.all[rng.below(2)],
    x: rng.below(2),
    y: rng.below(2),
    bin: if rng.below(3) == 0 { model.Bin.all[rng.below(4)] } else { :passing },
  })
}

test "maps that share dies are rejected just if their order matters or one adds no dies" (
  seed: u32,
) {
  var rng = random.new(seed)
  (a, b, c) = (crowded_map(edit rng), crowded_map(edit rng), crowded_map(edit rng))
  orders = [[a, b, c], [a, c, b], [b, a, c], [b, c, a], [c, a, b], [c, b, a]]
  dies = model.last_readings(a + b + c)
  order_matters = orders.any(maps => model.last_readings(maps[0] + maps[1] + maps[2]) != dies)
  one_adds_none = orders.any(maps => model.last_readings(maps[0] + maps[1]).size == dies.size)

  for maps in orders {
    texts = maps.map(map => model.map_of(map))
    files = texts.map(text => text[..])
    if order_matters {
      expect reason(files).contains(" disagree on die ")
    } else if one_adds_none {
      expect reason(files) == "map.csv: it adds no dies, as other maps list them all"
    } else {
      expect read_texts(files).wafers.flat_map(wafer => wafer.dies) == dies.map(as_die)
    }
  }
}

test "a map with no dies is found and named, wherever it is" (draw: Draw, pick: u8) {
  lot = draw.lot()
  header = each("wafer,x,y,bin", "\u{feff}Result, BIN ,y,x,wafer,tester")
  ending = each("", "\n", "\r\n\r\n\n")
  var maps = lot.maps().map(map => source("map.csv", map))
  maps.insert(Int(pick) % (maps.size + 1), source("cut short.csv", header + ending))
  expect read(Sources {
    maps,
    traveler: source("traveler.csv", lot.traveler()),
    final_test: source("test.csv", lot.final_test()),
    starts: none,
  }) fails Rejection { reason: "cut short.csv: it has no dies" }
}

test "no bytes cause a panic" (map: List<u8>, traveler: Text, final_test: Text, starts: Text) {
  _ = read_maps([Source { name: "map.csv", content: concat([one_die, map]) }]) catch _ {}
  _ = reason([one_die], no_scrap + traveler, "good,failed\n" + final_test)
  _ = reason_by_wafer([final_test])
  _ = reason_with_list([starts])
}
