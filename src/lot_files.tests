import ./model { Draw, ModelDie, ModelLot }
import ./test_files { source }

const one_die = "wafer,x,y,bin\nW1,0,0,1\n"
const two_wafers = one_die + "W2,0,0,1\n"
const no_scrap = "step,scrapped,broken\netch,,\n"
const no_parts = "good,failed\n0,0\n"

fn read_texts(
  maps: [Str],
  traveler: Str = no_scrap,
  final_test: Str = no_parts,
  starts: Str? = none,
) -> Evidence {
  read(Sources {
    maps: maps.map(map => source("map.csv", map)),
    traveler: source("traveler.csv", traveler),
    final_test: source("test.csv", final_test),
    starts: starts.map(list => source("starts.csv", list)),
  })
}

fn reason(
  maps: [Str],
  traveler: Str = no_scrap,
  final_test: Str = no_parts,
  starts: Str? = none,
) -> Text {
  _ = read_texts(maps, traveler, final_test, starts) catch e { return e.reason }
  "accepted"
}

fn reason_by_wafer(rows: [Str]) -> Text {
  reason([two_wafers], final_test: "wafer,good,failed\n" + rows.join("\n"))
}

fn reason_with_list(rows: [Text], maps: [Str] = [two_wafers], lost: Str = "") -> Text {
  reason(maps, "step,scrapped,broken\netch,{lost},\n", starts: "wafer,dies\n" + rows.join("\n"))
}

fn read_model(lot: ModelLot) -> Evidence {
  maps = lot.maps()
  read_texts(maps.map(map => map[..]), lot.traveler(), lot.final_test(), lot.start_list())
}

fn as_die(die: ModelDie) -> Die {
  Die { x: i16(die.x), y: i16(die.y), bin: u16(die.bin.number), is_bad: die.bin.is_bad }
}

test "the three kinds of file are lined up" {
  lot = read_texts(
    ["wafer,x,y,bin\nW10,0,0,1\nW2,0,1,7\nW2,-1,1,1\nW2,5,0,0\n", "wafer,x,y,bin\nW3,0,0,1"],
    "step,scrapped,broken\nlitho,,\netch,W3,W10\nreview,W10  W3,\n",
    "good,failed\n1,2\n",
  )

  expect lot.wafers.map(wafer => wafer.name) == ["W2", "W3", "W10"]
  expect lot.wafers[0].dies == [
    Die { x: 5, y: 0, bin: 0, is_bad: true },
    Die { x: -1, y: 1, bin: 1, is_bad: false },
    Die { x: 0, y: 1, bin: 7, is_bad: true },
  ]
  expect lot.wafers[0].scrap is none
  expect lot.wafers[1].scrap == Scrap { step: "etch", cause: :scrapped }
  expect lot.wafers[2].scrap == Scrap { step: "etch", cause: :broken }
  expect lot.test_results == :by_lot(PartCounts { good: 1, failed: 2 })
}

test "a generated lot is read as the model says" (draw: Draw) {
  lot = draw.lot()
  evidence = read_model(lot)
  expect evidence.test_results
    == :by_lot(PartCounts { good: u32(lot.good), failed: u32(lot.failed) })
  expect evidence.wafers.map(wafer => wafer.name).join(" ")
    == lot.wafers().map(name => name.label).join(" ")
  for at, name in lot.wafers() {
    wafer = evidence.wafers[at]
    expect wafer.scrap.map(scrap => (scrap.step, "{scrap.cause.name}")) == lot.loss_of(name)
    expect wafer.dies == lot.dies_on(name).map(as_die)
  }
}

test "no bytes cause a panic" (map: List<u8>, traveler: Text, final_test: Text, starts: Text) {
  _ = read_maps([Source { name: "map.csv", content: concat([one_die, map]) }]) catch _ {}
  _ = reason([one_die], no_scrap + traveler, "good,failed\n" + final_test)
  _ = reason_by_wafer([final_test])
  _ = reason_with_list([starts])
}
