import random
import ./model { Additions, Draw }

test "a start list adds the dies that a lost wafer's maps don't have" {
  lot = read_texts(
    [two_wafers],
    "step,scrapped,broken\netch,W10 W0,W2\n",
    "wafer,good,failed\nW10,0,0\n",
    "\u{feff}Dies, WAFER ,note\r\n5, W10 ,\r\n\r\n3,W2,\r\n1,W1,\r\n1,W0,\r\n",
  )

  expect lot.wafers.map(wafer => "{wafer.name} {wafer.dies.size}+{wafer.unmapped}")
    == ["W0 0+1", "W1 1+0", "W2 1+2", "W10 0+5"]
}

test "a start list has to agree with the maps and the traveler" {
  expect reason_with_list(["W1,1", "W2,1"], lost: each("", "W2")) == "accepted"
  expect reason_with_list(["W1,1"], lost: each("", "W2"))
    == "wafer W2 has a map, but isn't in the start list"
  expect reason_with_list(["W1,1", "W2,1"], lost: "W3")
    == "traveler.csv: wafer W3 is scrapped at etch, but isn't in the start list"
  expect reason_with_list(["W1,1", "W2,1", "W3,9"], lost: "W2")
    == "wafer W3 started with 9 dies, but has no map"
  expect reason_with_list(["W1,1"], ["wafer,x,y,bin\n"], lost: "W1") == "map.csv: it has no dies"
}

test "a start list has 1 to 200 wafers, with 1 to 5,000,000 dies each and in all" {
  names = List.filled_by(201, n => "W{n}")
  (rows, lost) = (names.map(name => "{name},25000"), names[..200].join(" "))
  expect reason_with_list(rows[..200], [], lost) == "accepted"
  expect reason_with_list(["W0,5000000"], [], "W0") == "accepted"
  expect reason_with_list([]) == "starts.csv: it has no wafers"
  expect reason_with_list(rows, [], lost) == "starts.csv: it has more than 200 wafers"
  expect reason_with_list(rows[..200] + ["W7,1"], [], lost)
    == "starts.csv: wafer W7 has more than one row"
  expect reason_with_list(["W0,25001"] + rows[1..200], [], lost)
    == "starts.csv: it has more than 5000000 dies in all"

  for dies in ["0", "-1", "1.5", "", "5000001", "4294967297", "9223372036854775807"] {
    expect reason_with_list(["W0,{dies}"], [], "W0").starts_with("starts.csv: dies: ")
  }

  expect reason_with_list(["=W0,1"], [], "=W0").starts_with("starts.csv: wafer: ")
}

test "a mapped wafer that a full start list lacks is named, though it's one too many" {
  names = List.filled_by(201, n => "W{n}")
  maps = "wafer,x,y,bin\n" + names.map(name => "{name},0,0,1\n").join("")
  expect reason_with_list(names[1..].map(name => "{name},1"), [maps])
    == "wafer W0 has a map, but isn't in the start list"
}

test "the order of a start list's rows doesn't change its problem" (
  drawn: List<(u8, u8)>,
  seed: u32,
) {
  var rows = drawn.map(((wafer, dies)) => "W{wafer % 5},{dies % 2 + 1}"), rng = random.new(seed)
  before = reason_with_list(rows)
  rng.shuffle(edit rows)
  expect reason_with_list(rows) == before
}

test "a wafer whose row in the start list is wrong is named, wherever it is" (
  draw: Draw,
  additions: Additions,
  pick: u8,
) {
  var lot = draw.lot_with(additions)
  if lot.starts.size < 2 { return }
  name = lot.wafers()[Int(pick) % lot.starts.size]
  (mapped, is_lost) = (lot.dies_on(name).size, lot.loss_of(name) is not none)
  dies = mapped + each(-mapped, -1, 1)
  if dies > 0 { lot.starts[name] = dies } else { _ = lot.starts.swap_remove(name) }
  if is_lost and dies > mapped {
    _ = read_model(lot)
  } else {
    expect read_model(lot) fails e and e.reason.contains("wafer {name.label} ")
  }
}
