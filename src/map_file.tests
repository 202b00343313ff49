test "a map's result column overrides its bin" {
  lot = read_texts(["wafer,x,y,bin,result\nW1,0,0,2,pass\nW1,1,0,1,fail\nW1,2,0,1,\nW1,3,0,2,\n"])
  expect lot.wafers[0].dies.map(die => die.is_bad) == [false, true, false, true]
}

test "a malformed map is rejected, with its name" {
  expect reason(["wafer,x,y,bin\n"]) == "map.csv: it has no dies"
  expect reason([one_die, ""]) == "map.csv: it's empty"
  expect reason([one_die + "W1,1,0,seven\n"]) == "map.csv: bin: must be a whole number, on line 3"
  expect reason([one_die + "W1,1\n"])
    == "map.csv: a row has a different number of cells than the header, on line 3"
  expect reason([one_die + each("W1,32768,0,1", "W1,1,0,-1", "W1,1,0,", "=W1,1,0,1", ",1,0,1")])
    .starts_with("map.csv: ")
}

test "a file of one line that isn't a map is rejected, even beside a good map" {
  other = each(
    "Export failed: tester offline\n",
    "<Map wafer='W2'><Row>1101</Row></Map>",
    "W2,3,4,1\n",
    "\u{0}".repeat(4096),
  )

  expect reason([one_die, other]) == "map.csv: its header has no column named wafer"
}

test "a map needs each of its columns, whether or not it has rows" {
  column = each("wafer", "x", "y", "bin")
  (map, with_columns) =
    each(("wafer,x,y,bin\n", "map.csv: it has no dies"), ("wafer,x,y,bin\nW2,0,0,1\n", "accepted"))

  expect reason([one_die, map]) == with_columns
  expect reason([one_die, map.replace(column, "other")])
    == "map.csv: its header has no column named {column}"
}

test "coordinates, bins and names are read up to their limits, and no further" {
  corners = "wafer,x,y,bin\nW1,32767,32767,0\nW1,-32768,32767,1\nW1,32767,-32768,65535\n"
  expect read_texts([corners]).wafers[0].dies == [
    Die { x: 32767, y: -32768, bin: 65535, is_bad: true },
    Die { x: -32768, y: 32767, bin: 1, is_bad: false },
    Die { x: 32767, y: 32767, bin: 0, is_bad: true },
  ]
  expect reason([one_die + each("W1,-32769,0,1", "W1,0,32768,1", "W1,1,0,65536")])
    .starts_with("map.csv: ")

  expect reason([one_die + "9a.B_-".pad_end(64, 'c') + ",0,0,1"]) == "accepted"
  expect reason([one_die + "w2,0,0,1"]) == "accepted"
  for name in ["c".repeat(65), ".a", "a/b", "a b", "é"] {
    expect reason(["{one_die}{name},0,0,1"]).starts_with("map.csv: wafer: ")
  }
}
