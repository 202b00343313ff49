import random

test "a malformed final test is rejected, with its name" {
  expect reason([one_die], final_test: "good,failed\n") == "test.csv: it has no counts"
  expect reason([one_die], final_test: no_parts + "0,0\n") == "test.csv: it has more than one row"
  expect reason([one_die], final_test: "good,failed\n-1,0\n")
    == "test.csv: good: must be from 0 to 4294967295, on line 2"
}

test "a final test that has a wafer column is by wafer, even with one row" {
  expect read_texts(
    [two_wafers],
    final_test: "\u{feff}Failed, WAFER ,good\r\n2, W2 ,1\r\n",
  ).test_results == :by_wafer(Map.of_pairs([("W2", PartCounts { good: 1, failed: 2 })]))
}

test "a final test by wafer needs rows, each for a different wafer of the lot" {
  expect reason_by_wafer([]) == "test.csv: it has no counts"
  expect reason_by_wafer(["w1,0,0"]) == "test.csv: wafer w1 isn't in the lot"
  expect reason_by_wafer(["Grand total,0,0"]) == "test.csv: wafer Grand total isn't in the lot"
  expect reason_by_wafer(["W1,0,0", ",0,0"]) == "test.csv: wafer: can't be empty, on line 3"
  expect reason_by_wafer(["W1,0,0", "W2,0,0", "W1,0,0"])
    == "test.csv: wafer W1 has more than one row"
}

test "the order of final test's rows doesn't change its counts or its problem" (
  drawn: List<(u8, u8)>,
  seed: u32,
) {
  var rows = drawn.map(((wafer, good)) => "W{wafer % 4 + 1},{good},0"), rng = random.new(seed)
  (maps, header) = (two_wafers + each("", "W3,0,0,1\nW4,0,0,1\n"), "wafer,good,failed\n")
  before = header + rows.join("\n")
  rng.shuffle(edit rows)
  after = header + rows.join("\n")
  expect reason([maps], final_test: after) == reason([maps], final_test: before)
  if reason([maps], final_test: after) == "accepted" {
    expect read_texts([maps], final_test: after) == read_texts([maps], final_test: before)
  }
}
