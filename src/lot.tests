fn file(kind: FileKind, contents: Str, name: Str = "a.csv") -> LotFile {
  LotFile { kind, name, file: attachments.fake_file(contents) }
}

// Whether these are the same files as the maps a and b, the traveler c and the final test d.
fn is_resent(all: [LotFile]) -> Bool {
  kept = [file(:map, "a"), file(:map, "b"), file(:traveler, "c"), file(:final_test, "d")]
  LotFiles { all: kept }.is_same_as(LotFiles { all })
}

test "files are the same if their kinds and contents are, whatever their names and order" {
  (steps, counts) = (file(:traveler, "c"), file(:final_test, "d"))
  expect is_resent([counts, file(:map, "b", "other.csv"), steps, file(:map, "a")])
  expect not is_resent([file(:map, "a"), steps, counts])
  expect not is_resent([file(:map, "a"), file(:map, "e"), steps, counts])
  expect not is_resent([file(:map, "a"), file(:map, "b"), file(:map, "b"), steps, counts])
  expect not is_resent([file(:map, "a"), file(:map, "c"), file(:traveler, "b"), counts])
}

test "a lot has at most 200 map files" {
  expect is_complete(List.filled(200, FileKind.map) + [:traveler, :final_test])
  expect not is_complete(List.filled(201, FileKind.map) + [:traveler, :final_test])
}

test "a lot has at most one start list, and needs a map only if it has none" {
  others: List<FileKind> = [:traveler, :final_test]
  expect is_complete(List.filled(each(0, 1, 200), FileKind.map) + others + [:starts])
  expect not is_complete(others)
  expect not is_complete(others + [:map, :starts, :starts])
  expect not is_complete([:starts, each(FileKind.traveler, FileKind.final_test)])
}
