import server/scenarios
import ./helpers { counts_at, new_team, problem_of, with_server }
import ./test_files { map_of, starts, totals, traveler }

fn named_alike(first: Str, second: Str) -> Text {
  "wafers {first} and {second} differ only in case or leading zeros, so they may be one wafer"
}

test "a wafer that's spelled two ways isn't counted twice" with scenarios {
  other = each("w1", "W01", "w01")
  with_server(() => {
    files = [map_of(["W1,0,0,7", "{other},0,0,7"]), traveler("etch,W1,"), totals(0, 0)]
    expect problem_of(new_team("ann").settle("A", files)) == named_alike("W1", other)
  })
}

test "a start list can't spell a wafer two ways" with scenarios {
  with_server(() => {
    files = [starts(["1,4", "01,4"]), traveler("etch,1 01,"), totals(0, 0)]
    expect problem_of(new_team("ann").settle("A", files)) == named_alike("1", "01")
  })
}

test "names that differ in any other way are different wafers" with scenarios {
  with_server(() => {
    map = map_of(["1", "W1", "W10", "W11", "W100", "W101"].map(name => "{name},0,0,1"))
    expect counts_at(new_team("ann").settle("A", [map, traveler(), totals(6, 0)]), "counts")
      == [6, 6, 0, 0, 0, 0]
  })
}

test "a mapped wafer and a listed one that are spelled alike are both named" {
  expect reason_with_list(["W1,1", "w02,1"], lost: each("", "w02"))
    .starts_with("wafers W2 and w02 differ only in ")
}

// A wafer's name is made of these, so that what it stands for is known without reading it.
table Letters | text: Str | meaning: Str {
  absent      | ""        | ""
  upper       | "W"       | "w"
  lower       | "w"       | "w"
  other       | "x."      | "x."
}

table Digits | text: Str | meaning: Str {
  absent     | ""        | ""
  zero       | "0"       | "0"
  zeros      | "000"     | "0"
  one        | "1"       | "1"
  padded_one | "01"      | "1"
  ten        | "10"      | "10"
  padded_ten | "0010"    | "10"
  eleven     | "11"      | "11"
  inner_zero | "101"     | "101"
}

data Spelling { letters: Letters, digits: Digits, after_dash: Digits?, is_mapped: Bool }
type FewSpellings = List<Spelling> where 1 <= it.size <= 6

fn Spelling.name(self) -> Text {
  "{@letters.text}{@digits.text}" + (@after_dash.map(digits => "-{digits.text}") else "")
}

fn Spelling.meaning(self) -> (Text, Text, Text?) {
  (@letters.meaning, @digits.meaning, @after_dash.map(digits => copy digits.meaning))
}

test "a lot is rejected just if two of its wafers' names differ only in case or leading zeros" (
  drawn: FewSpellings,
) {
  var wafers = List<Spelling>()
  for wafer in drawn {
    is_nameless = wafer.letters is :absent and wafer.digits is :absent
    if not is_nameless and wafers.all(other => other.name() != wafer.name()) { wafers.push(wafer) }
  }

  if wafers.is_empty() { return }
  names = wafers.map(wafer => wafer.name())
  maps = wafers.filter(wafer => wafer.is_mapped).map(wafer => "wafer,x,y,bin\n{wafer.name()},0,0,1")
  files = maps.map(map => map[..])
  problem = if maps.size == wafers.size and each(false, true) {
    reason(files)
  } else {
    reason_with_list(names.map(name => "{name},1"), files, lost: names.join(" "))
  }

  var pairs = List<Text>()
  for a in wafers {
    for b in wafers.filter(b => b.name() != a.name() and b.meaning() == a.meaning()) {
      pairs.push("wafers {a.name()} and {b.name()} differ only in ")
    }
  }

  if pairs.is_empty() {
    expect problem == "accepted"
  } else {
    expect pairs.any(pair => problem.starts_with(pair))
  }
}
