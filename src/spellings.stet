// Finds two wafers whose names are so alike that the files can't settle whether they're one.
part of lot_files

// The name in lower case, with no leading zeros in any run of digits. A run of zeros keeps one.
fn plain_spelling(name: Str) -> List<u8> {
  var plain = List<u8>()
  for at, byte in name.bytes {
    follows_digit = plain.last()?.is_digit() else false
    precedes_digit = name.get(at + 1)?.is_digit() else false
    if byte == '0' and precedes_digit and not follows_digit { continue }
    plain.push(byte.lower_ascii())
  }

  plain
}

spec fn are_spelled_apart(wafers: [Wafer]) -> Bool {
  every j in 0..wafers.size {
    every i in 0..j {
      plain_spelling(wafers[i].name) != plain_spelling(wafers[j].name)
    }
  }
}

fn require_spelled_apart(wafers: [Wafer]) {
  claim succeeds == are_spelled_apart(wafers)

  spellings = wafers.map(wafer => plain_spelling(wafer.name))
  for at, spelling in spellings {
    if spellings[..at].find(spelling) is some(earlier) {
      names = "{wafers[earlier].name} and {wafers[at].name}"
      fail Rejection {
        reason: "wafers {names} differ only in case or leading zeros, so they may be one wafer",
      }
    }
  }
}
