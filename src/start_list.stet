// Reads how many dies each wafer started with, and checks the maps against that. The other files
// are read without it, so the problems whose words depend on it are worded here.
part of lot_files

const max_listed_dies = 5_000_000

type DieCount = u32 where 1 <= it <= max_listed_dies
data StartRow is csv.Csv, FileRow { wafer: Name, dies: DieCount }

// How many dies each wafer started with, by its name.
type Starts = Map<Text, u32>

// The lot has just the list's wafers, each once, and each has as many dies as its row says.
spec fn has_each_start_once(wafers: [Wafer], rows: [StartRow]) -> Bool {
  rows.all_distinct(row => row.wafer)
    and every row in rows {
      any wafer in wafers {
        wafer.name == row.wafer and wafer.dies.size + wafer.unmapped == row.dies
      }
    }
    and every wafer in wafers { rows.any(row => row.wafer == wafer.name) }
}

spec fn holds_starts(starts: Starts, rows: [StartRow]) -> Bool {
  rows.all_distinct(row => row.wafer)
    and every row in rows { starts.get(row.wafer) == row.dies }
    and every name, _ in starts { rows.any(row => row.wafer == name) }
}

fn read_starts(source: Source) -> Starts {
  claim if succeeds { next_row never failed }
  claim if succeeds and rows_in<StartRow>(source) returns rows { holds_starts(result, rows) }
  claim if succeeds {
    1 <= result.size <= 200 and result.values().sum() <= 5_000_000
  }

  var reader = open(source), starts = Starts(), repeated: Text? = none
  spec var done = 0
  while next_row<StartRow>(source, edit reader) is some(row) {
    invariant done >= 0
    invariant if rows_in<StartRow>(source) returns _ {
      identical(reader, rows_in<StartRow>.given(source).after(done).reader)
        and if repeated is none {
          holds_starts(starts, rows_in<StartRow>.given(source).after(done).rows)
        }
    }

    spec done += 1
    if starts.has(row.wafer) {
      repeated = first_of(repeated, row.wafer)
    } else if starts.size < max_wafers {
      starts[row.wafer] = row.dies
    } else {
      fail Rejection { reason: "{source.name}: it has more than {max_wafers} wafers" }
    }
  }

  if repeated is some(name) {
    fail Rejection { reason: "{source.name}: wafer {name} has more than one row" }
  }

  if starts.is_empty() { fail Rejection { reason: "{source.name}: it has no wafers" } }
  if starts.values().sum(dies => Int(dies)) > max_listed_dies {
    fail Rejection { reason: "{source.name}: it has more than {max_listed_dies} dies in all" }
  }

  starts
}

// Adds the listed wafers that no map has, with no dies so far.
fn add_unmapped_wafers(starts: Starts, edit wafers: List<Wafer>) {
  proved require names_differ(wafers)
  claim names_differ(wafers) and every name, _ in starts { has_wafer(wafers, name) }
  claim every wafer in old wafers { wafers.has(wafer) }
  claim every wafer in wafers {
    (old wafers).has(wafer)
      or (not has_wafer(old wafers, wafer.name) and wafer.scrap is none and wafer.dies.is_empty())
  }

  for name, _ in starts {
    if wafers.all(wafer => wafer.name != name) {
      wafers.push(Wafer { name, scrap: none, dies: [] })
    }
  }
}

// Only a lost wafer may have unmapped dies, so the traveler has to be applied first.
fn add_unmapped_dies(starts: Starts, edit wafers: List<Wafer>) {
  claim if succeeds {
    wafers.size == (old wafers).size and every i in 0..wafers.size {
      wafers[i] == Wafer { ..(old wafers)[i], unmapped: wafers[i].unmapped }
        and starts.get(wafers[i].name) is some(started)
        and wafers[i].dies.size + wafers[i].unmapped == started
    }
  }

  for edit wafer in wafers { wafer.unmapped = count_unmapped(wafer, starts) }
}

fn count_unmapped(wafer: Wafer, starts: Starts) -> u32 {
  claim succeeds
    == (starts.get(wafer.name) is some(dies)
      and if wafer.scrap is none { wafer.dies.size == dies } else { wafer.dies.size <= dies })

  // The harm: a forgotten map's dies are written off as scrapped.
  claim if succeeds and wafer.scrap is none { result == 0 }

  (name, mapped) = (wafer.name, wafer.dies.size)
  started = starts.get(name) else fail not_listed(name)

  if mapped > started or (mapped < started and wafer.scrap is none) {
    found = if mapped == 0 { "has no map" } else { "its maps have {mapped}" }
    fail Rejection { reason: "wafer {name} started with {started} dies, but {found}" }
  }

  u32(started - mapped)
}

fn not_listed(name: Str) -> Rejection {
  Rejection { reason: "wafer {name} has a map, but isn't in the start list" }
}

// A start list can't have this many, so if there is one, the problem names a wafer that it lacks.
fn TooManyWafers.rejection(self, starts: Starts?) -> Rejection {
  if starts is some(listed) and @mapped.first_where(name => not listed.has(name)) is some(name) {
    return not_listed(name)
  }

  Rejection { reason: "the maps have more than {max_wafers} wafers" }
}

fn UnknownLostWafer.rejection(self, traveler: Source, starts: Starts?) -> Rejection {
  loss = "{traveler.name}: wafer {@wafer} is {@scrap.cause.name} at {@scrap.step}"
  match starts {
    some(_) => Rejection { reason: "{loss}, but isn't in the start list" }
    none => Rejection { reason: "{loss}, but has no map" }
  }
}
