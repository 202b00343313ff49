// Turns the rows of a lot's maps into wafers.
part of lot_files

const passing_bin = 1

type Sorted = pass | bad
Sorted is csv.Csv { bad as "fail" }

data MapRow is csv.Csv { wafer: Name, x: i16, y: i16, bin: u16, result: Sorted? }

fn MapRow.die(self) -> Die {
  claim result.x == @x and result.y == @y and result.bin == @bin
  claim result.is_bad == (@result is some(:bad) or (@result is none and @bin != 1))

  is_bad = if @result is some(marked) { marked is :bad } else { @bin != passing_bin }
  Die { x: @x, y: @y, bin: @bin, is_bad }
}

// The file's header has the columns that README.md asks of a map.
spec fn is_map(source: Source) -> Bool {
  open(source) returns reader
    and reader.names.has("wafer")
    and reader.names.has("x")
    and reader.names.has("y")
    and reader.names.has("bin")
}

spec fn has_dies(source: Source) -> Bool {
  if rows_in<MapRow>(source) returns rows { not rows.is_empty() }
}

// The rows of all the maps. Like `rows_in`, it's only for claims.
fn map_rows(maps: [Source]) -> List<MapRow> {
  var rows = List<MapRow>()
  for source in maps { rows.append(rows_in<MapRow>(source)) }
  rows
}

spec fn dies_of(rows: [MapRow], name: Str) -> [Die] {
  rows.filter(row => row.wafer == name).map(row => row.die())
}

spec fn has_wafer(wafers: [Wafer], name: Str) -> Bool {
  any wafer in wafers { wafer.name == name }
}

// Each row is exactly one die, on the wafer that it names, and there are no other dies.
spec fn has_each_row_once(wafers: [Wafer], rows: [MapRow]) -> Bool {
  wafers.sum(wafer => wafer.dies.size) == rows.size
    and every row in rows { has_wafer(wafers, row.wafer) }
    and every wafer in wafers { is_permutation(wafer.dies, dies_of(rows, wafer.name)) }
}

spec fn names_differ(wafers: [Wafer]) -> Bool {
  every j in 0..wafers.size {
    every i in 0..j { wafers[i].name != wafers[j].name }
  }
}

// The dies go by y and then by x, and no two are in the same place.
spec fn is_in_order(dies: [Die]) -> Bool {
  every j in 0..dies.size {
    every i in 0..j {
      dies[i].y < dies[j].y or (dies[i].y == dies[j].y and dies[i].x < dies[j].x)
    }
  }
}

// Returns the wafers that the maps have, and those of `started` that they don't, with no dies.
fn read_maps(maps: [Source], started: [Text]) -> List<Wafer> {
  claim if succeeds {
    every name in started { has_wafer(result, name) }
  }

  claim if succeeds and map_rows(maps) returns rows { has_each_row_once(result, rows) }
  claim if succeeds { maps.all(is_map) and maps.all(has_dies) }
  claim if succeeds {
    names_differ(result)
      and every wafer in result { wafer.scrap is none and is_in_order(wafer.dies) }
  }

  var dies_by_wafer = group_dies(maps, started)
  add_wafers(started, edit dies_by_wafer)
  var wafers = list_wafers(dies_by_wafer)
  sort_each(edit wafers)
  prove every name, _ in dies_by_wafer { has_wafer(wafers, name) }
  prove every wafer in wafers {
    dies_by_wafer.get(wafer.name) is some(dies) and is_permutation(wafer.dies, dies)
  }

  prove every row: MapRow {
    if map_rows(maps) returns rows and rows.has(row) {
      dies_of(rows, row.wafer).has(row.die()) and dies_by_wafer.has(row.wafer)
    }
  }

  wafers
}

type DiesByWafer = Map<Text, List<Die>>

spec fn die_count(groups: DiesByWafer) -> Int { groups.values().sum(dies => dies.size) }

spec fn holds_rows(groups: DiesByWafer, rows: [MapRow]) -> Bool {
  die_count(groups) == rows.size
    and every name: Text { (groups.get(name) else []) == dies_of(rows, name) }
}

fn group_dies(maps: [Source], started: [Text]) -> DiesByWafer {
  claim if succeeds and map_rows(maps) returns rows { holds_rows(result, rows) }
  claim if succeeds { maps.all(is_map) and maps.all(has_dies) }

  var groups = DiesByWafer()
  for at, source in maps {
    invariant if map_rows(maps) returns _ {
      holds_rows(groups, map_rows.given(maps).after(at).rows)
    }

    require_map_columns(source)
    add_map(source, started, edit groups)
  }

  groups
}

// Decoding a row looks for these too, but a file of one line has no rows.
fn require_map_columns(source: Source) {
  claim if succeeds { is_map(source) }

  reader = open(source)
  for column in ["wafer", "x", "y", "bin"] {
    if not reader.names.has(column) {
      fail Rejection { reason: "{source.name}: its header has no column named {column}" }
    }
  }
}

spec fn has_gained(now: DiesByWafer, before: DiesByWafer, rows: [MapRow]) -> Bool {
  die_count(now) == die_count(before) + rows.size and every name: Text {
    (now.get(name) else []) == (before.get(name) else []) + dies_of(rows, name)
  }
}

fn add_map(source: Source, started: [Text], edit groups: DiesByWafer) {
  claim if succeeds and rows_in<MapRow>(source) returns rows {
    has_gained(groups, old groups, rows)
  }

  claim if succeeds { has_dies(source) }

  var reader = open(source), done = 0
  while next_row<MapRow>(source, edit reader) is some(row) {
    invariant done >= 0
    invariant if rows_in<MapRow>(source) returns _ {
      identical(reader, rows_in<MapRow>.given(source).after(done).reader)
        and has_gained(groups, old groups, rows_in<MapRow>.given(source).after(done).rows)
    }

    done += 1
    add_die(row, started, edit groups)
  }

  if done == 0 { fail Rejection { reason: "{source.name}: it has no dies" } }
}

fn add_die(row: MapRow, started: [Text], edit groups: DiesByWafer) {
  claim has_gained(groups, old groups, [row])

  groups.get_or_insert(row.wafer, []).push(row.die())
  if groups.size > max_wafers { fail too_many_wafers(groups.keys(), started) }
}

// A start list can't have this many, so if there is one, the problem names a wafer that it lacks.
fn too_many_wafers(mapped: [Text], started: [Text]) -> Rejection {
  if not started.is_empty() and mapped.first_where(name => not started.has(name)) is some(name) {
    return not_listed(name)
  }

  Rejection { reason: "the maps have more than {max_wafers} wafers" }
}

fn add_wafers(names: [Text], edit groups: DiesByWafer) {
  claim has_gained(groups, old groups, []) and every name in names { groups.has(name) }

  for name in names {
    if not groups.has(name) { groups[name] = [] }
  }
}

fn list_wafers(groups: DiesByWafer) -> List<Wafer> {
  claim result.sum(wafer => wafer.dies.size) == die_count(groups)
  claim names_differ(result) and every name, _ in groups { has_wafer(result, name) }
  claim every wafer in result { wafer.scrap is none and groups.get(wafer.name) == wafer.dies }

  var wafers = groups.map((name, dies) => Wafer { name, scrap: none, dies })
  wafers.sort_by(wafer => (wafer.name.size, wafer.name[..]))  // so that W2 comes before W10
  wafers
}

spec fn is_sorted_copy(wafer: Wafer, was: Wafer) -> Bool {
  wafer.name == was.name
    and wafer.scrap == was.scrap
    and wafer.dies.size == was.dies.size
    and is_permutation(wafer.dies, was.dies)
    and is_in_order(wafer.dies)
}

fn sort_each(edit wafers: List<Wafer>) {
  claim if succeeds {
    wafers.size == (old wafers).size
      and wafers.sum(wafer => wafer.dies.size) == (old wafers).sum(wafer => wafer.dies.size)
      and every i in 0..wafers.size { is_sorted_copy(wafers[i], (old wafers)[i]) }
  }

  for edit wafer in wafers { sort_dies(edit wafer) }
}

fn sort_dies(edit wafer: Wafer) {
  claim if succeeds { is_sorted_copy(wafer, old wafer) }

  wafer.dies.sort_by_int(die => Int(die.y) * 65_536 + die.x)
  for at in 1..wafer.dies.size {
    (previous, die) = (wafer.dies[at - 1], wafer.dies[at])
    if previous.x == die.x and previous.y == die.y {
      fail Rejection { reason: "the maps list die ({die.x}, {die.y}) of wafer {wafer.name} twice" }
    }
  }
}
