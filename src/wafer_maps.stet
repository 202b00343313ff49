// Turns the rows of a lot's maps into wafers.
part of lot_files

// The reading stops at the first wafer that's one too many. `mapped` has the names up to there.
data TooManyWafers { mapped: List<Text> }

fn read_maps(maps: [Source]) -> List<Wafer> {
  claim if succeeds and map_rows(maps) returns rows { has_last_readings(result, rows) }
  claim if succeeds and map_rows(maps) returns rows { keeps_lots_apart(rows) }
  claim if succeeds and map_rows(maps) returns rows {
    every map in 0..maps.size { adds_a_die(rows, map) }
  }

  claim if succeeds { maps.all(is_map) and maps.all(has_dies) }
  claim if succeeds {
    names_differ(result)
      and every wafer in result { wafer.scrap is none and is_in_order(wafer.dies) }
  }

  groups = group_readings(maps)
  spec all = groups
  wafers = list_wafers(maps, groups)

  prove if map_rows(maps) returns rows {
    holds_rows(all, rows)
      and has_last_readings(wafers, rows)
      and every map in 0..maps.size { adds_a_die(rows, map) }
  } by {
    if map_rows(maps) returns rows { groups_follow_rows(all, rows) }
  }

  wafers
}

// Each wafer's readings are in the upload's order.
fn group_readings(maps: [Source]) -> ReadingsByWafer {
  claim if succeeds and map_rows(maps) returns rows { holds_rows(result, rows) }
  claim if succeeds and map_rows(maps) returns rows { keeps_lots_apart(rows) }
  claim if succeeds { maps.all(is_map) and maps.all(has_dies) }

  var groups = ReadingsByWafer(), lots = LotsByWafer()
  for at, source in maps {
    invariant if map_rows(maps) returns _ {
      holds_rows(groups, map_rows.given(maps).after(at).rows)
        and holds_lots(lots, map_rows.given(maps).after(at).rows)
    }

    require_map_columns(source)
    add_map(source, u16(at), edit groups, edit lots)
  }

  groups
}

fn add_map(source: Source, map: MapNumber, edit groups: ReadingsByWafer, edit lots: LotsByWafer) {
  claim if succeeds and rows_in<MapRow>(source) returns rows {
    has_gained(groups, old groups, numbered(rows, map)) and holds_lots(lots, numbered(rows, map))
  }

  claim if succeeds { has_dies(source) and keeps_lots(lots, old lots) }

  var reader = open(source), done = 0
  while next_row<MapRow>(source, edit reader) is some(row) {
    invariant done >= 0 and keeps_lots(lots, old lots)
    invariant if rows_in<MapRow>(source) returns _ {
      identical(reader, rows_in<MapRow>.given(source).after(done).reader)
        and has_gained(
          groups,
          old groups,
          numbered(rows_in<MapRow>.given(source).after(done).rows, map),
        )
        and holds_lots(lots, numbered(rows_in<MapRow>.given(source).after(done).rows, map))
    }

    done += 1
    add_reading(row, map, edit groups)
    require_one_lot(row, edit lots)
  }

  if done == 0 { fail Rejection { reason: "{source.name}: it has no dies" } }
}

fn add_reading(row: MapRow, map: MapNumber, edit groups: ReadingsByWafer) {
  claim has_gained(groups, old groups, [NumberedRow { map, row }])

  groups.get_or_insert(row.wafer, []).push(Reading { map, die: row.die() })
  if groups.size > max_wafers { fail TooManyWafers { mapped: groups.keys() } }
}

// This finishes one wafer at a time, so that its readings are freed as its dies take their place.
fn list_wafers(maps: [Source], take groups: ReadingsByWafer) -> List<Wafer> {
  claim if succeeds {
    names_differ(result) and every name, _ in groups { has_wafer(result, name) }
  }

  claim if succeeds {
    every wafer in result {
      wafer.scrap is none
        and is_in_order(wafer.dies)
        and groups.get(wafer.name) is some(readings)
        and are_last_readings(wafer.dies, readings)
    }
  }

  claim if succeeds {
    every map in 0..maps.size {
      any _, readings in groups { has_own_die(readings, map) }
    }
  }

  var wafers = List<Wafer>(), adds_die = List.filled(maps.size, false)
  for name, readings in take groups {
    invariant adds_die.size == maps.size and every map in 0..maps.size {
      if adds_die[map] {
        any _, each in old groups { has_own_die(each, map) }
      }
    }

    by_place = sort_by_place(readings)
    wafers.push(Wafer { name, scrap: none, dies: keep_last(maps, name, by_place) })
    mark_maps_with_own_die(by_place, edit adds_die)
  }

  require_own_dies(maps, adds_die)
  wafers
}

spec fn readings_of(rows: [NumberedRow], name: Str) -> [Reading] {
  rows
    .filter(each => each.row.wafer == name)
    .map(each => Reading { map: each.map, die: each.row.die() })
}

// Each row's wafer is there, and each wafer's dies are just the last readings in its own rows.
spec fn has_last_readings(wafers: [Wafer], rows: [NumberedRow]) -> Bool {
  every each in rows { has_wafer(wafers, each.row.wafer) }
    and every wafer in wafers { are_last_readings(wafer.dies, readings_of(rows, wafer.name)) }
}

spec fn holds_rows(groups: ReadingsByWafer, rows: [NumberedRow]) -> Bool {
  every name: Text { (groups.get(name) else []) == readings_of(rows, name) }
}

spec fn has_gained(now: ReadingsByWafer, before: ReadingsByWafer, rows: [NumberedRow]) -> Bool {
  every name: Text {
    (now.get(name) else []) == (before.get(name) else []) + readings_of(rows, name)
  }
}

proof fn groups_follow_rows(groups: ReadingsByWafer, rows: [NumberedRow]) {
  require holds_rows(groups, rows)
  claim every each in rows { groups.has(each.row.wafer) }
  claim every _, readings in groups {
    every map: Int {
      if has_own_die(readings, map) { adds_a_die(rows, map) }
    }
  }

  prove every each in rows {
    readings_of(rows, each.row.wafer).has(Reading { map: each.map, die: each.row.die() })
  }
}
