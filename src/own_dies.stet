// Finds a map that adds no dies to its lot, because other maps list them all.
part of lot_files

// Sets `adds_die[map]` for each map that lists a die of this wafer that no other map does.
fn mark_maps_with_own_die(readings: [Reading], edit adds_die: List<Bool>) {
  proved require are_by_place(readings)
  claim adds_die.size == (old adds_die).size and every map in 0..adds_die.size {
    if adds_die[map] { (old adds_die)[map] or has_own_die(readings, map) }
  }

  var first = 0
  while first < readings.size {
    (map, end) = (readings[first].map, end_of_die(readings, first))
    if readings[first..end].all(reading => reading.map == map) { adds_die[map] = true }
    first = end
  }
}

// Call this once every wafer's maps are marked.
fn require_own_dies(maps: [Source], adds_die: [Bool]) {
  if adds_die.find(false) is some(at) {
    fail Rejection { reason: "{maps[at].name}: it adds no dies, as other maps list them all" }
  }
}

// The map has a row for a die that no other map has a row for.
spec fn adds_a_die(rows: [NumberedRow], map: Int) -> Bool {
  any own in rows {
    own.map == map and every other in rows {
      if other.row.wafer == own.row.wafer
          and other.row.x == own.row.x
          and other.row.y == own.row.y {
        other.map == map
      }
    }
  }
}

// The map lists a die that no other map does.
spec fn has_own_die(readings: [Reading], map: Int) -> Bool {
  any own in readings {
    own.map == map and every other in readings {
      if is_same_place(other.die, own.die) { other.map == map }
    }
  }
}
