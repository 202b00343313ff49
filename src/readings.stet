// Turns a wafer's readings into its dies. A die that's probed again has more than one.
part of lot_files

// A map's position in the upload.
type MapNumber = u16

// What one row of a map says about a die.
data Reading { map: MapNumber, die: Die }

type ReadingsByWafer = Map<Text, List<Reading>>

// Places go by y, and then by x.
fn place_of(die: Die) -> Int { Int(die.y) * 65_536 + die.x }

// The sort is stable, so each die's readings stay in the upload's order.
fn sort_by_place(take readings: List<Reading>) -> List<Reading> {
  claim are_by_place(result)
  claim every dies: List<Die> {
    if are_last_readings(dies, result) { are_last_readings(dies, old readings) }
  }

  claim every map: Int {
    if has_own_die(result, map) { has_own_die(old readings, map) }
  }

  readings.sort_by_int(reading => place_of(reading.die))
  prove every at in 0..(old readings).size {
    if is_last_in_its_map(old readings, at) {
      any now in 0..readings.size {
        readings[now] == (old readings)[at] and is_last_in_its_map(readings, now)
      }
    }
  }

  readings
}

// A die's readings begin at `first`. This returns where they end.
fn end_of_die(readings: [Reading], first: Size) -> Size {
  proved require are_by_place(readings), first < readings.size, starts_die(readings, first)
  claim first < result and starts_die(readings, result)
  claim every i in first..result { is_same_place(readings[i].die, readings[first].die) }

  place = place_of(readings[first].die)
  var end = first + 1
  while end < readings.size and place_of(readings[end].die) == place { end += 1 }
  end
}

// Returns the wafer's dies, each as its last reading has it.
fn keep_last(maps: [Source], wafer: Str, readings: [Reading]) -> List<Die> {
  proved require are_by_place(readings)
  claim if succeeds { is_in_order(result) and are_last_readings(result, readings) }

  var dies = List<Die>(), first = 0
  while first < readings.size {
    // The readings before `first` are of whole dies, and `dies` has just their last ones.
    invariant starts_die(readings, first)
    invariant every i in 0..first {
      if is_last_in_its_map(readings, i) { dies.has(readings[i].die) }
    }

    invariant every die in dies {
      any i in 0..first { readings[i].die == die }
    }

    end = end_of_die(readings, first)
    require_agreement(maps, wafer, readings[first..end])
    dies.push(readings[end - 1].die)
    first = end
  }

  dies
}

// `history` is all of one die's readings. Files are the same in any order, so its last reading
// can't depend on which map comes last.
fn require_agreement(maps: [Source], wafer: Str, history: [Reading]) {
  claim if succeeds {
    every at in 0..history.size - 1 {
      history[at].map == history[at + 1].map or history[at].die == history[history.size - 1].die
    }
  }

  Reading { map, die } = history[history.size - 1]
  for at in 1..history.size {
    earlier = history[at - 1]
    if earlier.map != history[at].map and earlier.die != die {
      names = "{maps[earlier.map].name} and {maps[map].name}"
      fail Rejection {
        reason: "{names} disagree on die ({die.x}, {die.y}) of wafer {wafer}, so put its rows in one map",
      }
    }
  }
}

spec fn is_same_place(a: Die, b: Die) -> Bool { a.x == b.x and a.y == b.y }

// The dies go by y and then by x, and no two are in the same place.
spec fn is_in_order(dies: [Die]) -> Bool {
  every j in 0..dies.size {
    every i in 0..j {
      dies[i].y < dies[j].y or (dies[i].y == dies[j].y and dies[i].x < dies[j].x)
    }
  }
}

// No later row of the same map is about the same die.
spec fn is_last_in_its_map(readings: [Reading], at: Size) -> Bool {
  at < readings.size and every later in at + 1..readings.size {
    readings[later].map != readings[at].map
      or not is_same_place(readings[later].die, readings[at].die)
  }
}

// Each map's last reading of each die is one of the dies, and there are no others.
spec fn are_last_readings(dies: [Die], readings: [Reading]) -> Bool {
  every at in 0..readings.size {
    if is_last_in_its_map(readings, at) { dies.has(readings[at].die) }
  } and every die in dies { readings.any(reading => reading.die == die) }
}

spec fn are_by_place(readings: [Reading]) -> Bool {
  every j in 0..readings.size {
    every i in 0..j { place_of(readings[i].die) <= place_of(readings[j].die) }
  }
}

// The readings before `at` are all of earlier places than the rest.
spec fn starts_die(readings: [Reading], at: Int) -> Bool {
  0 <= at <= readings.size and every i in 0..at {
    every j in at..readings.size { place_of(readings[i].die) < place_of(readings[j].die) }
  }
}
