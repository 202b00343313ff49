// Marks the wafers that a lot's traveler lists as scrapped or broken.
part of lot_files

type StepName = Text where 1 <= it.char_count() <= 200
data TravelerRow is csv.Csv, FileRow { step: StepName, scrapped: Text, broken: Text }

fn TravelerRow.cell(self, cause: ScrapCause) -> Str {
  match cause {
    :scrapped => @scrapped
    :broken => @broken
  }
}

spec fn lists(cell: Str, name: Str) -> Bool { cell.bytes.word_list().has(name.bytes) }

spec fn is_listed(steps: [TravelerRow], name: Str) -> Bool {
  steps.any(row => lists(row.scrapped, name) or lists(row.broken, name))
}

// A wafer was lost at the first step that lists it. If that step lists it as both, it was broken.
spec fn loss_of(steps: [TravelerRow], name: Str) -> Scrap? {
  claim (result is not none) == is_listed(steps, name)

  row = steps.last() else return none
  if loss_of(steps[..steps.size - 1], name) is some(earlier) { return earlier }
  if lists(row.broken, name) { return Scrap { step: row.step, cause: :broken } }
  if lists(row.scrapped, name) { return Scrap { step: row.step, cause: :scrapped } }
  none
}

spec fn scraps_match_steps(wafers: [Wafer], steps: [TravelerRow]) -> Bool {
  every wafer in wafers { wafer.scrap == loss_of(steps, wafer.name) } and every name: Text {
    if is_listed(steps, name) { has_wafer(wafers, name) }
  }
}

spec fn has_same_dies(wafers: [Wafer], before: [Wafer]) -> Bool {
  wafers.size == before.size and every i in 0..wafers.size {
    wafers[i].name == before[i].name
      and wafers[i].dies == before[i].dies
      and wafers[i].unmapped == before[i].unmapped
  }
}

// Where each wafer is in the lot's list.
type Positions = Map<Text, Int>

spec fn is_index_of(positions: Positions, wafers: [Wafer]) -> Bool {
  names_differ(wafers)
    and every name, at in positions { 0 <= at < wafers.size and wafers[at].name == name }
}

// The traveler lists a wafer that the lot doesn't have. `wafer` is cut to the size of a name.
data UnknownLostWafer { wafer: Text, scrap: Scrap }

fn apply_traveler(traveler: Source, edit wafers: List<Wafer>) {
  proved require names_differ(wafers), every wafer in wafers { wafer.scrap is none }
  claim if succeeds { has_same_dies(wafers, old wafers) }
  claim if succeeds and rows_in<TravelerRow>(traveler) returns steps {
    scraps_match_steps(wafers, steps)
  }

  positions = Map.of_pairs(List.filled_by(wafers.size, at => (wafers[at].name, at)))
  var reader = open(traveler), has_steps = false
  spec var done = 0
  while next_row<TravelerRow>(traveler, edit reader) is some(row) {
    invariant done >= 0 and has_same_dies(wafers, old wafers) and is_index_of(positions, wafers)
    invariant if rows_in<TravelerRow>(traveler) returns _ {
      identical(reader, rows_in<TravelerRow>.given(traveler).after(done).reader)
        and scraps_match_steps(wafers, rows_in<TravelerRow>.given(traveler).after(done).rows)
    }

    spec done += 1
    has_steps = true
    apply_step(row, positions, edit wafers)
  }

  if not has_steps {
    fail Rejection { reason: "{traveler.name}: it has no steps" }
  }
}

fn apply_step(row: TravelerRow, positions: Positions, edit wafers: List<Wafer>) {
  proved require is_index_of(positions, wafers)
  claim if succeeds { has_same_dies(wafers, old wafers) }
  claim if succeeds {
    every earlier: List<TravelerRow> {
      if scraps_match_steps(old wafers, earlier) { scraps_match_steps(wafers, earlier + [row]) }
    }
  }

  mark_lost(row, :broken, positions, edit wafers)
  mark_lost(row, :scrapped, positions, edit wafers)
}

spec fn has_marked(wafers: [Wafer], before: [Wafer], names: [List<u8>], scrap: Scrap) -> Bool {
  has_same_dies(wafers, before)
    and every name: Text {
      if names.has(name.bytes) { has_wafer(before, name) }
    }
    and every i in 0..wafers.size {
      if before[i].scrap is none and names.has(before[i].name.bytes) {
        wafers[i].scrap == scrap
      } else {
        wafers[i].scrap == before[i].scrap
      }
    }
}

// Marks the wafers in the step's cell for that cause.
fn mark_lost(row: TravelerRow, cause: ScrapCause, positions: Positions, edit wafers: List<Wafer>) {
  spec names = row.cell(cause).bytes.word_list()
  proved require is_index_of(positions, wafers)
  claim if succeeds {
    has_marked(wafers, old wafers, names, Scrap { step: row.step, cause })
  }

  for name in row.cell(cause).words() {
    at = positions.get(name) else fail UnknownLostWafer {
      wafer: name.first_bytes(64),
      scrap: Scrap { step: row.step, cause },
    }

    // A broken wafer is often scrapped at a later step too. It was lost at the first.
    if wafers[at].scrap is none { wafers[at].scrap = Scrap { step: row.step, cause } }
  }
}
