// Marks the wafers that a lot's traveler lists as scrapped or broken.
part of lot_files

type StepName = Text where 1 <= it.char_count() <= 200
data TravelerRow is csv.Csv, FileRow { step: StepName, scrapped: Text, broken: Text }

spec fn lists(cell: Str, name: Str) -> Bool { cell.bytes.word_list().has(name.bytes) }

spec fn is_listed(steps: [TravelerRow], name: Str) -> Bool {
  steps.any(row => lists(row.scrapped, name) or lists(row.broken, name))
}

// A wafer was lost at the first step that lists it. If that step lists it as both, it was broken.
spec fn loss_of(steps: [TravelerRow], name: Str) -> Scrap? {
  claim (result is not none) == is_listed(steps, name)

  row = steps.last() else return none
  if loss_of(steps[..steps.size - 1], name) is some(earlier) { return earlier }
  if lists(row.broken, name) { return Scrap { step: row.step, cause: :broken } }
  if lists(row.scrapped, name) { return Scrap { step: row.step, cause: :scrapped } }
  none
}

spec fn follows(wafers: [Wafer], steps: [TravelerRow]) -> Bool {
  every wafer in wafers { wafer.scrap == loss_of(steps, wafer.name) } and every name: Text {
    if is_listed(steps, name) { has_wafer(wafers, name) }
  }
}

spec fn has_same_dies(wafers: [Wafer], before: [Wafer]) -> Bool {
  wafers.size == before.size and every i in 0..wafers.size {
    wafers[i].name == before[i].name
      and wafers[i].dies == before[i].dies
      and wafers[i].unmapped == before[i].unmapped
  }
}

// Where each wafer is in the lot's list.
type Positions = Map<Text, Int>

spec fn is_index_of(positions: Positions, wafers: [Wafer]) -> Bool {
  names_differ(wafers)
    and every name, at in positions { 0 <= at < wafers.size and wafers[at].name == name }
}

// `absence` is what a rejection says of a lost wafer that isn't one of `wafers`.
fn apply_traveler(traveler: Source, absence: Str, edit wafers: List<Wafer>) {
  proved require names_differ(wafers), every wafer in wafers { wafer.scrap is none }
  claim if succeeds { has_same_dies(wafers, old wafers) }
  claim if succeeds and rows_in<TravelerRow>(traveler) returns steps { follows(wafers, steps) }

  positions = Map.of_pairs(List.filled_by(wafers.size, at => (wafers[at].name, at)))
  var reader = open(traveler), has_steps = false
  spec var done = 0
  while next_row<TravelerRow>(traveler, edit reader) is some(row) {
    invariant done >= 0 and has_same_dies(wafers, old wafers) and is_index_of(positions, wafers)
    invariant if rows_in<TravelerRow>(traveler) returns _ {
      identical(reader, rows_in<TravelerRow>.given(traveler).after(done).reader)
        and follows(wafers, rows_in<TravelerRow>.given(traveler).after(done).rows)
    }

    spec done += 1
    has_steps = true
    apply_step(traveler, absence, positions, row, edit wafers)
  }

  if not has_steps {
    fail Rejection { reason: "{traveler.name}: it has no steps" }
  }
}

fn apply_step(
  traveler: Source,
  absence: Str,
  positions: Positions,
  row: TravelerRow,
  edit wafers: List<Wafer>,
) {
  proved require is_index_of(positions, wafers)
  claim if succeeds { has_same_dies(wafers, old wafers) }
  claim if succeeds {
    every earlier: List<TravelerRow> {
      if follows(old wafers, earlier) { follows(wafers, earlier + [row]) }
    }
  }

  mark_lost(traveler, absence, positions, row.broken, row.step, :broken, edit wafers)
  mark_lost(traveler, absence, positions, row.scrapped, row.step, :scrapped, edit wafers)
}

spec fn has_marked(wafers: [Wafer], before: [Wafer], names: [List<u8>], scrap: Scrap) -> Bool {
  has_same_dies(wafers, before)
    and every name: Text {
      if names.has(name.bytes) { has_wafer(before, name) }
    }
    and every i in 0..wafers.size {
      if before[i].scrap is none and names.has(before[i].name.bytes) {
        wafers[i].scrap == scrap
      } else {
        wafers[i].scrap == before[i].scrap
      }
    }
}

fn mark_lost(
  traveler: Source,
  absence: Str,
  positions: Positions,
  cell: Str,
  step: Str,
  cause: ScrapCause,
  edit wafers: List<Wafer>,
) {
  spec names = cell.bytes.word_list()
  proved require is_index_of(positions, wafers)
  claim if succeeds { has_marked(wafers, old wafers, names, Scrap { step, cause }) }

  for name in cell.words() {
    at = positions.get(name) else fail Rejection {
      reason: "{traveler.name}: wafer {name.first_bytes(64)} is {cause.name} at {step}, but {absence}",
    }

    // A broken wafer is often scrapped at a later step too. It was lost at the first.
    if wafers[at].scrap is none { wafers[at].scrap = Scrap { step, cause } }
  }
}
