// Reads a lot's CSV files and lines them up. README.md describes their columns.
part wafer_maps

import csv
import ./reconcile { Die, Evidence, FinalTest, Scrap, ScrapCause, Wafer }

// A carrier holds 25 wafers. Each one's counts are kept in memory, so there has to be a limit.
pub const max_wafers = 200

const max_columns = 1_000

// The name of a lot or a wafer, which is safe in a path, a file's name and a spreadsheet.
pub type Name = Text
  where is_name(it), "must be 1 to 64 letters, digits, . _ or -, and start with a letter or a digit"

fn is_name(text: Str) -> Bool {
  1 <= text.size <= 64
    and (text[0].is_letter() or text[0].is_digit())
    and text.bytes.all(byte => byte.is_letter() or byte.is_digit() or byte is '.' | '_' | '-')
}

pub data Source { name: Text, content: List<u8> }
pub data Sources { maps: List<Source>, traveler: Source, final_test: Source }

// Why the files can't be reconciled, in words for whoever uploaded them.
pub data Rejection { reason: Text }

// The result doesn't depend on the order of the maps, or of their rows.
pub fn read(sources: Sources) -> Evidence uses nothing {
  var wafers = read_maps(sources.maps)
  apply_traveler(sources.traveler, edit wafers)
  Evidence { wafers, final_test: read_final_test(sources.final_test) }
}

type StepName = Text where 1 <= it.char_count() <= 200
data TravelerRow is csv.Csv { step: StepName, scrapped: Text, broken: Text }

fn apply_traveler(traveler: Source, edit wafers: List<Wafer>) {
  positions = Map.of_pairs(List.filled_by(wafers.size, at => (wafers[at].name, at)))
  var reader = open(traveler), has_steps = false
  while next_row<TravelerRow>(traveler, edit reader) is some(row) {
    has_steps = true
    mark_lost(traveler, positions, row.broken, row.step, :broken, edit wafers)
    mark_lost(traveler, positions, row.scrapped, row.step, :scrapped, edit wafers)
  }

  if not has_steps {
    fail Rejection { reason: "{traveler.name}: it has no steps" }
  }
}

// `positions` says where each wafer is in `wafers`.
fn mark_lost(
  traveler: Source,
  positions: Map<Text, Int>,
  names: Str,
  step: Str,
  cause: ScrapCause,
  edit wafers: List<Wafer>,
) {
  for name in names.words() {
    at = positions.get(name) else fail Rejection {
      reason: "{traveler.name}: wafer {name.first_bytes(64)} is {cause.name} at {step}, but has no map",
    }

    // A broken wafer is often scrapped at a later step too. It was lost at the first.
    if wafers[at].scrap is none { wafers[at].scrap = Scrap { step, cause } }
  }
}

data TestRow is csv.Csv { good: u32, failed: u32 }

// A second row could be a total or a retest, so adding rows up might count a part twice.
fn read_final_test(source: Source) -> FinalTest {
  var reader = open(source)
  row = next_row<TestRow>(source, edit reader)
    else fail Rejection { reason: "{source.name}: it has no counts" }
  if next_row<TestRow>(source, edit reader) is not none {
    fail Rejection { reason: "{source.name}: it has more than one row" }
  }

  FinalTest { good: row.good, failed: row.failed }
}

// All of a file's rows at once, which is what the claims mean by its rows. Only they call this,
// since it could take gigabytes. The code reads a row at a time, and is proved to keep in step with
// it.
fn rows_in<Row: csv.Csv + Owned>(source: Source) -> List<Row> {
  var reader = open(source), rows = List<Row>()
  while next_row<Row>(source, edit reader) is some(row) { rows.push(row) }
  rows
}

// Returns a reader that's just past the file's header.
fn open(source: Source) -> csv.Reader {
  text = source.content.utf8() else fail Rejection { reason: "{source.name}: it isn't UTF-8 text" }
  {
    var reader = csv.named_reader(text, ',', max_cells: max_columns)
    reader.rename_columns(name => name.trim().lower_ascii())
    if reader.names.is_empty() { fail Rejection { reason: "{source.name}: it's empty" } }
    reader
  } catch csv.ParseError(problem) {
    fail Rejection { reason: "{source.name}: {problem}" }
  }
}

// Returns none at the end of the file. A map's `result` is the only column that may be left out.
fn next_row<Row: csv.Csv + Owned>(source: Source, edit reader: csv.Reader) -> Row? {
  {
    if not reader.next() { return none }
    reader.decode<Row>(csv.RecordOptions { allow_missing: ["result"], trim_cells: true })
  } catch e {
    match e {
      csv.ParseError(problem) => fail Rejection { reason: "{source.name}: {problem}" }
      csv.RecordError(problem) => fail Rejection { reason: "{source.name}: {problem}" }
    }
  }
}
