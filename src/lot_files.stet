// Reads a lot's CSV files and lines them up. README.md describes their columns.
import csv
import ./reconcile { Die, Evidence, FinalTest, Scrap, ScrapCause, Wafer }

// A carrier holds 25 wafers. Each one's counts are kept in memory, so there has to be a limit.
pub const max_wafers = 200

const max_columns = 1_000
const passing_bin = 1

// The name of a lot or a wafer, which is safe in a path, a file's name and a spreadsheet.
pub type Name = Text
  where is_name(it), "must be 1 to 64 letters, digits, . _ or -, and start with a letter or a digit"

fn is_name(text: Str) -> Bool {
  1 <= text.size <= 64
    and (text[0].is_letter() or text[0].is_digit())
    and text.bytes.all(byte => byte.is_letter() or byte.is_digit() or byte is '.' | '_' | '-')
}

pub data Source { name: Text, content: List<u8> }
pub data Sources { maps: List<Source>, traveler: Source, final_test: Source }

// Why the files can't be reconciled, in words for whoever uploaded them.
pub data Rejection { reason: Text }

// The result doesn't depend on the order of the maps, or of their rows.
pub fn read(sources: Sources) -> Evidence uses nothing {
  var wafers = read_maps(sources.maps)
  apply_traveler(sources.traveler, edit wafers)
  Evidence { wafers, final_test: read_final_test(sources.final_test) }
}

type Sorted = pass | bad
Sorted is csv.Csv { bad as "fail" }

data MapRow is csv.Csv { wafer: Name, x: i16, y: i16, bin: u16, result: Sorted? }

fn MapRow.die(self) -> Die {
  is_bad = if @result is some(result) { result is :bad } else { @bin != passing_bin }
  Die { x: @x, y: @y, bin: @bin, is_bad }
}

fn read_maps(maps: [Source]) -> List<Wafer> {
  var dies_by_wafer = Map<Text, List<Die>>()
  for source in maps { add_map(source, edit dies_by_wafer) }

  if dies_by_wafer.is_empty() { fail Rejection { reason: "the maps have no dies" } }

  var wafers = dies_by_wafer.map((name, dies) => Wafer { name, scrap: none, dies })
  wafers.sort_by(wafer => (wafer.name.size, wafer.name[..]))  // so that W2 comes before W10
  for edit wafer in wafers { sort_dies(edit wafer) }
  wafers
}

fn add_map(source: Source, edit dies_by_wafer: Map<Text, List<Die>>) {
  var reader = open(source)
  while next_row<MapRow>(source, edit reader) is some(row) {
    dies_by_wafer.get_or_insert(row.wafer, []).push(row.die())
    if dies_by_wafer.size > max_wafers {
      fail Rejection { reason: "the maps have more than {max_wafers} wafers" }
    }
  }
}

fn sort_dies(edit wafer: Wafer) {
  wafer.dies.sort_by_int(die => Int(die.y) * 65_536 + die.x)
  for at in 1..wafer.dies.size {
    (previous, die) = (wafer.dies[at - 1], wafer.dies[at])
    if previous.x == die.x and previous.y == die.y {
      fail Rejection { reason: "the maps list die ({die.x}, {die.y}) of wafer {wafer.name} twice" }
    }
  }
}

type StepName = Text where 1 <= it.char_count() <= 200
data TravelerRow is csv.Csv { step: StepName, scrapped: Text, broken: Text }

fn apply_traveler(traveler: Source, edit wafers: List<Wafer>) {
  positions = Map.of_pairs(List.filled_by(wafers.size, at => (wafers[at].name, at)))
  var reader = open(traveler), has_steps = false
  while next_row<TravelerRow>(traveler, edit reader) is some(row) {
    has_steps = true
    mark_lost(traveler, positions, row.broken, row.step, :broken, edit wafers)
    mark_lost(traveler, positions, row.scrapped, row.step, :scrapped, edit wafers)
  }

  if not has_steps {
    fail Rejection { reason: "{traveler.name}: it has no steps" }
  }
}

// `positions` says where each wafer is in `wafers`.
fn mark_lost(
  traveler: Source,
  positions: Map<Text, Int>,
  names: Str,
  step: Str,
  cause: ScrapCause,
  edit wafers: List<Wafer>,
) {
  for name in names.words() {
    at = positions.get(name) else fail Rejection {
      reason: "{traveler.name}: wafer {name.first_bytes(64)} is {cause.name} at {step}, but has no map",
    }

    // A broken wafer is often scrapped at a later step too. It was lost at the first.
    if wafers[at].scrap is none { wafers[at].scrap = Scrap { step, cause } }
  }
}

data TestRow is csv.Csv { good: u32, failed: u32 }

// A second row could be a total or a retest, so adding rows up might count a part twice.
fn read_final_test(source: Source) -> FinalTest {
  var reader = open(source)
  row = next_row<TestRow>(source, edit reader)
    else fail Rejection { reason: "{source.name}: it has no counts" }
  if next_row<TestRow>(source, edit reader) is not none {
    fail Rejection { reason: "{source.name}: it has more than one row" }
  }

  FinalTest { good: row.good, failed: row.failed }
}

// Returns a reader that's just past the file's header.
fn open(source: Source) -> csv.Reader {
  text = source.content.utf8() else fail Rejection { reason: "{source.name}: it isn't UTF-8 text" }
  {
    var reader = csv.named_reader(text, ',', max_cells: max_columns)
    reader.rename_columns(name => name.trim().lower_ascii())
    if reader.names.is_empty() { fail Rejection { reason: "{source.name}: it's empty" } }
    reader
  } catch csv.ParseError(problem) {
    fail Rejection { reason: "{source.name}: {problem}" }
  }
}

// Returns none at the end of the file. A map's `result` is the only column that may be left out.
fn next_row<Row: csv.Csv + Owned>(source: Source, edit reader: csv.Reader) -> Row? {
  {
    if not reader.next() { return none }
    reader.decode<Row>(csv.RecordOptions { allow_missing: ["result"], trim_cells: true })
  } catch e {
    match e {
      csv.ParseError(problem) => fail Rejection { reason: "{source.name}: {problem}" }
      csv.RecordError(problem) => fail Rejection { reason: "{source.name}: {problem}" }
    }
  }
}
