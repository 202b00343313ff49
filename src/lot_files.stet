// Reads a lot's CSV files and lines them up. README.md describes their columns.
part final_test, readings, spellings, start_list, traveler, wafer_maps

import csv
import ./reconcile { Die, Evidence, FinalTest, PartsByWafer, Scrap, ScrapCause, Tested, Wafer }

// A carrier holds 25 wafers. Each one's counts are kept in memory, so there has to be a limit.
pub const max_wafers = 200

const max_columns = 1_000

// The name of a lot or a wafer, which is safe in a path, a file's name and a spreadsheet.
pub type Name = Text
  where is_name(it), "must be 1 to 64 letters, digits, . _ or -, and start with a letter or a digit"

fn is_name(text: Str) -> Bool {
  1 <= text.size <= 64
    and (text[0].is_letter() or text[0].is_digit())
    and text.bytes.all(byte => byte.is_letter() or byte.is_digit() or byte is '.' | '_' | '-')
}

pub data Source { name: Text, content: List<u8> }
pub data Sources { maps: List<Source>, traveler: Source, final_test: Source, starts: Source? }

// Why the files can't be reconciled, in words for whoever uploaded them.
pub data Rejection { reason: Text }

// The result doesn't depend on the order of the maps, or of any rows but the traveler's and those
// that one map has for one die.
pub fn read(sources: Sources) -> Evidence uses nothing {
  claim if succeeds { next_row never failed }
  claim if succeeds and map_rows(sources.maps) returns rows {
    has_last_readings(result.wafers, rows)
  }

  claim if succeeds and rows_in<TravelerRow>(sources.traveler) returns steps {
    follows(result.wafers, steps)
  }

  claim if succeeds {
    reports(sources.final_test, result.final_test, result.wafers)
  }

  claim if succeeds and sources.starts is some(list) and rows_in<StartRow>(list) returns rows {
    has_each_start_once(result.wafers, rows)
  }

  claim if succeeds and sources.starts is none { result.wafers.all(wafer => wafer.unmapped == 0) }

  // The harm: no file is passed over as a map with no dies, when it isn't a map at all.
  claim if succeeds { sources.maps.all(is_map) }

  // The harm: no map adds nothing to the lot, which would then look clean without that wafer.
  claim if succeeds { sources.maps.all(has_dies) }
  claim if succeeds and map_rows(sources.maps) returns rows {
    every map in 0..sources.maps.size { adds_a_die(rows, map) }
  }

  // The harm: no wafer or die is there twice, to be counted twice.
  claim if succeeds {
    names_differ(result.wafers) and every wafer in result.wafers { is_in_order(wafer.dies) }
  }

  claim if succeeds { are_spelled_apart(result.wafers) }

  // The harm: no lot's readings are dropped as if another lot's were a re-probe, or added to them.
  claim if succeeds and map_rows(sources.maps) returns rows { keeps_lots_apart(rows) }

  // The harm: no wafer that the traveler lists is taken for whole, and no other is written off.
  claim if succeeds and rows_in<TravelerRow>(sources.traveler) returns steps {
    every name: Text {
      is_listed(steps, name)
        == result.wafers.any(wafer => wafer.name == name and wafer.scrap is not none)
    }
  }

  starts = sources.starts.map(read_starts)
  var wafers = read_maps(sources.maps, starts?.keys() else [])
  require_spelled_apart(wafers)
  absence = if starts is none { "has no map" } else { "isn't in the start list" }
  apply_traveler(sources.traveler, absence, edit wafers)
  if starts is some(listed) { apply_starts(listed, edit wafers) }
  final_test = read_final_test(sources.final_test, wafers)
  Evidence { wafers, final_test }
}

// Of several wafers that have one problem, a rejection names the same one in any order of the rows.
fn first_of(earlier: Text?, name: Str) -> Text {
  if earlier is some(kept) and (kept.size, kept[..]) <= (name.size, name) { kept } else { name }
}

// What the claims mean by a file's rows. Only they call this, since the list could take gigabytes.
// The code reads a row at a time, and is proved to keep in step with it.
fn rows_in<Row: csv.Csv + Owned>(source: Source) -> List<Row> {
  var reader = open(source), rows = List<Row>()
  while next_row<Row>(source, edit reader) is some(row) { rows.push(row) }
  rows
}

// Returns a reader that's just past the file's header.
fn open(source: Source) -> csv.Reader {
  text = source.content.utf8() else fail Rejection { reason: "{source.name}: it isn't UTF-8 text" }
  {
    var reader = csv.named_reader(text, ',', max_cells: max_columns)
    reader.rename_columns(name => trim_spaces(name).lower_ascii())
    if reader.names.is_empty() { fail Rejection { reason: "{source.name}: it's empty" } }
    reader
  } catch csv.ParseError(problem) {
    fail Rejection { reason: "{source.name}: {problem}" }
  }
}

// Drops no-break and zero-width spaces too, which nobody could see in a header.
fn trim_spaces(name: Str) -> Str {
  var rest = name
  loop {
    size = rest.size
    for space in ["\u{a0}", "\u{200b}"] { rest = rest.trim().trim_prefix(space).trim_suffix(space) }
    if rest.size == size { return rest }
  }
}

// Returns none at the end of the file. Only a map's `result` and `lot` may be left out.
fn next_row<Row: csv.Csv + Owned>(source: Source, edit reader: csv.Reader) -> Row? {
  {
    if not reader.next() { return none }
    reader.decode<Row>(csv.RecordOptions { allow_missing: ["result", "lot"], trim_cells: true })
  } catch e {
    match e {
      csv.ParseError(problem) => fail Rejection { reason: "{source.name}: {problem}" }
      csv.RecordError(problem) => fail Rejection { reason: "{source.name}: {problem}" }
    }
  }
}
