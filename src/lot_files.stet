// Reads a lot's CSV files and lines them up. README.md describes their columns.
part csv_rows
part final_test
part lot_column
part map_file
part own_dies
part readings
part spellings
part start_list
part traveler
part wafer_maps

import csv
import ./reconcile {
  Die, Evidence, PartCounts, PartsByWafer, Scrap, ScrapCause, TestResults, Wafer,
}

// A carrier holds 25 wafers. Each one's counts are kept in memory, so there has to be a limit.
pub const max_wafers = 200

// The name of a lot or a wafer, which is safe in a path, a file's name and a spreadsheet.
pub type Name = Text
  where is_name(it), "must be 1 to 64 letters, digits, . _ or -, and start with a letter or a digit"

fn is_name(text: Str) -> Bool {
  1 <= text.size <= 64
    and (text[0].is_letter() or text[0].is_digit())
    and text.bytes.all(byte => byte.is_letter() or byte.is_digit() or byte is '.' | '_' | '-')
}

pub data Source { name: Text, content: List<u8> }
pub data Sources { maps: List<Source>, traveler: Source, final_test: Source, starts: Source? }

// Why the files can't be reconciled, in words for whoever uploaded them.
pub data Rejection { reason: Text }

// The result doesn't depend on the order of the maps, or of any rows but the traveler's and those
// that one map has for one die.
pub fn read(sources: Sources) -> Evidence uses nothing {
  // Every file: a row that can't be read is never skipped.
  claim if succeeds { next_row never failed }

  // The maps: the lot's mapped dies are just their last readings.
  claim if succeeds and map_rows(sources.maps) returns rows {
    has_last_readings(result.wafers, rows)
  }

  // The harm: a wrong, empty or repeated file takes a map's place, and the lot looks clean without
  // that map's dies.
  claim if succeeds { sources.maps.all(is_map) }
  claim if succeeds { sources.maps.all(has_dies) }
  claim if succeeds and map_rows(sources.maps) returns rows {
    every map in 0..sources.maps.size { adds_a_die(rows, map) }
  }

  // The harm: another lot's readings replace a wafer's own, as a re-probe would, or add to them.
  claim if succeeds and map_rows(sources.maps) returns rows { keeps_lots_apart(rows) }

  // The harm: a wafer or a die is counted twice, under one name or under two spellings of it.
  claim if succeeds { are_spelled_apart(result.wafers) }
  claim if succeeds {
    names_differ(result.wafers) and every wafer in result.wafers { is_in_order(wafer.dies) }
  }

  // The traveler: each wafer was lost at the first step that lists it.
  claim if succeeds and rows_in<TravelerRow>(sources.traveler) returns steps {
    scraps_match_steps(result.wafers, steps)
  }

  // The harm: a wafer that the traveler lists is taken for whole, or another is written off.
  claim if succeeds and rows_in<TravelerRow>(sources.traveler) returns steps {
    every name: Text {
      is_listed(steps, name)
        == result.wafers.any(wafer => wafer.name == name and wafer.scrap is not none)
    }
  }

  // The start list: each wafer has the dies that it started. Without a list, it has just its maps'.
  claim if succeeds and sources.starts is some(list) and rows_in<StartRow>(list) returns rows {
    has_each_start_once(result.wafers, rows)
  }

  claim if succeeds and sources.starts is none { result.wafers.all(wafer => wafer.unmapped == 0) }

  // Final test: the counts are the file's, for the whole lot or for each wafer that it names.
  claim if succeeds {
    results_match_file(sources.final_test, result.test_results, result.wafers)
  }

  // A rejection gives the first problem that's found, so the order of these steps matters to users.
  starts = sources.starts.map(read_starts)
  var wafers = read_maps(sources.maps) catch TooManyWafers(found) { fail found.rejection(starts) }
  if starts is some(listed) { add_unmapped_wafers(listed, edit wafers) }
  wafers.sort_by(wafer => (wafer.name.size, wafer.name[..]))  // so that W2 comes before W10
  require_spelled_apart(wafers)
  apply_traveler(sources.traveler, edit wafers) catch UnknownLostWafer(found) {
    fail found.rejection(sources.traveler, starts)
  }

  if starts is some(listed) { add_unmapped_dies(listed, edit wafers) }
  test_results = read_final_test(sources.final_test, wafers)
  Evidence { wafers, test_results }
}

// Of several wafers that have one problem, a rejection names the same one in any order of the rows.
fn first_of(earlier: Text?, name: Str) -> Text {
  if earlier is some(kept) and (kept.size, kept[..]) <= (name.size, name) { kept } else { name }
}

spec fn has_wafer(wafers: [Wafer], name: Str) -> Bool {
  any wafer in wafers { wafer.name == name }
}

spec fn names_differ(wafers: [Wafer]) -> Bool {
  every j in 0..wafers.size {
    every i in 0..j { wafers[i].name != wafers[j].name }
  }
}
