// Reads final test's counts, for the whole lot or for each wafer.
part of lot_files

spec fn has_wafer_column(source: Source) -> Bool {
  open(source) returns reader and reader.names.has("wafer")
}

spec fn results_match_file(source: Source, results: TestResults, wafers: [Wafer]) -> Bool {
  match results {
    :by_lot(totals) => not has_wafer_column(source)
      and if rows_in<TotalsRow>(source) returns rows { totals_match_rows(rows, totals) }
    :by_wafer(parts) => has_wafer_column(source)
      and are_in_lot(parts, wafers)
      and if rows_in<WaferTestRow>(source) returns rows { parts_match_rows(rows, parts) }
  }
}

fn read_final_test(source: Source, wafers: [Wafer]) -> TestResults {
  claim if succeeds { next_row never failed }
  claim if succeeds { results_match_file(source, result, wafers) }

  if open(source).names.has("wafer") {
    :by_wafer(read_wafer_parts(source, wafers))
  } else {
    :by_lot(read_totals(source))
  }
}

data TotalsRow is csv.Csv, FileRow { good: u32, failed: u32 }

spec fn totals_match_rows(rows: [TotalsRow], counts: PartCounts) -> Bool {
  rows == [TotalsRow { good: counts.good, failed: counts.failed }]
}

// A second row could be a total or a retest, so adding rows up might count a part twice.
fn read_totals(source: Source) -> PartCounts {
  claim if succeeds and rows_in<TotalsRow>(source) returns rows { totals_match_rows(rows, result) }

  var reader = open(source)
  row = next_row<TotalsRow>(source, edit reader)
    else fail Rejection { reason: "{source.name}: it has no counts" }
  if next_row<TotalsRow>(source, edit reader) is not none {
    fail Rejection { reason: "{source.name}: it has more than one row" }
  }

  // `rows_in` makes the same two calls, and so ends with this one row.
  prove if rows_in<TotalsRow>(source) returns _ {
    rows_in<TotalsRow>.given(source).after(0).rows.is_empty()
  }

  prove if rows_in<TotalsRow>(source) returns _ {
    rows_in<TotalsRow>.given(source).after(1).rows == [row]
  }

  PartCounts { good: row.good, failed: row.failed }
}

// This takes any label, so that a row such as `Grand total` is named in its problem.
type Label = Text where not it.is_empty(), "can't be empty"
data WaferTestRow is csv.Csv, FileRow { wafer: Label, good: u32, failed: u32 }

// Each row's counts are under its own wafer's name, which no other row has, and there are no
// others.
spec fn parts_match_rows(rows: [WaferTestRow], parts: PartsByWafer) -> Bool {
  parts.size == rows.size
    and every row in rows {
      parts.get(row.wafer) == PartCounts { good: row.good, failed: row.failed }
    }
    and every name, _ in parts { rows.any(row => row.wafer == name) }
}

spec fn are_in_lot(parts: PartsByWafer, wafers: [Wafer]) -> Bool {
  every name, _ in parts { has_wafer(wafers, name) }
}

fn read_wafer_parts(source: Source, wafers: [Wafer]) -> PartsByWafer {
  claim if succeeds { are_in_lot(result, wafers) and not result.is_empty() }
  claim if succeeds and rows_in<WaferTestRow>(source) returns rows {
    parts_match_rows(rows, result)
  }

  names = Set.of(wafers.map(wafer => wafer.name))
  var reader = open(source), parts = PartsByWafer()
  var stray: Text? = none, repeated: Text? = none
  spec var done = 0
  while next_row<WaferTestRow>(source, edit reader) is some(row) {
    invariant done >= 0
    invariant if rows_in<WaferTestRow>(source) returns _ {
      identical(reader, rows_in<WaferTestRow>.given(source).after(done).reader)
        and if stray is none and repeated is none {
          parts_match_rows(rows_in<WaferTestRow>.given(source).after(done).rows, parts)
        }
    }

    spec done += 1
    if not names.has(row.wafer) {
      stray = first_of(stray, row.wafer.first_bytes(64))
    } else if parts.has(row.wafer) {
      repeated = first_of(repeated, row.wafer)
    } else {
      parts[row.wafer] = PartCounts { good: row.good, failed: row.failed }
    }
  }

  if stray is some(name) {
    fail Rejection { reason: "{source.name}: wafer {name} isn't in the lot" }
  }

  if repeated is some(name) {
    fail Rejection { reason: "{source.name}: wafer {name} has more than one row" }
  }

  if parts.is_empty() { fail Rejection { reason: "{source.name}: it has no counts" } }
  parts
}
