// The columns of a wafer map, and what its rows mean.
part of lot_files

const passing_bin = 1

type Sorted = pass | bad
Sorted is csv.Csv { bad as "fail" }

data MapRow is csv.Csv { wafer: Name, x: i16, y: i16, bin: u16, result: Sorted?, lot: Text? }
MapRow is FileRow { optional_columns = ["result", "lot"] }

fn MapRow.die(self) -> Die {
  claim result.x == @x and result.y == @y and result.bin == @bin
  claim result.is_bad == (@result is some(:bad) or (@result is none and @bin != 1))

  is_bad = if @result is some(marked) { marked is :bad } else { @bin != passing_bin }
  Die { x: @x, y: @y, bin: @bin, is_bad }
}

// The file's header has the columns that README.md asks of a map.
spec fn is_map(source: Source) -> Bool {
  open(source) returns reader
    and reader.names.has("wafer")
    and reader.names.has("x")
    and reader.names.has("y")
    and reader.names.has("bin")
}

spec fn has_dies(source: Source) -> Bool {
  if rows_in<MapRow>(source) returns rows { not rows.is_empty() }
}

data NumberedRow { map: MapNumber, row: MapRow }

fn numbered(rows: [MapRow], map: MapNumber) -> List<NumberedRow> {
  rows.map(row => NumberedRow { map, row })
}

// The rows of all the maps. Like `rows_in`, it's only for claims.
fn map_rows(maps: [Source]) -> List<NumberedRow> {
  var rows = List<NumberedRow>()
  for at, source in maps { rows.append(numbered(rows_in<MapRow>(source), u16(at))) }
  rows
}

// Decoding a row looks for these too, but a file of one line has no rows.
fn require_map_columns(source: Source) {
  claim if succeeds { is_map(source) }

  reader = open(source)
  for column in ["wafer", "x", "y", "bin"] {
    if not reader.names.has(column) {
      fail Rejection { reason: "{source.name}: its header has no column named {column}" }
    }
  }
}
