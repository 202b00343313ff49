// Reads any of a lot's files as a header and rows.
part of lot_files

const max_columns = 1_000

// A row of one kind of file, with a field for each column that's read.
trait FileRow: csv.Csv + Owned { const optional_columns: [Str] = [] }

// What the claims mean by a file's rows. Only they call this, since the list could take gigabytes.
// The code reads a row at a time, and is proved to keep in step with it.
fn rows_in<Row: FileRow>(source: Source) -> List<Row> {
  var reader = open(source), rows = List<Row>()
  while next_row<Row>(source, edit reader) is some(row) { rows.push(row) }
  rows
}

// Returns a reader that's just past the file's header.
fn open(source: Source) -> csv.Reader {
  text = source.content.utf8() else fail Rejection { reason: "{source.name}: it isn't UTF-8 text" }
  {
    var reader = csv.named_reader(text, ',', max_cells: max_columns)
    reader.rename_columns(name => trim_spaces(name).lower_ascii())
    if reader.names.is_empty() { fail Rejection { reason: "{source.name}: it's empty" } }
    reader
  } catch csv.ParseError(problem) {
    fail Rejection { reason: "{source.name}: {problem}" }
  }
}

// Drops no-break and zero-width spaces too, which nobody could see in a header.
fn trim_spaces(name: Str) -> Str {
  var rest = name
  loop {
    size = rest.size
    for space in ["\u{a0}", "\u{200b}"] { rest = rest.trim().trim_prefix(space).trim_suffix(space) }
    if rest.size == size { return rest }
  }
}

// Returns none at the end of the file.
fn next_row<Row: FileRow>(source: Source, edit reader: csv.Reader) -> Row? {
  {
    if not reader.next() { return none }
    reader.decode<Row>(csv.RecordOptions { allow_missing: Row.optional_columns, trim_cells: true })
  } catch e {
    match e {
      csv.ParseError(problem) => fail Rejection { reason: "{source.name}: {problem}" }
      csv.RecordError(problem) => fail Rejection { reason: "{source.name}: {problem}" }
    }
  }
}
