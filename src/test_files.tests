// Builds the files of a lot, for any test.
import ./lot_files { Source }

// A file as a job reads it.
pub fn source(name: Str, text: Str) -> Source { Source { name, content: copy text.bytes } }

// A file as it's uploaded, so a form is a list of these. One with no name is sent as a plain field.
pub data TestFile { field: Text, name: Text?, content: List<u8> }

pub fn TestFile.named(self, name: Str) -> TestFile { TestFile { ..self, name } }

pub fn raw_file(field: Str, content: [u8]) -> TestFile {
  TestFile { field, name: "{field}.csv", content }
}

pub fn file(field: Str, lines: [Text]) -> TestFile { raw_file(field, lines.join("\n") + "\n") }

pub fn map_of(rows: [Text]) -> TestFile { file("map", ["wafer,x,y,bin"] + rows) }
pub fn map_with_lots(rows: [Text]) -> TestFile { file("map", ["lot,wafer,x,y,bin"] + rows) }

// Three of the wafer's four dies pass, unless a later row says otherwise.
pub fn plain_map(wafer: Str, later_rows: [Text] = []) -> TestFile {
  map_of(["0,0,1", "1,0,1", "0,1,1", "1,1,7"].map(die => "{wafer},{die}") + later_rows)
}

pub fn plain_maps(wafers: [Str]) -> List<TestFile> { wafers.map(wafer => plain_map(wafer)) }

pub fn traveler(steps: Str = "etch,,") -> TestFile {
  file("traveler", ["step,scrapped,broken", steps])
}

pub fn starts(rows: [Text]) -> TestFile { file("starts", ["wafer,dies"] + rows) }
pub fn tested(rows: [Text]) -> TestFile { file("final_test", ["wafer,good,failed"] + rows) }

pub fn totals(good: Int, failed: Int) -> TestFile {
  file("final_test", ["good,failed", "{good},{failed}"])
}

pub fn plain_lot(map: TestFile = plain_map("W1").named("m.csv")) -> List<TestFile> {
  [map, traveler(), totals(2, 1)]
}

// The usual lot has three wafers of four dies. W2 is broken and two other dies are inked, so six go
// to assembly.
pub const usual_rows = """
  W1,0,0,1
  W1,1,0,1
  W1,0,1,7
  W1,1,1,1
  W2,0,0,7
  W2,1,0,1
  W2,0,1,9
  W2,1,1,1
  W3,0,0,1
  W3,1,0,1
  W3,0,1,1
  W3,1,1,9
  """

pub const usual_map = raw_file("map", "wafer,x,y,bin\n{usual_rows}")
pub const usual_traveler = traveler("litho,,\nbackgrind,,W2")

// What the usual lot comes to, with totals of 3 good and 2 failed.
pub const usual_counts = `{"started":12,"good":3,"scrapped":4,"inked":2,"failed":2,"unexplained":1}`
