// What's stored about a lot.
import server/attachments
import ./bulk
import ./lot_files { Rejection }
import ./reconcile { Counts, Flag, Scrap }

pub type FileKind = map | traveler | final_test | starts
pub data LotFile { kind: FileKind, name: Text, file: attachments.File }

// In the order that they were sent.
pub data LotFiles { all: List<LotFile> } where is_complete(all.map(file => file.kind))

// A whole lot can be scrapped before probe, so one that has a start list needs no map.
pub fn is_complete(kinds: [FileKind]) -> Bool {
  (maps, lists) = (kinds.count(kind => kind is :map), kinds.count(kind => kind is :starts))
  maps + lists >= 1
    and maps <= lot_files.max_wafers
    and lists <= 1
    and kinds.count(kind => kind is :traveler) == 1
    and kinds.count(kind => kind is :final_test) == 1
}

// Compares the files' contents, whatever their names and their order.
pub fn LotFiles.is_same_as(self, other: LotFiles) -> Bool {
  @fingerprints() == other.fingerprints()
}

fn LotFiles.fingerprints(self) -> List<Text> {
  @all.map(each => "{each.kind.name} {each.file.sha256}").sorted()
}

pub data WaferSummary { wafer: Text, scrap: Scrap?, counts: Counts }

// What each of final test's rows covers. A wafer's counts are exact only if it's `by_wafer`.
pub type TestScope = by_lot | by_wafer

// `test_counts` is named as it is in replies. Its default is for the reports that were stored
// before final test could be by wafer.
pub data Report { counts: Counts, wafers: List<WaferSummary>, test_counts: TestScope = :by_lot }
pub type Status = queued | reconciled(Report) | flagged(Flag) | rejected(Rejection)

// Corrected files may take the place of those that couldn't be reconciled.
pub fn Status.may_be_replaced(self) -> Bool { self is :flagged(_) | :rejected(_) }

// `upload_id` tells apart the uploads that have had this lot's name. `uploaded_by` is a caller's
// id.
pub data Lot {
  upload_id: Text,
  uploaded_at: Moment,
  uploaded_by: Text,
  files: LotFiles,
  status: Status,
}

// Where one of the lot's files or wafers is kept.
pub fn Lot.address(self, kind: bulk.Kind, at: Size) -> bulk.Address {
  bulk.Address { upload_id: @upload_id, kind, at }
}
