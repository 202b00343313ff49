// The parts of a lot that are too large to keep in memory. They're in a table on disk, so they're
// saved and removed in the same change as the lot's row.
import bytes { Bytes }
import error
import server/private_rows { Private }
import server/store
import ./access { Viewer }
import ./reconcile { AttributedWafer }

// A `source` is a copy of an uploaded file for its job to read, and is kept only until that's done.
// A `wafer` is one wafer's attribution.
pub type Kind = source | wafer

pub data Chunk { content: List<u8> }

// A key is the upload's id, the kind's name, the file's or wafer's position, and the chunk's.
pub type Chunks = store.Table<(Text, Text, Int, Int), Private<Chunk>, store.OnDisk>

const chunk_size = 256 << 10

pub fn put(
  edit chunks: Chunks,
  viewer: Viewer,
  upload_id: Str,
  kind: Kind,
  at: Size,
  content: [u8],
) {
  for start in 0..content.size by chunk_size {
    chunk = Chunk { content: content[start..].first_items(chunk_size) }
    chunks.insert((upload_id, kind.name, at, start / chunk_size), Private(viewer.team(), chunk))
  }
}

pub fn get(chunks: Chunks, viewer: Viewer, upload_id: Str, kind: Kind, at: Size) -> List<u8> {
  var content = List<u8>()
  for row in chunks.all().under((upload_id, kind.name, at)) {
    content.extend(viewer.open(row.value()).content)
  }

  content
}

pub fn remove_all(edit chunks: Chunks, upload_id: Str) {
  _ = chunks.remove_range(:under(upload_id))
}

data SavedWafer is Bytes { attributed: AttributedWafer }

pub spec fn spells_wafer(content: [u8], attributed: AttributedWafer) -> Bool {
  bytes.spells(content, SavedWafer { attributed })
}

pub fn encode_wafer(attributed: AttributedWafer) -> List<u8> {
  claim spells_wafer(result, attributed)

  bytes.encode(SavedWafer { attributed })
}

pub fn decode_wafer(content: [u8]) -> AttributedWafer {
  claim every attributed: AttributedWafer {
    if spells_wafer(content, attributed) { succeeds and result == attributed }
  }

  saved = bytes.try_decode<SavedWafer>(content) else fail error.other("a wafer's dies are damaged")
  saved.attributed
}
