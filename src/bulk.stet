// A lot's files and dies, which are too large to keep in memory. They're in a table on disk, so
// they're saved and removed in the same change as the lot's row.
import bytes { Bytes }
import error
import server/private_rows { Private }
import server/store
import ./access { Viewer }
import ./reconcile { AttributedWafer }

// A `source` is a copy of an uploaded file for its job to read, and is kept only until that's done.
// A `wafer` is one wafer's attribution.
pub type Kind = source | wafer

pub data Chunk { content: List<u8> }

// A key is the upload's id, the kind's name, the file's or wafer's position, and the chunk's.
pub type Chunks = store.Table<(Text, Text, Int, Int), Private<Chunk>, store.OnDisk>

const chunk_size = 256 << 10

// Where one file or wafer of an upload is kept.
pub data Address { upload_id: Str, kind: Kind, at: Size }

fn Address.key(self, chunk_at: Int) -> (Text, Text, Int, Int) {
  (@upload_id, @kind.name, @at, chunk_at)
}

// The first `count` chunks at the address are those of `content`, and there are no others.
spec fn has_chunks(
  chunks: Chunks,
  viewer: Viewer,
  address: Address,
  content: [u8],
  count: Int,
) -> Bool {
  every n: Int {
    if 0 <= n < count {
      chunks.row(address.key(n)) is some(row)
        and viewer.read(row) is some(chunk)
        and n * chunk_size < content.size
        and chunk.content == content[n * chunk_size..min(n * chunk_size + chunk_size, content.size)]
    } else {
      chunks.row(address.key(n)) is none
    }
  }
}

pub spec fn holds(chunks: Chunks, viewer: Viewer, address: Address, content: [u8]) -> Bool {
  has_chunks(chunks, viewer, address, content, (content.size + chunk_size - 1) / chunk_size)
}

spec fn differ_only_at(chunks: Chunks, before: Chunks, address: Address) -> Bool {
  every key: (Text, Text, Int, Int) {
    key == address.key(key.3) or identical(chunks.row(key), before.row(key))
  }
}

pub spec fn differ_only_in_upload(chunks: Chunks, before: Chunks, upload_id: Str) -> Bool {
  every key: (Text, Text, Int, Int) {
    key.0 == upload_id or identical(chunks.row(key), before.row(key))
  }
}

pub spec fn lacks_upload(chunks: Chunks, upload_id: Str) -> Bool {
  every key: (Text, Text, Int, Int) { key.0 != upload_id or chunks.row(key) is none }
}

pub spec fn holds_all(
  chunks: Chunks,
  viewer: Viewer,
  upload_id: Str,
  kind: Kind,
  contents: [[u8]],
) -> Bool {
  every at in 0..contents.size {
    holds(chunks, viewer, Address { upload_id, kind, at }, contents[at])
  }
}

// Stores all of an upload's files, or all of its wafers.
pub fn put_all(edit chunks: Chunks, viewer: Viewer, upload_id: Str, kind: Kind, contents: [[u8]]) {
  claim if lacks_upload(old chunks, upload_id) {
    holds_all(chunks, viewer, upload_id, kind, contents)
  }

  claim differ_only_in_upload(chunks, old chunks, upload_id)

  for at, content in contents {
    invariant if lacks_upload(old chunks, upload_id) {
      holds_all(chunks, viewer, upload_id, kind, contents[..at])
        and every key: (Text, Text, Int, Int) {
          key.0 != upload_id or key.2 < at or chunks.row(key) is none
        }
    }

    put(edit chunks, viewer, Address { upload_id, kind, at }, content)
  }
}

fn put(edit chunks: Chunks, viewer: Viewer, address: Address, content: [u8]) {
  claim if holds(old chunks, viewer, address, []) { holds(chunks, viewer, address, content) }
  claim differ_only_at(chunks, old chunks, address)

  for n in 0..content.size.ceil_div(chunk_size) {
    invariant if holds(old chunks, viewer, address, []) {
      has_chunks(chunks, viewer, address, content, n)
    }

    chunk = Chunk { content: content[n * chunk_size..].first_items(chunk_size) }
    chunks.insert(address.key(n), Private(viewer.team(), chunk))
  }
}

pub fn get(chunks: Chunks, viewer: Viewer, address: Address) -> List<u8> {
  claim every stored: List<u8> {
    if holds(chunks, viewer, address, stored) { succeeds and result == stored }
  }

  var content = List<u8>(), n = 0
  while chunks.get(address.key(n)) is some(row) {
    invariant every stored: List<u8> {
      if holds(chunks, viewer, address, stored) {
        content == stored[..min(n * chunk_size, stored.size)]
      }
    }

    content.extend(viewer.open(row).content)
    n += 1
  }

  content
}

pub fn remove_all(edit chunks: Chunks, upload_id: Str) {
  claim lacks_upload(chunks, upload_id) and differ_only_in_upload(chunks, old chunks, upload_id)

  _ = chunks.remove_range(:under(upload_id))
}

data SavedWafer is Bytes { attributed: AttributedWafer }

pub spec fn spells_wafer(content: [u8], attributed: AttributedWafer) -> Bool {
  bytes.spells(content, SavedWafer { attributed })
}

pub fn encode_wafer(attributed: AttributedWafer) -> List<u8> {
  claim spells_wafer(result, attributed)

  bytes.encode(SavedWafer { attributed })
}

pub fn decode_wafer(content: [u8]) -> AttributedWafer {
  claim every attributed: AttributedWafer {
    if spells_wafer(content, attributed) { succeeds and result == attributed }
  }

  saved = bytes.try_decode<SavedWafer>(content) else fail error.other("a wafer's dies are damaged")
  saved.attributed
}
