// Reads the files that a lot's row refers to.
import bytes { Bytes }
import error
import server/attachments { File }
import server/blobs
import ./reconcile { AttributedWafer }
import ./state { database }

pub fn read(file: File) -> List<u8> {
  var content = List<u8>()
  content.reserve(file.blob.size)
  blobs.read(database.upload_folder(), file.blob, 0, file.blob.size, chunk => content.extend(chunk))
  content
}

// A wafer's dies are too many to keep in memory, so each wafer has a file in this format.
data WaferFile is Bytes { attributed: AttributedWafer }

pub fn encode_wafer(attributed: AttributedWafer) -> List<u8> {
  bytes.encode(WaferFile { attributed })
}

pub fn decode_wafer(content: [u8]) -> AttributedWafer {
  file = bytes.try_decode<WaferFile>(content) else fail error.other("a wafer's file is damaged")
  file.attributed
}
