// What's stored about one version.

import ./blocks { Pointer }
import ./content { Content, FileSize }

pub const record_size = 37

pub type Number = Int where it >= 1

// A file, and a version number under it.
pub type VersionId = (u32, Int)

pub data Record {
  file: u32,  // Stands for the name. Names are numbered from 0 as they're first used.
  number: Number,
  saved_at: Moment,
  content: Content,
  is_pinned: Bool = false,
}

pub fn Record.bytes(self) -> [u8; record_size] {
  claim Record.decode(result) == self

  var bytes = [u8(0); record_size]
  bytes.store_le32(0, @file)
  bytes.store_le64(4, u64(@number))
  bytes.store_le64(12, u64.wrap(@saved_at.micros()))  // Times before 1970 are negative.
  bytes.store_le64(20, u64(@content.size))
  @content.root.store(edit bytes, 28)
  bytes[36] = u8(@is_pinned)
  bytes
}

pub fn Record.decode(bytes: [u8]) -> Record? {
  claim never panics

  if bytes.size != record_size or bytes[36] > 1 { return none }
  Record {
    file: bytes.load_le32(0),
    number: try Number.of(try bytes.le_i64(4)),
    saved_at: try Moment.checked_from_micros(try bytes.le_i64(12)),
    content: Content { size: try FileSize.of(try bytes.le_i64(20)), root: Pointer.load(bytes, 28) },
    is_pinned: bytes[36] == 1,
  }
}
