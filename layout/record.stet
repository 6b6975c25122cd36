// What's stored about one version.

import ./blocks { Pointer }
import ./content { Content, FileSize }

// A record's origin is stored apart from the rest, so that one with none takes no room for it.
pub const record_size = 37
pub const numbered_id_size = 12

pub type Number = Int where it >= 1

// An id, and a version number under it. Both kinds are stored in the same way.
pub type NumberedId = (u32, Int)
pub type VersionId = NumberedId  // The id is a file's.
pub type OriginId = NumberedId   // The id is a name's.

pub data Record {
  file: u32,  // Stands for the drawing, whatever its name. A later file has a higher id.
  number: Number,
  saved_at: Moment,
  content: Content,
  is_pinned: Bool = false,
  origin: OriginId? = none,  // What its source was called at the restore. That may be gone.
}

pub fn Record.id(self) -> VersionId { (@file, @number) }

// The most that `Record.slots` can be.
pub const max_slots = 2

// How many of the journal's slots it takes, once it's been replaced.
pub fn Record.slots(self) -> Size {
  if @origin is none { 1 } else { max_slots }
}

pub fn Record.bytes(self) -> [u8; record_size] {
  claim Record.decode(result, @origin) == self

  var bytes = [u8(0); record_size]
  bytes.store_le32(0, @file)
  bytes.store_le64(4, u64(@number))
  bytes.store_le64(12, u64.wrap(@saved_at.micros()))  // Times before 1970 are negative.
  bytes.store_le64(20, u64(@content.size))
  @content.root.store(edit bytes, 28)
  bytes[36] = u8(@is_pinned)
  bytes
}

pub fn Record.decode(bytes: [u8], origin: OriginId?) -> Record? {
  claim never panics

  if bytes.size != record_size or bytes[36] > 1 { return none }
  Record {
    file: bytes.load_le32(0),
    number: try Number.of(try bytes.le_i64(4)),
    saved_at: try Moment.checked_from_micros(try bytes.le_i64(12)),
    content: Content { size: try FileSize.of(try bytes.le_i64(20)), root: Pointer.load(bytes, 28) },
    is_pinned: bytes[36] == 1,
    origin,
  }
}

pub fn encode_numbered_id(id: NumberedId) -> [u8; numbered_id_size] {
  claim decode_numbered_id(result) == id

  var bytes = [u8(0); numbered_id_size]
  bytes.store_le32(0, id.0)
  bytes.store_le64(4, u64.wrap(id.1))
  bytes
}

// Reads the id that these bytes start with.
pub fn decode_numbered_id(bytes: [u8]) -> NumberedId? { (try bytes.le32(0), try bytes.le_i64(4)) }
