// What the directory holds for a name. The newest version's whole record is here, which is why
// reading it never touches the history.

import ../disk/device { Device }
import ../history { Superseded }
import ../problem { Problem }
import ./content { Content }
import ./directory { Directory }
import ./record {
  Number, OriginId, Record, decode_numbered_id, encode_numbered_id, numbered_id_size, record_size,
}

const vacancy_size = 12  // The body of a deleted or renamed entry.
const run_start_size = 8

// A trailer is a name's id and a tag. No entry without one has the size of an entry with one.
const trailer_size = 5
const name_id_tag: u8 = 1
const renamed_tag: u8 = 2

// A run is a version and the unchanged saves after it. Its start is kept with its latest version,
// since the earlier ones may be thinned.
pub data Newest { name_id: u32, record: Record, run_started_at: Moment }

// A save shares every block that it finds to be the same. So it has the very same content just when
// it's unchanged, and the newest version was sound enough to compare. So does a restore.
fn Newest.is_repeated_by(self, content: Content) -> Bool { content == @record.content }

// Gives a version its lifetime. A run's whole time goes to its last version.
pub fn Newest.replaced_by(self, next: Record) -> Superseded {
  claim result.record == @record
  claim result.lifetime.micros()
    == if next.content == @record.content {
      0
    } else {
      max(next.saved_at.micros() - @run_started_at.micros(), 0)
    }

  run_time = max(next.saved_at - @run_started_at, 0s)
  Superseded {
    record: @record,
    lifetime: if @is_repeated_by(next.content) { 0s } else { run_time },
  }
}

// A name that no file has now keeps its last number, so that no number is given out twice.
pub data Vacancy { name_id: u32, file: u32, last_number: Number }

pub fn Newest.vacancy(self) -> Vacancy {
  Vacancy { name_id: @name_id, file: @record.file, last_number: @record.number }
}

// Origins refer to a name by its id, which it keeps for good. It starts as its first file's id.
// A `renamed` name only remembers its file in case that comes back.
pub type Entry = live(Newest) | deleted(Vacancy) | renamed(Vacancy)

pub fn find_newest(edit device: any Device, directory: Directory, name: Str) -> Record {
  directory.find(edit device, name, Entry.decode)?.newest()?.record else fail Problem.no_such_file
}

pub fn Entry.newest(self) -> Newest? {
  if self is :live(newest) { newest } else { none }
}

pub fn Entry.name_id(self) -> u32 {
  match self {
    :live(newest) => newest.name_id
    :deleted(vacancy) | :renamed(vacancy) => vacancy.name_id
  }
}

pub fn Entry.file(self) -> u32 {
  match self {
    :live(newest) => newest.record.file
    :deleted(vacancy) | :renamed(vacancy) => vacancy.file
  }
}

pub fn Entry.last_number(self) -> Number {
  match self {
    :live(newest) => newest.record.number
    :deleted(vacancy) | :renamed(vacancy) => vacancy.last_number
  }
}

// Whether a file can move to this name without its numbers falling, or being reused. If that file
// was the last to have it, the numbers that they have in common still mean the same versions.
pub fn Entry.has_numbers_for(self, newest: Record, oldest_number: Int) -> Bool {
  is_returning = self is :renamed(vacancy) and vacancy.file == newest.file
  if is_returning { newest.number >= @last_number() } else { oldest_number > @last_number() }
}

// Returns the name's next version. It has a `source` if it's being restored.
pub fn Entry.successor(self, saved_at: Moment, content: Content, source: OriginId?) -> Newest {
  proved require self is not :renamed(_)

  claim match self {
    :live(newest) => {
      result.record.file == newest.record.file and result.record.number == newest.record.number + 1
    }
    :deleted(vacancy) | :renamed(vacancy) => {
      result.record.file == vacancy.file and result.record.number == vacancy.last_number + 1
    }
  }

  repeated = if self is :live(newest) and newest.is_repeated_by(content) {
    some(newest)
  } else {
    none
  }

  run_started_at = repeated?.run_started_at else saved_at
  origin = source else repeated?.record.origin
  record = Record { file: @file(), number: @last_number() + 1, saved_at, content, origin }
  Newest { name_id: @name_id(), record, run_started_at }
}

// Only a rename leads to a trailer. Without one, a name has its file's id, as in earlier releases.
pub fn Entry.bytes(self) -> List<u8> {
  claim Entry.decode(result) == self

  var bytes = @body()
  if self is :renamed(_) or @name_id() != @file() {
    bytes.put_le32(@name_id())
    bytes.push(if self is :renamed(_) { renamed_tag } else { name_id_tag })
  }

  bytes
}

// A run's start follows the record, unless it's the record's own time. Earlier releases never wrote
// one, so each of their newest versions starts a run. Any origin comes last, and the body's size
// says which of the two it has.
fn Entry.body(self) -> List<u8> {
  match self {
    :live(newest) => {
      var bytes = newest.record.bytes().list()
      if newest.run_started_at != newest.record.saved_at {
        bytes.put_le64(u64.wrap(newest.run_started_at.micros()))
      }

      if newest.record.origin is some(origin) { bytes.extend(encode_numbered_id(origin)) }
      bytes
    }
    :deleted(vacancy) | :renamed(vacancy) => {
      var bytes = List.filled(vacancy_size, u8(0))
      bytes.store_le32(0, vacancy.file)
      bytes.store_le64(4, u64(vacancy.last_number))
      bytes
    }
  }
}

pub fn Entry.decode(bytes: [u8]) -> Entry? {
  if decode_body(bytes, try bytes.le32(0)) is some(entry) { return entry }

  end = bytes.size - trailer_size
  if end < 0 { return none }
  body = try decode_body(bytes[..end], bytes.load_le32(end))
  if bytes.last() == name_id_tag { return body }
  if bytes.last() == renamed_tag and body is :deleted(vacancy) { :renamed(vacancy) } else { none }
}

fn decode_body(bytes: [u8], name_id: u32) -> Entry? {
  if bytes.size == vacancy_size {
    last_number = try Number.of(try bytes.le_i64(4))
    return :deleted(Vacancy { name_id, file: bytes.load_le32(0), last_number })
  }

  has_origin = bytes.size >= record_size + numbered_id_size
  end = if has_origin { bytes.size - numbered_id_size } else { bytes.size }
  record = try Record.decode(bytes.first_items(record_size), decode_numbered_id(bytes[end..]))
  if end == record_size {
    return :live(Newest { name_id, record, run_started_at: record.saved_at })
  }

  if end != record_size + run_start_size { return none }
  run_started_at = try Moment.checked_from_micros(try bytes.le_i64(record_size))
  :live(Newest { name_id, record, run_started_at })
}

// Saving unchanged bytes never shortens the time that they're credited with, whatever the clock
// says at that save. Nor does restoring them.
pub proof fn autosave_costs_nothing(
  newest: Newest,
  autosaved_at: Moment,
  source: OriginId?,
  change: Record,
) {
  require change.content != newest.record.content

  claim Entry.live(newest)
      .successor(autosaved_at, newest.record.content, source)
      .replaced_by(change).lifetime
    == newest.replaced_by(change).lifetime
}
