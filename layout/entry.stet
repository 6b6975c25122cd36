// What the directory holds for a name. The newest version's whole record is here, which is why
// reading it never touches the history.

import ../disk/device { Device }
import ../problem { Problem }
import ./content { Content }
import ./directory { Directory }
import ./record { Number, Record }

const deleted_size = 12

// A deleted name keeps its file and its last number, so that no number is given out twice.
pub type Entry = live(Record) | deleted(u32, Number)

pub fn find_newest(edit device: any Device, directory: Directory, name: Str) -> Record {
  directory.find(edit device, name, Entry.decode)?.newest() else fail Problem.no_such_file
}

pub fn Entry.newest(self) -> Record? {
  if self is :live(newest) { newest } else { none }
}

pub fn Entry.file(self) -> u32 {
  match self {
    :live(newest) => newest.file
    :deleted(file, _) => file
  }
}

pub fn Entry.last_number(self) -> Number {
  match self {
    :live(newest) => newest.number
    :deleted(_, number) => number
  }
}

// Returns the record of the name's next version.
pub fn Entry.successor(self, saved_at: Moment, content: Content) -> Record {
  claim match self {
    :live(newest) => result.file == newest.file and result.number == newest.number + 1
    :deleted(file, number) => result.file == file and result.number == number + 1
  }

  Record { file: @file(), number: @last_number() + 1, saved_at, content }
}

pub fn Entry.bytes(self) -> List<u8> {
  claim Entry.decode(result) == self

  match self {
    :live(newest) => newest.bytes().list()
    :deleted(file, number) => {
      var bytes = List.filled(deleted_size, u8(0))
      bytes.store_le32(0, file)
      bytes.store_le64(4, u64(number))
      bytes
    }
  }
}

pub fn Entry.decode(bytes: [u8]) -> Entry? {
  if bytes.size != deleted_size { return :live(try Record.decode(bytes)) }
  :deleted(bytes.load_le32(0), try Number.of(try bytes.le_i64(4)))
}
