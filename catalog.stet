// What the directory holds for each name, kept in memory while the ledger is loaded. Version
// numbers are given out from here, so that the rule about them doesn't rest on the device.

import ./layout/content { Content }
import ./layout/entry { Entry, Newest }
import ./layout/record { Record, VersionId }

data File { name: Text, entry: Entry }

pub type Catalog { ids: Map<Text, u32> = Map(), files: Map<u32, File> = Map(), next_id: Size = 0 }
  // Each name has a file of its own.
  claim every name, id in @ids { @files.get(id)?.name == name }
  claim every id, file in @files {
    id < @next_id and file.entry.file() == id and @ids.get(file.name) == id
  }

pub fn Catalog.new() -> Catalog { Catalog {} }

pub fn Catalog.get(self, name: Str) -> Entry? { @files.get(try @ids.get(name))?.entry }

pub fn Catalog.name_of(self, file: u32) -> Str? { @files.get(file)?.name }

// The last number that was given out under a name, or 0 if there's been none.
pub spec fn Catalog.last_number(self, name: Str) -> Int { @get(name)?.last_number() else 0 }

// Whether a later version of the same file has been saved.
pub fn Catalog.is_superseded(self, id: VersionId) -> Bool {
  claim every name: Text {
    if @get(name) is some(:live(newest)) and id == (newest.record.file, newest.record.number) {
      not result
    }
  }

  @files.get(id.0) is some(file) and id.1 < file.entry.last_number()
}

pub fn Catalog.next_version(
  self,
  name: Str,
  saved_at: Moment,
  content: Content,
  source: VersionId?,
) -> Newest {
  claim result.record.number == @last_number(name) + 1 and @accepts(name, :live(result))
  claim result.record.saved_at == saved_at and result.record.content == content
  claim not result.record.is_pinned

  match @get(name) {
    some(known) => known.successor(saved_at, content, source)
    none => {
      record = Record { file: u32(@next_id), number: 1, saved_at, content, origin: source }
      Newest { record, run_started_at: saved_at }
    }
  }
}

// A name has to keep its file and not go back on its numbers, and a new name needs a new file.
pub fn Catalog.accepts(self, name: Str, entry: Entry) -> Bool {
  match @get(name) {
    some(known) => entry.file() == known.file() and entry.last_number() >= known.last_number()
    none => not @files.has(entry.file())
  }
}

pub fn Catalog.put(edit self, name: Str, entry: Entry) {
  proved require @accepts(name, entry)

  claim @is_after(old self, name, entry)
  claim @is_superseded((entry.file(), entry.last_number() - 1))

  if not @ids.has(name) { @ids[name] = entry.file() }
  @files[entry.file()] = File { name, entry }
  @next_id = max(@next_id, Int(entry.file()) + 1)
}

// One name has a new entry, the others are as they were, and no version has become the newest
// again.
pub spec fn Catalog.is_after(self, earlier: Catalog, name: Str, entry: Entry) -> Bool {
  @get(name) == entry
    and every other: Text { other == name or @get(other) == earlier.get(other) }
    and every id: VersionId { @is_superseded(id) or not earlier.is_superseded(id) }
}
