// What the directory holds for each name, kept in memory while the ledger is loaded. Version
// numbers are given out from here, so that the rule about them doesn't rest on the device.

import ./layout/content { Content }
import ./layout/entry { Entry, Newest }
import ./layout/record { Number, OriginId, Record, VersionId }

data Name { text: Text, entry: Entry }
data File { name_id: u32, last_number: Number }

pub type Catalog {
  ids: Map<Text, u32> = Map(),
  names: Map<u32, Name> = Map(),
  files: Map<u32, File> = Map(),
  next_id: Size = 0,  // No name or file has this id, or any higher.
}
  // Each name has an id of its own.
  claim every name, id in @ids { @names.get(id)?.text == name }
  claim every id, name in @names {
    id < @next_id and name.entry.name_id() == id and @ids.get(name.text) == id
  }

  // Each name has a file of its own, unless that's been renamed.
  claim every id, name in @names {
    name.entry is :renamed(_)
      or @files.get(name.entry.file())
        == File { name_id: id, last_number: name.entry.last_number() }
  }

  claim every id, _ in @files { id < @next_id }

pub fn Catalog.new() -> Catalog { Catalog {} }

pub fn Catalog.get(self, name: Str) -> Entry? {
  claim if result is some(entry) { @name_of(entry.name_id()) == name }

  @names.get(try @ids.get(name))?.entry
}

pub fn Catalog.name_of(self, name_id: u32) -> Str? { @names.get(name_id)?.text }

pub fn Catalog.name_of_file(self, file: u32) -> Str? { @name_of(try @files.get(file)?.name_id) }

// The last number that was given out under a name, or 0 if there's been none.
pub spec fn Catalog.last_number(self, name: Str) -> Int { @get(name)?.last_number() else 0 }

// The id of a name, or the one that it would be given next.
pub fn Catalog.id_for(self, name: Str) -> u32 { @ids.get(name) else u32(@next_id) }

// Whether a later version of the same file has been saved.
pub fn Catalog.is_superseded(self, id: VersionId) -> Bool {
  claim every name: Text {
    if @get(name) is some(:live(newest)) and id == (newest.record.file, newest.record.number) {
      not result
    }
  }

  @files.get(id.0) is some(file) and id.1 < file.last_number
}

pub fn Catalog.next_version(
  self,
  name: Str,
  saved_at: Moment,
  content: Content,
  source: OriginId?,
) -> Newest {
  claim result.record.number == @last_number(name) + 1 and @accepts(name, :live(result))
  claim result.record.saved_at == saved_at and result.record.content == content
  claim not result.record.is_pinned

  known = @get(name)
  if known is some(entry) and entry is not :renamed(_) {
    return entry.successor(saved_at, content, source)
  }

  number = (known?.last_number() else 0) + 1
  record = Record { file: u32(@next_id), number, saved_at, content, origin: source }
  Newest { name_id: @id_for(name), record, run_started_at: saved_at }
}

// A name has to keep its id and not go back on its numbers, and a new name needs a new id. Nor may
// a file go back on its numbers, or have two names.
pub fn Catalog.accepts(self, name: Str, entry: Entry) -> Bool {
  suits_name = match @get(name) {
    some(known) => entry.name_id() == known.name_id() and entry.last_number() >= known.last_number()
    none => not @names.has(entry.name_id())
  }

  if entry is :renamed(_) { return suits_name }
  file = @files.get(entry.file()) else return suits_name
  suits_name
    and entry.last_number() >= file.last_number
    and (file.name_id == entry.name_id() or @names.get(file.name_id)?.entry is some(:renamed(_)))
}

pub fn Catalog.put(edit self, name: Str, entry: Entry) {
  proved require @accepts(name, entry)

  claim @is_after(old self, name, entry)
  claim entry is :renamed(_) or @is_superseded((entry.file(), entry.last_number() - 1))

  name_id = entry.name_id()
  if not @ids.has(name) { @ids[name] = name_id }
  @names[name_id] = Name { text: name, entry }
  if entry is not :renamed(_) {
    @files[entry.file()] = File { name_id, last_number: entry.last_number() }
  }

  @next_id = max(@next_id, Int(max(name_id, entry.file())) + 1)
}

// One name has a new entry, the others are as they were, and no version has become the newest
// again.
pub spec fn Catalog.is_after(self, earlier: Catalog, name: Str, entry: Entry) -> Bool {
  @get(name) == entry
    and every other: Text { other == name or @get(other) == earlier.get(other) }
    and every id: VersionId { @is_superseded(id) or not earlier.is_superseded(id) }
}

// The new name, which had no file, has the old one's newest version and its run. The old name only
// keeps its last number, and the others are as they were.
pub spec fn Catalog.has_moved(self, earlier: Catalog, name: Str, new_name: Str) -> Bool {
  earlier.get(name) is some(:live(was))
    and earlier.get(new_name)?.newest() is none
    and @get(new_name) is some(:live(newest))
    and newest.record == was.record
    and newest.run_started_at == was.run_started_at
    and @get(name) == Entry.renamed(was.vacancy())
    and every other: Text {
      other == name or other == new_name or @get(other) == earlier.get(other)
    }
}
