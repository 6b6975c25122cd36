// Makes changes to a volume. The ledger is what has to be in memory for that: the history, and
// which blocks are in use.
//
// A change first checks that it has room, then writes to free blocks, and then commits. If it fails
// with anything but a refusal, the ledger may no longer match the device, and has to be dropped.

import ./disk/device { Device }
import ./history { Event, History, Superseded }
import ./layout/content { Draft }
import ./layout/directory { Directory, max_name_size }
import ./layout/entry { Entry }
import ./layout/journal
import ./layout/record { Record }
import ./layout/space { Space }
import ./layout/superblock { Superblock }
import ./problem { Problem }
import ./version { Version, describe }

pub type Ledger {
  pub readonly superblock: Superblock,
  pub readonly history: History,
  names: Map<u32, Text>,
  space: Space,
}

pub data Saved {
  number: Int,
  new_blocks: Int,  // The data and index blocks that couldn't be shared with the predecessor.
  thinned: List<Version>,  // What was removed to make room, shortest-lived first.
}

// Reads the directory, the journal and every index block, but no file's data.
pub fn Ledger.load(edit device: any Device) -> Ledger {
  current = superblock.load(edit device)
  var space = Space.new(device.block_count()), names = Map<u32, Text>(), records = List<Record>()
  directory_blocks = current.directory.each(edit device, Entry.decode, (name, found) => {
    names[found.file()] = name
    if found is :live(newest) { records.push(newest) }
  })

  replayed = current.journal.replay(edit device)
  for version in replayed.all() {
    if not names.has(version.record.file) { fail Problem.damaged(current.journal.last.address) }
    records.push(version.record)
  }

  for pointer in directory_blocks { space.refer(pointer) }
  for pointer in current.journal.chain(edit device) { space.refer(pointer) }
  for each in records { each.content.refer(edit device, edit space) }
  Ledger { superblock: current, history: replayed, names, space }
}

// The blocks that saves can use. Enough are held back to rewrite the journal and one name's entry,
// so a change that adds nothing works even on a full disk.
pub fn Ledger.free_blocks(self) -> Int { spare_blocks(@superblock, @space, @history.count()) }

// What `free_blocks` would be with the releases settled, and this many versions in the history.
fn spare_blocks(current: Superblock, space: Space, version_count: Size) -> Int {
  journal_room = journal.allowance(version_count) - current.journal.block_count()
  space.free_count + space.freeing_count - journal_room - current.directory.height
}

pub fn Ledger.save(
  edit self,
  edit device: any Device,
  name: Str,
  bytes: [u8],
  now: Moment,
) -> Saved {
  if not 1 <= name.size <= max_name_size { fail Problem.bad_name }

  known = @superblock.directory.find(edit device, name, Entry.decode)
  predecessor = known?.newest()
  draft = Draft.new(edit device, edit @space, bytes, predecessor?.content else content.empty)
  var events = List<Event>()
  if predecessor is some(replaced) { events.push(:put(Superseded.new(replaced, now))) }

  // The entry of a new or deleted name grows. That may split a node at each level and add a root,
  // so that one more block is held back.
  directory_growth = if predecessor is none { @superblock.directory.height + 2 } else { 0 }
  thinned = @make_room(edit device, draft.new_blocks() + directory_growth, events.size)

  // allow(slow-guard): counting the draft's blocks costs far less than checksumming them did.
  written = draft.write(edit device, edit @space)
  newest = match known {
    some(found) => found.successor(now, written)
    none => Record { file: u32(@names.size), number: 1, saved_at: now, content: written }
  }

  if known is none { @names[newest.file] = name }
  @commit_entry(edit device, name, :live(newest), events)
  Saved { number: newest.number, new_blocks: draft.new_blocks(), thinned }
}

// Thins the history until there's room for some blocks, and for some more versions in the journal.
// If no amount of thinning would do, nothing is thinned.
fn Ledger.make_room(
  edit self,
  edit device: any Device,
  needed: Int,
  new_versions: Size,
) -> List<Version> {
  var version_count = @history.count() + new_versions
  if spare_blocks(@superblock, @space, version_count) >= needed { return [] }

  enough = @history.choose_for_thinning(version => {
    version.record.content.release(edit device, edit @space)
    version_count -= 1
    spare_blocks(@superblock, @space, version_count) >= needed
  })

  chosen = enough else {
    @space.cancel_releases()
    fail Problem.full
  }

  // This is a commit of its own, since the blocks can't be reused while a superblock leads to them.
  @commit(edit device, @superblock.directory, chosen.map(version => Event.remove(version.id())))
  chosen.map(version => describe(@names[version.record.file], version.record, version.lifetime))
}

pub fn Ledger.set_pinned(
  edit self,
  edit device: any Device,
  name: Str,
  number: Int,
  is_pinned: Bool,
) {
  newest = entry.find_newest(edit device, @superblock.directory, name)
  if number == newest.number {
    @commit_entry(edit device, name, :live(Record { ..newest, is_pinned }), [])
  } else {
    var older = @history.get((newest.file, number)) else fail Problem.no_such_version
    older.record.is_pinned = is_pinned
    @commit(edit device, @superblock.directory, [:put(older)])
  }
}

pub fn Ledger.delete(edit self, edit device: any Device, name: Str) {
  newest = entry.find_newest(edit device, @superblock.directory, name)
  older = @history.of_file(newest.file)
  records = older.map(version => version.record) + [newest]
  if records.any(each => each.is_pinned) { fail Problem.pinned }

  for each in records { each.content.release(edit device, edit @space) }
  events = older.map(version => Event.remove(version.id()))
  @commit_entry(edit device, name, :deleted(newest.file, newest.number), events)
}

fn Ledger.commit_entry(
  edit self,
  edit device: any Device,
  name: Str,
  value: Entry,
  events: [Event],
) {
  updated = @superblock.directory.put(edit device, edit @space, name, value.bytes())
  @commit(edit device, updated, events)
}

fn Ledger.commit(edit self, edit device: any Device, directory: Directory, events: [Event]) {
  // No block is freed until the superblock that doesn't need it has been written.
  claim if fails { @space.keeps_blocks_of(old @space) }
  claim if succeeds {
    every address: u32 { @space.releases(address) == 0 }
  }

  recorded = @superblock.journal.record(edit device, edit @space, edit @history, events)
  @superblock = @superblock.commit(edit device, directory, recorded)
  @space.settle()
}
