// Makes changes to a volume. The ledger is what has to be in memory for that: the catalog, the
// history, and which blocks are in use.
//
// A change first checks that it has room, then writes to free blocks, and then commits. If it meets
// dead blocks, it starts again without them. If it fails with anything but a refusal, the ledger
// may no longer match the device, and has to be dropped.

import ./catalog { Catalog }
import ./disk/device { Device }
import ./history { Event, History, Superseded, thinned_twice }
import ./layout/blocks { Pointer }
import ./layout/content { Content, Draft }
import ./layout/directory { Directory, max_name_size }
import ./layout/entry { Entry, Newest }
import ./layout/forecast { Forecast }
import ./layout/journal { Journal }
import ./layout/record { OriginId, Record, VersionId }
import ./layout/space { Space }
import ./layout/superblock { Superblock }
import ./problem { Problem }
import ./version { Version, describe }

pub type Ledger {
  pub readonly superblock: Superblock,
  pub readonly catalog: Catalog,
  pub readonly history: History,
  space: Space,
}
  // The history, which is all that thinning can reach, never has a name's newest version.
  claim every id: VersionId { @history.get(id) is none or @catalog.is_superseded(id) }

  // A change that's refused, such as a save that can't fit, costs nothing.
  claim every pub method {
    if fails problem and problem.is_refusal() { @is_unchanged_from(old self) }
  }

  // No change takes a name's numbers back, whether it succeeds or fails.
  claim every method {
    every name: Text {
      @catalog.last_number(name) >= (old @catalog).last_number(name)
    }
  }

  // A name keeps its id, so an origin always gives the name that it did at first.
  claim every method {
    every name: Text {
      if (old @catalog).get(name) is some(known) {
        @catalog.get(name)?.name_id() == known.name_id()
      }
    }
  }

  // Nothing loses or alters a pinned version, until it's unpinned. A rename claims that it moves
  // it.
  claim every pub method except [set_pinned, rename] {
    if succeeds { @keeps_pins_of(old self) }
  }

  // Only a save or a restore can start a run, so a pin doesn't. A rename claims that it moves one.
  claim every pub method except [save, restore, rename] {
    every name: Text {
      if @catalog.get(name) is some(:live(newest)) {
        newest.run_started_at == (old @catalog).get(name)?.newest()?.run_started_at
      }
    }
  }

// A surviving version, whether or not it's the newest.
pub spec fn Ledger.record(self, name: Str, number: Int) -> Record? {
  known = try @catalog.get(name)
  if known is :renamed(_) { return none }
  if known is :live(newest) and newest.record.number == number { return newest.record }
  @history.get((known.file(), number))?.record
}

pub spec fn Ledger.keeps_pins_of(self, earlier: Ledger) -> Bool {
  every name: Text {
    every number: Int {
      if earlier.record(name, number) is some(was) and was.is_pinned {
        @record(name, number) == was
      }
    }
  }
}

pub data Saved {
  number: Int,
  new_blocks: Int,  // The data and index blocks that couldn't be shared with the predecessor.
  thinned: List<Version>,  // What was removed to make room, shortest-lived first.
}

// Reads the directory, the journal and every index block. It only reads the files' data if their
// blocks don't add up. `dead` has the dead blocks that have been met since the mount.
pub fn Ledger.load(edit device: any Device, dead: [u32] = []) -> Ledger {
  current = superblock.load(edit device)
  var catalog = Catalog.new(), contents = List<Content>()
  directory_blocks = current.directory.each(edit device, Entry.decode, (name, found) => {
    if not catalog.accepts(name, found) { fail Problem.damaged(current.directory.root.address) }
    catalog.put(name, found)
    if found is :live(newest) { contents.push(newest.record.content) }
  })

  replayed = current.journal.replay(edit device)
  for version in replayed.all() {
    if not catalog.is_superseded(version.id()) {
      fail Problem.damaged(current.journal.last.address)
    }

    contents.push(version.record.content)
  }

  structure = directory_blocks + current.journal.chain(edit device)
  space = Space.new(device.block_count())
  var ledger = Ledger { superblock: current, catalog, history: replayed, space }
  adds_up = {
    count_references(edit device, edit ledger.space, structure, contents)
    ledger.free_blocks() >= 0
  } catch :damaged(_) {
    false
  }

  // The blocks under a damaged index count as free. If it reads well again, it may lead to blocks
  // that have since been reused or held back.
  if not adds_up {
    ledger.space = Space.new(device.block_count())
    content.write_off_stale_indexes(edit device, edit ledger.space, contents)
    count_references(edit device, edit ledger.space, structure, contents)
  }

  for address in dead { ledger.space.retire(address) }
  ledger
}

pub fn Ledger.dead_blocks(self) -> [u32] { @space.dead }

fn count_references(
  edit device: any Device,
  edit space: Space,
  structure: [Pointer],
  contents: [Content],
) {
  for pointer in structure { space.refer(pointer) }
  for each in contents { each.refer(edit device, edit space) }
}

// The blocks that saves can use. Enough are held back to rewrite the journal and one name's entry,
// so a change that adds nothing works even on a full disk.
pub fn Ledger.free_blocks(self) -> Int { @spare_blocks(@history.slots) }

// What `free_blocks` would be with the releases settled, and a history that takes this many slots.
fn Ledger.spare_blocks(self, live_slots: Size) -> Int {
  journal_room = journal.allowance(live_slots) - @superblock.journal.block_count()
  @space.free_count + @space.freeing_count - journal_room - @superblock.directory.height
}

// Makes sure of the blocks that are held back, before something relies on them. A dead one could
// otherwise go unnoticed until it's the last. Returns true if it finds any.
fn Ledger.find_dead(edit self, edit device: any Device) -> ignorable Bool {
  claim @is_unchanged_from(old self)
  claim if fails problem { not problem.is_refusal() }

  known = @space.dead.size
  held_back = @space.free_count + @space.freeing_count - @free_blocks()
  to_rewrite = @superblock.directory.height + journal.blocks_for(@history.slots)
  @space.find_dead(edit device, max(held_back, to_rewrite))
  @space.dead.size > known
}

// Whether an entry and `new_slots` of events can be written, if they remove versions that took
// `freed_slots`. Blocks are held back for that, but they can die, or an index that reads well again
// after damage can reclaim them.
fn Ledger.can_commit(self, new_slots: Size, freed_slots: Size = 0) -> Bool {
  room = @space.free_count - @superblock.directory.height
  room >= @superblock.journal.blocks_to_record(new_slots, @history.slots - freed_slots, room)
}

// Whether an entry and a whole journal of this many slots could be written. While that's so, any
// thinning can be recorded.
fn Ledger.can_rewrite(self, live_slots: Size, extra_blocks: Int = 0) -> Bool {
  @space.free_count + extra_blocks >= @superblock.directory.height + journal.blocks_for(live_slots)
}

// Whether thinning could make room to save an empty file, without taking the `spared` version.
fn Ledger.has_way_out(edit self, edit device: any Device, spared: VersionId?) -> Bool {
  claim if succeeds { @is_unchanged_from(old self) }
  claim @is_only_releasing_since(old self)
  claim if fails problem { not problem.is_refusal() }

  need = Need { blocks: 0, slots: 2, spared }
  plan = @release_until_room(edit device, need, none)
  @space.cancel_releases()
  @is_enough(plan, need)
}

pub fn Ledger.save(
  edit self,
  edit device: any Device,
  name: Str,
  bytes: [u8],
  now: Moment,
) -> Saved {
  claim if succeeds { @has_saved(old self, name, now, none, result.number) }
  claim @history.is_thinned_from(old @history, none)

  check_name(name)
  predecessor = @newest(edit device, name)
  draft = Draft.new(edit device, @space, bytes, predecessor?.record.content else content.empty)
  @add_version(edit device, name, predecessor, draft, now, none, none)
}

pub fn check_name(name: Str) {
  if not 1 <= name.size <= max_name_size { fail Problem.bad_name }
}

// The caller has to have checked that the source can be read.
pub fn Ledger.restore(
  edit self,
  edit device: any Device,
  name: Str,
  number: Int?,
  target: Str,
  now: Moment,
) -> Saved {
  claim if succeeds {
    @has_restored(old self, name, number else (old @catalog).last_number(name), target, now, result)
  }

  Newest { name_id, record: newest, .. } = @newest(edit device, name) else fail Problem.no_such_file
  wanted = number else newest.number
  found = if wanted == newest.number {
    some(newest)
  } else {
    @history.get((newest.file, wanted))?.record
  }

  source = found else fail Problem.no_such_version
  check_name(target)
  source.content.check_counted(edit device, @space)

  predecessor = @newest(edit device, target)
  var shared = source.content
  if predecessor?.record.content is some(replaced)
      and replaced.has_bytes_of(edit device, @space, source.content) {
    shared = replaced
  }

  draft = Draft.sharing(shared)
  @add_version(edit device, target, predecessor, draft, now, (name_id, wanted), source.id())
}

// Makes room for a draft, and commits it as a name's next version. A restore gives its `source`,
// and has that version `spared` from thinning.
fn Ledger.add_version(
  edit self,
  edit device: any Device,
  name: Str,
  predecessor: Newest?,
  draft: Draft,
  now: Moment,
  source: OriginId?,
  spared: VersionId?,
) -> Saved {
  proved require predecessor == @catalog.get(name)?.newest()

  claim if succeeds { @has_saved(old self, name, now, source, result.number) }
  claim @history.is_thinned_from(old @history, spared)
  claim if fails problem and problem.is_refusal() { @is_unchanged_from(old self) }
  claim if succeeds and draft.shared_content() is some(shared) {
    result.new_blocks == 0 and @record(name, result.number)?.content == shared
  }

  entry_blocks = @room_for_entry(edit device, name, draft, now, source)
  need = Need {
    blocks: draft.new_blocks() + entry_blocks,
    slots: predecessor?.record.slots() else 0,
    spared,
  }

  var thinning = Thinning {}
  loop {
    invariant @has_only_thinned(old self, need.spared, thinning)

    @make_room(edit device, need, edit thinning, proof_only(old self))
    if @try_version(edit device, name, predecessor, draft, now, source) is some(number) {
      return Saved { number, new_blocks: draft.new_blocks(), thinned: thinning.taken }
    }
  }
}

// Returns the new version's number, or none if it met dead blocks.
fn Ledger.try_version(
  edit self,
  edit device: any Device,
  name: Str,
  predecessor: Newest?,
  draft: Draft,
  now: Moment,
  source: OriginId?,
) -> Int? {
  proved require predecessor == @catalog.get(name)?.newest()

  claim if fails problem { not problem.is_refusal() }
  claim if succeeds and result is none { @is_unchanged_from(old self) }
  claim every id: VersionId {
    @history.get(id) == (old @history).get(id) or id == predecessor?.record.id()
  }

  claim if succeeds and result is some(number) {
    @has_saved(old self, name, now, source, number)
      and if draft.shared_content() is some(shared) { @record(name, number)?.content == shared }
  }

  (newest, events, roots) = try @space.attempt(edit device, (edit disk, edit space) => {
    // allow(slow-guard): counting the draft's blocks costs far less than checksumming them did.
    next = @catalog.next_version(name, now, draft.write(edit disk, edit space), source)
    var puts = List<Event>()
    if predecessor is some(replaced) { puts.push(:put(replaced.replaced_by(next.record))) }
    directory = @superblock.directory.put(edit disk, edit space, name, Entry.live(next).bytes())
    recorded = @superblock.journal.record(edit disk, edit space, @history, puts)
    (next, puts, Roots { directory, journal: recorded })
  })

  @commit_entry(edit device, roots, name, :live(newest), events)
  newest.record.number
}

// How many more blocks the directory needs for a save, counting one that's held back for a new
// root.
fn Ledger.room_for_entry(
  self,
  edit device: any Device,
  name: Str,
  draft: Draft,
  now: Moment,
  source: OriginId?,
) -> Int {
  // The entry of a name that no file has now grows, and may split a node at each level.
  some(:live(replaced)) = @catalog.get(name) else {
    first = Entry.live(@catalog.next_version(name, now, content.empty, source))
    @superblock.directory.check_height(edit device, name, first.bytes())
    return @superblock.directory.height + 2
  }

  // Any other only grows when a restore adds an origin, or an unchanged save adds the start of its
  // run. Neither has new blocks.
  shared = draft.shared_content() else return 0
  value = Entry.live(@catalog.next_version(name, now, shared, source)).bytes()
  if value.size <= Entry.live(replaced).bytes().size { return 0 }

  @superblock.directory.check_height(edit device, name, value)
  growth = @superblock.directory.growth(edit device, name, value)
  growth.blocks + growth.levels
}

// The name has a new newest version, whose number is the one returned and is one more than its
// last. The version that it replaced is in the history, and other names keep their newest versions.
// The new version starts a run, unless it has the same content as the one that it replaced.
// Its origin is its source, if it has one. If not, it only has an origin that it carries on with a
// run.
pub spec fn Ledger.has_saved(
  self,
  earlier: Ledger,
  name: Str,
  now: Moment,
  source: OriginId?,
  number: Int,
) -> Bool {
  number == earlier.catalog.last_number(name) + 1
    and @catalog.get(name) is some(:live(newest))
    and newest.record.number == number
    and newest.record.saved_at == now
    and not newest.record.is_pinned
    and every other: Text {
      other == name or @catalog.get(other) == earlier.catalog.get(other)
    }
    and if earlier.catalog.get(name) is some(:live(replaced)) {
      @history.get((replaced.record.file, replaced.record.number)) is some(older)
        and older.record == replaced.record
        and newest.record.file == replaced.record.file
        and if newest.record.content == replaced.record.content {
          older.lifetime == 0s
            and newest.run_started_at == replaced.run_started_at
            and newest.record.origin == (source else replaced.record.origin)
        } else {
          older.lifetime.micros() == max(now.micros() - replaced.run_started_at.micros(), 0)
            and newest.run_started_at == now
            and newest.record.origin == source
        }
    } else {
      newest.run_started_at == now
        and newest.record.origin == source
        and if earlier.catalog.get(name) is some(:deleted(vacancy)) {
          newest.record.file == vacancy.file
        }
    }
}

// The target has a new version, as from a save that spared the source. The source is just as it
// was. The new version has its size, and either its very blocks or those of the version that it
// replaced.
pub spec fn Ledger.has_restored(
  self,
  earlier: Ledger,
  name: Str,
  number: Int,
  target: Str,
  now: Moment,
  saved: Saved,
) -> Bool {
  earlier.record(name, number) is some(source)
    and earlier.catalog.get(name) is some(known)
    and @has_saved(earlier, target, now, (known.name_id(), number), saved.number)
    and @history.is_thinned_from(earlier.history, (source.file, number))
    and @record(name, number) == source
    and saved.new_blocks == 0
    and @record(target, saved.number) is some(restored)
    and restored.content.size == source.content.size
    and (restored.content == source.content
      or restored.content == earlier.catalog.get(target)?.newest()?.record.content)
}

// Returns a name's newest version. Reading it from the directory finds any damage there before
// something is thinned, and checks that the device has what the next mount will need.
fn Ledger.newest(self, edit device: any Device, name: Str) -> Newest? {
  claim if succeeds { result == @catalog.get(name)?.newest() }

  found = @superblock.directory.find(edit device, name, Entry.decode)
  if found != @catalog.get(name) { fail Problem.damaged(@superblock.directory.root.address) }
  found?.newest()
}

// What a change has to find room for: some blocks, and some more slots in the journal. It
// mustn't come from the version that's `spared`.
data Need { blocks: Int, slots: Size, spared: VersionId? }

// Whether there's room, now that versions which took this many slots have been released.
fn Ledger.has_room(self, need: Need, freed_slots: Size) -> Bool {
  @spare_blocks(@history.slots + need.slots - freed_slots) >= need.blocks
}

fn slots_of(versions: [Superseded]) -> Size { versions.sum(version => version.record.slots()) }

// A power cut between the commits of a thinning can leave the journal overgrown. There may then be
// no room to rewrite it as part of a change.
fn Ledger.is_ready_for(self, need: Need) -> Bool {
  @has_room(need, 0) and not @superblock.journal.is_overgrown(@history.slots)
}

// What a change has done so far to make room.
data Thinning { taken: List<Version> = [], has_committed: Bool = false }

// Nothing but thinning has happened, and not even that unless it says so.
spec fn Ledger.has_only_thinned(
  self,
  earlier: Ledger,
  spared: VersionId?,
  thinning: Thinning,
) -> Bool {
  identical(@catalog, earlier.catalog)
    and @history.is_only_thinned_from(earlier.history, spared)
    and (thinning.has_committed or @is_unchanged_from(earlier))
}

// Thins the history until there's room. If no amount of thinning would do, no more is thinned.
fn Ledger.make_room(
  edit self,
  edit device: any Device,
  need: Need,
  edit thinning: Thinning,
  start: ProofOnly<Ledger>,
) {
  proved require @has_only_thinned(start, need.spared, thinning)

  claim identical(@catalog, old @catalog)
    and @history.is_only_thinned_from(start.history, need.spared)
  claim if succeeds { @has_only_thinned(start, need.spared, thinning) }
  claim if fails problem and problem.is_refusal() { @is_unchanged_from(start) }
  claim if (old self).is_ready_for(need) { succeeds and identical(self, old self) }

  while not @is_ready_for(need) {
    invariant @has_only_thinned(start, need.spared, thinning) and identical(@catalog, old @catalog)
    invariant if (old self).is_ready_for(need) { identical(self, old self) }

    chosen = @release_next_commit(edit device, need) else {
      if not thinning.has_committed { fail Problem.full }
      fail Problem.damaged(@space.dead.last() else panic("only a dead block upsets a forecast"))
    }

    if @find_dead(edit device) {
      @space.cancel_releases()
      continue
    }

    spec before = @history
    is_committed = @try_removing(edit device, chosen, need.spared) catch problem {
      proof thinned_twice(start.history, before, @history, need.spared)
      fail problem
    }

    proof thinned_twice(start.history, before, @history, need.spared)
    if is_committed {
      thinning.has_committed = true
      thinning.taken.append(chosen.map(version => @describe(version)))
    }
  }
}

// This is a commit of its own, since the blocks can't be reused while a superblock leads to them.
fn Ledger.try_removing(
  edit self,
  edit device: any Device,
  chosen: [Superseded],
  spared: VersionId?,
) -> Bool {
  proved require @history.starts_thinning_with(chosen, spared)

  claim identical(@catalog, old @catalog) and @history.is_only_thinned_from(old @history, spared)
  claim if fails problem { not problem.is_refusal() }
  claim if succeeds and not result { @is_taken_back_to(old self) }

  @try_events(edit device, chosen.map(version => Event.remove(version.id())))
}

fn Ledger.describe(self, version: Superseded) -> Version {
  name = @catalog.name_of_file(version.record.file) else panic("every version's file has a name")
  describe(name, version.record, version.lifetime)
}

// Releases the versions that thinning removes in its next commit. Returns none if thinning can't
// make room.
fn Ledger.release_next_commit(edit self, edit device: any Device, need: Need) -> List<Superseded>? {
  claim @is_only_releasing_since(old self)
  claim if fails problem { not problem.is_refusal() }
  claim if succeeds {
    match result {
      some(chosen) => @history.starts_thinning_with(chosen, need.spared)
      none => @is_taken_back_to(old self)
    }
  }

  plan = @release_until_room(edit device, need, none)
  if not @is_enough(plan, need) {
    @space.cancel_releases()
    return none
  }

  count = plan.forecast.first_commit()
  if count == plan.chosen.size { return plan.chosen }
  @space.cancel_releases()
  @release_until_room(edit device, need, count).chosen
}

// The versions that have been released so far, and the slots that they take.
data Plan { chosen: List<Superseded>, freed_slots: Size, forecast: Forecast }

// Whether removing those versions would make room, and could be recorded.
fn Ledger.is_enough(self, plan: Plan, need: Need) -> Bool {
  @has_room(need, plan.freed_slots) and plan.forecast.is_recordable()
}

// Releases the blocks of one version after another, until that's enough or it has taken `most`.
fn Ledger.release_until_room(edit self, edit device: any Device, need: Need, most: Size?) -> Plan {
  claim @is_only_releasing_since(old self)
  claim if fails problem { not problem.is_refusal() }
  claim if succeeds { @history.starts_thinning_with(result.chosen, need.spared) }

  // It only gives up when no eligible version is left.
  claim if succeeds and most is none and not @is_enough(result, need) {
    every id: VersionId {
      if @history.get(id) is some(version) {
        version.record.is_pinned or id == need.spared or result.chosen.has(version)
      }
    }
  }

  forecast = Forecast.new(@superblock.journal, @history.slots, @space.free_count)
  var plan = Plan { chosen: [], freed_slots: 0, forecast }
  while not @is_enough(plan, need)
      and plan.chosen.size != most
      and @history.next_to_thin(plan.chosen.last(), need.spared) is some(version) {
    // What has been chosen is always the start of the order of thinning.
    invariant @is_only_releasing_since(old self)
      and @history.starts_thinning_with(plan.chosen, need.spared)

    @release_one(edit device, need, version, edit plan)
  }

  plan
}

fn Ledger.release_one(
  edit self,
  edit device: any Device,
  need: Need,
  version: Superseded,
  edit plan: Plan,
) {
  // Thinning stops once the save fits, and the removals can be recorded.
  proved require plan.freed_slots == slots_of(plan.chosen) and not @is_enough(plan, need)

  claim @is_only_releasing_since(old self)
  claim if fails problem { not problem.is_refusal() }
  claim if succeeds {
    plan.chosen == old plan.chosen + [version] and plan.freed_slots == slots_of(plan.chosen)
  }

  version.record.content.release(edit device, edit @space)
  plan.chosen.push(version)
  plan.freed_slots += version.record.slots()
  plan.forecast.remove(version.record.slots(), @space.freeing_count)
}

// Nothing has changed, except for dead blocks, and releases that can still be taken back.
spec fn Ledger.is_only_releasing_since(self, earlier: Ledger) -> Bool {
  identical(@superblock, earlier.superblock)
    and identical(@catalog, earlier.catalog)
    and identical(@history, earlier.history)
    and @space.has_only_retired_since(earlier.space)
}

// The same, but with no releases at all.
spec fn Ledger.is_taken_back_to(self, earlier: Ledger) -> Bool {
  @is_only_releasing_since(earlier) and every address: u32 { @space.releases(address) == 0 }
}

// There's been no commit, and no release is left over that a later one would settle.
pub spec fn Ledger.is_unchanged_from(self, earlier: Ledger) -> Bool {
  @is_only_releasing_since(earlier)
    and every address: u32 { @space.releases(address) <= earlier.space.releases(address) }
}

pub fn Ledger.set_pinned(
  edit self,
  edit device: any Device,
  name: Str,
  number: Int,
  is_pinned: Bool,
) {
  // It sets that one pin, and changes nothing else about any version.
  claim if succeeds {
    (old self).record(name, number) is some(was)
      and @record(name, number) == Record { ..was, is_pinned }
      and every other: Text {
        every n: Int {
          (other == name and n == number) or @record(other, n) == (old self).record(other, n)
        }
      }
  }

  var newest = @newest(edit device, name) else fail Problem.no_such_file
  if number == newest.record.number {
    newest.record.is_pinned = is_pinned
    loop {
      invariant @is_unchanged_from(old self)

      if not @can_commit(0) { fail Problem.full }
      if @try_entry(edit device, name, :live(newest), []) { return }
    }
  } else {
    older = @history.get((newest.record.file, number)) else fail Problem.no_such_version
    changed = Superseded { ..older, record: Record { ..older.record, is_pinned } }
    loop {
      invariant @is_unchanged_from(old self)

      if not @can_set_pin(edit device, older.record, is_pinned) { fail Problem.full }
      if @try_events(edit device, [:put(changed)]) { return }
    }
  }
}

// An older version's pin takes room in the journal, which a disk that's short may need for its way
// out.
fn Ledger.can_set_pin(edit self, edit device: any Device, older: Record, is_pinned: Bool) -> Bool {
  claim @is_only_releasing_since(old self)
  claim if succeeds { @is_unchanged_from(old self) }
  claim if fails problem { not problem.is_refusal() }

  @find_dead(edit device)
  if older.is_pinned and not is_pinned { return @can_unpin(edit device, older) }
  @can_rewrite(@history.slots)
    and (not is_pinned or @free_blocks() >= 0 or @has_way_out(edit device, older.id()))
}

// An unpin can open a way out, so it's only refused if it could close one.
fn Ledger.can_unpin(edit self, edit device: any Device, older: Record) -> Bool {
  if @space.free_count >= journal.blocks_for(@history.slots) { return true }

  // If the journal grows, that has to leave the blocks that a delete would need.
  grows =
    @superblock.journal.grown_by(older.slots()).block_count() > @superblock.journal.block_count()
  fits = if grows { @can_commit(older.slots()) } else { @space.free_count > 0 }
  fits and not @has_way_out(edit device, none)
}

pub fn Ledger.delete(edit self, edit device: any Device, name: Str) {
  // It removes every version of that name, and none of any other.
  claim if succeeds {
    every other: Text {
      every number: Int {
        @record(other, number)
          == if other == name { none } else { (old self).record(other, number) }
      }
    }
  }

  newest = @newest(edit device, name) else fail Problem.no_such_file
  older = @history.of_file(newest.record.file)
  if newest.record.is_pinned or older.any(each => each.record.is_pinned) { fail Problem.pinned }

  events = older.map(version => Event.remove(version.id()))
  loop {
    invariant @is_unchanged_from(old self)

    @release_file(edit device, older, newest.record)
    if @try_entry(edit device, name, :deleted(newest.vacancy()), events) { return }
  }
}

// Releases all of a file's versions, unless the disk is too short to record that.
fn Ledger.release_file(edit self, edit device: any Device, older: [Superseded], newest: Record) {
  claim @is_only_releasing_since(old self)
  claim if fails problem and problem.is_refusal() { @is_unchanged_from(old self) }

  if not older.is_empty() { @find_dead(edit device) }
  if not @can_commit(older.size, slots_of(older)) { fail Problem.full }

  // If the way out needs the journal's room, the delete has to free enough for a rewrite.
  live_slots = @history.slots - slots_of(older)
  is_in_the_way =
    not older.is_empty() and not @can_rewrite(live_slots) and @has_way_out(edit device, none)

  for version in older { version.record.content.release(edit device, edit @space) }
  newest.content.release(edit device, edit @space)
  most_written = journal.blocks_for(older.size)
  if is_in_the_way
      and not @can_rewrite(live_slots, @space.surely_freeing(edit device) - most_written) {
    @space.cancel_releases()
    fail Problem.full
  }
}

// The history knows a file by its id and not its name, so only the two entries change.
pub fn Ledger.rename(
  edit self,
  edit device: any Device,
  name: Str,
  new_name: Str,
) -> List<Version> {
  claim if succeeds { @has_renamed(old self, name, new_name) }
  claim @history.is_thinned_from(old @history, none)

  // It brings no number that the new name has reached, unless the file is coming straight back.
  claim if succeeds and (old @catalog).get(new_name) is some(former) {
    every number: Int {
      if @record(new_name, number) is some(moved) {
        number > former.last_number() or (former is :renamed(_) and former.file() == moved.file)
      }
    }
  }

  newest = @newest(edit device, name) else fail Problem.no_such_file
  check_name(new_name)
  if @newest(edit device, new_name) is not none { fail Problem.name_in_use }
  if @catalog.get(new_name) is some(former) {
    oldest_number = @history.oldest_number(newest.record.file) else newest.record.number
    if not former.has_numbers_for(newest.record, oldest_number) { fail Problem.numbers_used }

    // Either way that the numbers can fit, the name's last one doesn't fall.
    prove former.last_number() <= newest.record.number
  }

  moved = Entry.live(Newest { ..newest, name_id: @catalog.id_for(new_name) })
  @superblock.directory.check_height(edit device, new_name, moved.bytes())

  // The old entry shrinks, which takes the blocks that are held back. They aren't free again until
  // the commit, so the new one needs its own path, a split at each level and a new root.
  need = Need { blocks: 2 * @superblock.directory.height + 1, slots: 0, spared: none }
  var thinning = Thinning {}
  loop {
    invariant @has_only_thinned(old self, need.spared, thinning)

    @make_room(edit device, need, edit thinning, proof_only(old self))
    if @try_rename(edit device, name, new_name, newest) { return thinning.taken }
  }
}

// Both entries go in one commit, so a power cut leaves the file under just one name.
fn Ledger.try_rename(
  edit self,
  edit device: any Device,
  name: Str,
  new_name: Str,
  newest: Newest,
) -> Bool {
  proved require @catalog.get(name) == Entry.live(newest)
  proved require if @catalog.get(new_name) is some(former) {
    former is not :live(_) and former.last_number() <= newest.record.number
  }

  claim if succeeds and result { @catalog.has_moved(old @catalog, name, new_name) }
  claim if succeeds and not result { @is_taken_back_to(old self) }
  claim every id: VersionId { @history.get(id) == (old @history).get(id) }
  claim if fails problem { not problem.is_refusal() }

  left = Entry.renamed(newest.vacancy())
  moved = Entry.live(Newest { ..newest, name_id: @catalog.id_for(new_name) })
  directory = @space.attempt(edit device, (edit disk, edit space) => {
    halfway = @superblock.directory.put(edit disk, edit space, name, left.bytes())
    halfway.put(edit disk, edit space, new_name, moved.bytes())
  }) else return false

  @catalog.put(name, left)
  @catalog.put(new_name, moved)
  @commit(edit device, Roots { directory, journal: @superblock.journal }, [])
  true
}

// The file has moved with its versions. Thinning is all that has happened to those, or to any
// other.
pub spec fn Ledger.has_renamed(self, earlier: Ledger, name: Str, new_name: Str) -> Bool {
  @catalog.has_moved(earlier.catalog, name, new_name)
    and @history.is_thinned_from(earlier.history, none)
    and @has_versions_of(earlier, name, new_name)
    and every other: Text {
      other == name or other == new_name or @has_versions_of(earlier, other, other)
    }
}

// `new_name` has just the versions that `name` had, less any unpinned ones that were thinned.
spec fn Ledger.has_versions_of(self, earlier: Ledger, name: Str, new_name: Str) -> Bool {
  every number: Int {
    @record(new_name, number) == earlier.record(name, number)
      or (@record(new_name, number) is none and earlier.record(name, number)?.is_pinned == false)
  }
}

// Commits an entry and some events, and returns false if it met dead blocks instead.
fn Ledger.try_entry(
  edit self,
  edit device: any Device,
  name: Str,
  value: Entry,
  events: [Event],
) -> Bool {
  proved require @catalog.accepts(name, value) and value is not :renamed(_)
  proved require every event in events { event is :remove(_) }

  claim if succeeds and result {
    @catalog.is_after(old @catalog, name, value) and @history.is_after(old @history, events)
  }

  claim if succeeds and not result { @is_taken_back_to(old self) }
  claim identical(@catalog, old @catalog) or @catalog.is_after(old @catalog, name, value)
  claim if fails problem { not problem.is_refusal() }

  roots = @space.attempt(edit device, (edit disk, edit space) => {
    directory = @superblock.directory.put(edit disk, edit space, name, value.bytes())
    Roots {
      directory,
      journal: @superblock.journal.record(edit disk, edit space, @history, events),
    }
  }) else return false

  @commit_entry(edit device, roots, name, value, events)
  true
}

// The same, for events alone.
fn Ledger.try_events(edit self, edit device: any Device, events: [Event]) -> Bool {
  proved require every event in events { event is :remove(_) or @catalog.is_superseded(event.id()) }

  claim identical(@catalog, old @catalog)
  claim @history.is_after(old @history, events)
    or ((fails or not result) and identical(@history, old @history))
  claim if succeeds and not result { @is_taken_back_to(old self) }
  claim if fails problem { not problem.is_refusal() }

  recorded = @space.attempt(edit device, (edit disk, edit space) => {
    @superblock.journal.record(edit disk, edit space, @history, events)
  }) else return false

  @commit(edit device, Roots { directory: @superblock.directory, journal: recorded }, events)
  true
}

// What a change has written. Nothing leads to it until the change is committed.
data Roots { directory: Directory, journal: Journal }

fn Ledger.commit_entry(
  edit self,
  edit device: any Device,
  roots: Roots,
  name: Str,
  value: Entry,
  events: [Event],
) {
  proved require @catalog.accepts(name, value) and value is not :renamed(_)
  proved require every event in events {
    event is :remove(_) or event.id() == (value.file(), value.last_number() - 1)
  }

  claim @catalog.is_after(old @catalog, name, value)
  claim @history.is_after(old @history, events)
  claim if fails problem { not problem.is_refusal() }

  @catalog.put(name, value)
  @commit(edit device, roots, events)
}

fn Ledger.commit(edit self, edit device: any Device, roots: Roots, events: [Event]) {
  proved require every event in events { event is :remove(_) or @catalog.is_superseded(event.id()) }

  claim identical(@catalog, old @catalog) and @history.is_after(old @history, events)
  claim if fails problem { not problem.is_refusal() }

  // No block is freed until the superblock that doesn't need it has been written.
  claim if fails { @space.keeps_blocks_of(old @space) }
  claim if succeeds {
    every address: u32 { @space.releases(address) == 0 }
  }

  @history.apply_all(events)
  @superblock = @superblock.commit(edit device, roots.directory, roots.journal)
  @space.settle()
}
