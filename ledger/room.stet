// Works out how much room there is, and how much a change needs.
//
// Enough blocks are held back to rewrite the journal and one name's entry. A change that adds
// something has to fit in the rest, which is `free_blocks`. One that adds nothing may use those
// that are held back, so it works even on a full disk.

part of ledger

pub fn Ledger.free_blocks(self) -> Int { @free_blocks_with(@history.slots) }

// What `free_blocks` would be with the releases settled, and a history that takes this many slots.
fn Ledger.free_blocks_with(self, live_slots: Size) -> Int {
  journal_room = journal.allowance(live_slots) - @superblock.journal.block_count()
  @space.free_count + @space.freeing_count - journal_room - @superblock.directory.height
}

// What a change has to find room for: some blocks, and some more slots in the journal. It
// mustn't come from the version that's `spared`.
data Need { blocks: Int, slots: Size, spared: VersionId? }

// Whether the free blocks cover a need, now that versions which took `freed_slots` have been
// released.
fn Ledger.has_free_blocks_for(self, need: Need, freed_slots: Size = 0) -> Bool {
  @free_blocks_with(@history.slots + need.slots - freed_slots) >= need.blocks
}

// How many free blocks it takes to give a name a longer entry, which may split the directory.
// Returns none if no number would do, as the directory is too tall to split.
fn Ledger.blocks_for_entry(
  self,
  edit device: any Device,
  longer: Named,
  is_rename: Bool = false,
) -> Int? {
  (directory, value) = (@superblock.directory, longer.entry.bytes())
  if directory.is_too_tall_for(edit device, longer.name, value) { return none }

  // A rename also shrinks the old entry, which takes the blocks that are held back. They aren't
  // free again until the commit, so the new one needs its own path, a split at each level and a new
  // root.
  if is_rename { return 2 * directory.height + 1 }

  // A name that has no file is given room for a split at each level, a new root, and the block
  // that's held back for that. Any other is only given what it takes.
  if @catalog.get(longer.name) is not some(:live(_)) { return directory.height + 2 }
  growth = directory.growth(edit device, longer.name, value)
  growth.blocks + growth.levels
}

fn slots_of(versions: [Superseded]) -> Size { versions.sum(version => version.record.slots()) }

// The rest of this file is about the blocks that are held back. They can run short, since they can
// die, and an index that reads well again after damage can reclaim them.

// Whether an entry and `new_slots` of events can be written, if they remove versions that took
// `freed_slots`.
fn Ledger.can_write_records(self, new_slots: Size, freed_slots: Size = 0) -> Bool {
  room = @space.free_count - @superblock.directory.height
  room >= @superblock.journal.blocks_to_record(new_slots, @history.slots - freed_slots, room)
}

// How many blocks would be left after writing an entry, and a whole journal of this many slots.
fn Ledger.spare_after_rewrite(self, live_slots: Size) -> Int {
  @space.free_count - @superblock.directory.height - journal.blocks_for(live_slots)
}

// Tries the blocks that are held back, which may write to them, before something relies on them. A
// dead one could otherwise go unnoticed until it's the last. Returns true if it finds any.
fn Ledger.find_dead(edit self, edit device: any Device) -> ignorable Bool {
  claim @is_unchanged_from(old self)
  claim if fails problem { not problem.is_refusal() }

  known = @space.dead().size
  held_back = @space.free_count + @space.freeing_count - @free_blocks()
  to_rewrite = @superblock.directory.height + journal.blocks_for(@history.slots)
  @space.find_dead(edit device, max(held_back, to_rewrite))
  @space.dead().size > known
}
