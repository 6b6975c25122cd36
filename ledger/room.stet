// Works out how much room there is, and how much a change needs.

part of ledger

// The blocks that saves can use. Enough are held back to rewrite the journal and one name's entry,
// so a change that adds nothing works even on a full disk.
pub fn Ledger.free_blocks(self) -> Int { @spare_blocks(@history.slots) }

// What `free_blocks` would be with the releases settled, and a history that takes this many slots.
fn Ledger.spare_blocks(self, live_slots: Size) -> Int {
  journal_room = journal.allowance(live_slots) - @superblock.journal.block_count()
  @space.free_count + @space.freeing_count - journal_room - @superblock.directory.height
}

// What a change has to find room for: some blocks, and some more slots in the journal. It
// mustn't come from the version that's `spared`.
data Need { blocks: Int, slots: Size, spared: VersionId? }

// Whether there's room, now that versions which took this many slots have been released.
fn Ledger.has_room(self, need: Need, freed_slots: Size) -> Bool {
  @spare_blocks(@history.slots + need.slots - freed_slots) >= need.blocks
}

// Whether an entry and `new_slots` of events can be written, if they remove versions that took
// `freed_slots`. Blocks are held back for that, but they can die, or an index that reads well again
// after damage can reclaim them.
fn Ledger.can_commit(self, new_slots: Size, freed_slots: Size = 0) -> Bool {
  room = @space.free_count - @superblock.directory.height
  room >= @superblock.journal.blocks_to_record(new_slots, @history.slots - freed_slots, room)
}

// Whether an entry and a whole journal of this many slots could be written. While that's so, any
// thinning can be recorded.
fn Ledger.can_rewrite(self, live_slots: Size, extra_blocks: Int = 0) -> Bool {
  @space.free_count + extra_blocks >= @superblock.directory.height + journal.blocks_for(live_slots)
}

fn slots_of(versions: [Superseded]) -> Size { versions.sum(version => version.record.slots()) }

// Makes sure of the blocks that are held back, before something relies on them. A dead one could
// otherwise go unnoticed until it's the last. Returns true if it finds any.
fn Ledger.find_dead(edit self, edit device: any Device) -> ignorable Bool {
  claim @is_unchanged_from(old self)
  claim if fails problem { not problem.is_refusal() }

  known = @space.dead.size
  held_back = @space.free_count + @space.freeing_count - @free_blocks()
  to_rewrite = @superblock.directory.height + journal.blocks_for(@history.slots)
  @space.find_dead(edit device, max(held_back, to_rewrite))
  @space.dead.size > known
}
