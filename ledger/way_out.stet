// Keeps a disk that's short able to thin its way out.

part of ledger

// Whether thinning could make room to save an empty file, without taking the `spared` version.
fn Ledger.has_way_out(edit self, edit device: any Device, spared: VersionId?) -> Bool {
  claim if succeeds { @is_unchanged_from(old self) }
  claim @is_only_releasing_since(old self)
  claim if fails problem { not problem.is_refusal() }

  need = Need { blocks: 0, slots: 2, spared }
  plan = @release_until_room(edit device, need, none)
  @space.cancel_releases()
  @is_enough(plan, need)
}

// An older version's pin takes room in the journal, which a disk that's short may need for its way
// out.
fn Ledger.can_set_pin(edit self, edit device: any Device, older: Record, is_pinned: Bool) -> Bool {
  claim @is_only_releasing_since(old self)
  claim if succeeds { @is_unchanged_from(old self) }
  claim if fails problem { not problem.is_refusal() }

  @find_dead(edit device)
  if older.is_pinned and not is_pinned { return @can_unpin(edit device, older) }
  @can_rewrite(@history.slots)
    and (not is_pinned or @free_blocks() >= 0 or @has_way_out(edit device, older.id()))
}

// An unpin can open a way out, so it's only refused if it could close one.
fn Ledger.can_unpin(edit self, edit device: any Device, older: Record) -> Bool {
  if @space.free_count >= journal.blocks_for(@history.slots) { return true }

  // If the journal grows, that has to leave the blocks that a delete would need.
  grows =
    @superblock.journal.grown_by(older.slots()).block_count() > @superblock.journal.block_count()
  fits = if grows { @can_commit(older.slots()) } else { @space.free_count > 0 }
  fits and not @has_way_out(edit device, none)
}
