// Keeps a disk that's short able to thin its way out.
//
// The way out is an empty save that thinning could make room for. A pin, an unpin or a delete never
// thins, so it writes its records in the blocks that are held back. On a disk that's short, that
// could take the last blocks in which thinning can be recorded. A pin could also take a version
// that the thinning needs. Each of them works out its `Impact`, and one rule judges it.

part of ledger

data Impact {
  fits: Bool,  // Its own records can be written.

  // The journal could still be rewritten afterward. While that's so, any thinning can be recorded.
  leaves_rewrite_room: Bool,
  pinned: VersionId? = none,  // The version that it puts out of thinning's reach.
}

// The rule. A change has to leave room for a rewrite, unless there's no way out to lose. On a disk
// that's short, there also has to be a way out without the version that it pins.
fn Ledger.endangers_way_out(edit self, edit device: any Device, impact: Impact) -> Bool {
  claim if succeeds { @is_unchanged_from(old self) }
  claim @is_only_releasing_since(old self)
  claim if fails problem { not problem.is_refusal() }

  if not impact.leaves_rewrite_room { return @has_way_out(edit device, none) }
  impact.pinned is not none and @free_blocks() < 0 and not @has_way_out(edit device, impact.pinned)
}

// Whether there's a way out that doesn't take the `spared` version. This plans the thinning, and
// then takes its releases back.
fn Ledger.has_way_out(edit self, edit device: any Device, spared: VersionId?) -> Bool {
  claim if succeeds { @is_unchanged_from(old self) }
  claim @is_only_releasing_since(old self)
  claim if fails problem { not problem.is_refusal() }

  // The save has no data, but the version that it replaces goes in the journal.
  empty_save = Need { blocks: 0, slots: max_slots, spared }
  plan = @release_until_room(edit device, empty_save, none)
  @space.cancel_releases()
  @thins_enough(plan, empty_save)
}

// The impact of setting or clearing an older version's pin.
fn Ledger.impact_of_pinning(self, older: Record, is_pinned: Bool) -> Impact {
  if older.is_pinned and not is_pinned { return @impact_of_unpinning(older) }

  // This can't open a way out, so it never gets to use the last of the room.
  has_room = @spare_after_rewrite(@history.slots) >= 0
  pinned = if is_pinned { some(older.id()) } else { none }
  Impact { fits: has_room, leaves_rewrite_room: has_room, pinned }
}

// Freeing a version can open a way out, so it asks for less. Its rewrite needs no entry beside it.
fn Ledger.impact_of_unpinning(self, older: Record) -> Impact {
  if @space.free_count >= journal.blocks_for(@history.slots) {
    return Impact { fits: true, leaves_rewrite_room: true }
  }

  // If the journal grows, that has to leave the blocks that a delete would need.
  grows =
    @superblock.journal.grown_by(older.slots()).block_count() > @superblock.journal.block_count()
  fits = if grows { @can_write_records(older.slots()) } else { @space.free_count > 0 }
  Impact { fits, leaves_rewrite_room: false }
}

// The impact of deleting a file that has these older versions, without counting on the blocks that
// it frees. With no older versions, it leaves the journal alone.
fn Ledger.impact_of_deleting(self, older: [Superseded]) -> Impact {
  freed_slots = slots_of(older)
  Impact {
    fits: @can_write_records(older.size, freed_slots),
    leaves_rewrite_room: older.is_empty()
      or @spare_after_rewrite(@history.slots - freed_slots) >= 0,
  }
}

// Whether that delete leaves room for a rewrite after all, now that its blocks have been released.
fn Ledger.frees_rewrite_room(self, edit device: any Device, older: [Superseded]) -> Bool {
  gained = @space.surely_freeing(edit device) - journal.blocks_for(older.size)
  @spare_after_rewrite(@history.slots - slots_of(older)) + gained >= 0
}
