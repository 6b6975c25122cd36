// Removes a file, with all of its versions.

part of ledger

pub fn Ledger.delete(edit self, edit device: any Device, name: Str) {
  // It removes every version of that name, and none of any other.
  claim if succeeds {
    every other: Text {
      every number: Int {
        @record(other, number)
          == if other == name { none } else { (old self).record(other, number) }
      }
    }
  }

  newest = @newest(edit device, name) else fail Problem.no_such_file
  older = @history.of_file(newest.record.file)
  if newest.record.is_pinned or older.any(each => each.record.is_pinned) { fail Problem.pinned }

  events = older.map(version => Event.remove(version.id()))
  loop {
    invariant @is_unchanged_from(old self)

    @release_file(edit device, older, newest.record)
    if @try_entry(edit device, name, :deleted(newest.vacancy()), events) { return }
  }
}

// Releases all of a file's versions, unless the disk is too short to record that.
fn Ledger.release_file(edit self, edit device: any Device, older: [Superseded], newest: Record) {
  claim @is_only_releasing_since(old self)
  claim if fails problem and problem.is_refusal() { @is_unchanged_from(old self) }

  if not older.is_empty() { @find_dead(edit device) }
  if not @can_commit(older.size, slots_of(older)) { fail Problem.full }

  // If the way out needs the journal's room, the delete has to free enough for a rewrite.
  live_slots = @history.slots - slots_of(older)
  is_in_the_way =
    not older.is_empty() and not @can_rewrite(live_slots) and @has_way_out(edit device, none)

  for version in older { version.record.content.release(edit device, edit @space) }
  newest.content.release(edit device, edit @space)
  most_written = journal.blocks_for(older.size)
  if is_in_the_way
      and not @can_rewrite(live_slots, @space.surely_freeing(edit device) - most_written) {
    @space.cancel_releases()
    fail Problem.full
  }
}
