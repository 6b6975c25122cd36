// Removes a file, with all of its versions.

part of ledger

pub fn Ledger.delete(edit self, edit device: any Device, name: Str) {
  // It removes every version of that name, and none of any other.
  claim if succeeds {
    every other: Text {
      every number: Int {
        @record(other, number)
          == if other == name { none } else { (old self).record(other, number) }
      }
    }
  }

  newest = @newest(edit device, name) else fail Problem.no_such_file
  older = @history.of_file(newest.record.file)
  if newest.record.is_pinned or older.any(each => each.record.is_pinned) { fail Problem.pinned }

  named = Named { name, entry: :deleted(newest.vacancy()) }
  @carry_out(edit device, :update(Update { named, removed: older }), :delete(older, newest.record))
}

// Releases all of a file's versions, or fails as full if the disk is too short for their delete.
fn Ledger.release_or_refuse(
  edit self,
  edit device: any Device,
  older: [Superseded],
  newest: Record,
) {
  claim @is_only_releasing_since(old self)
  claim if fails problem and problem.is_refusal() { @is_unchanged_from(old self) }

  if not older.is_empty() { @find_dead(edit device) }
  impact = @impact_of_deleting(older)
  if not impact.fits { fail Problem.full }

  // This has to be asked before the releases, since it takes back all that there are.
  is_risky = @endangers_way_out(edit device, impact)
  for version in older { version.record.content.release(edit device, edit @space) }
  newest.content.release(edit device, edit @space)
  if is_risky and not @frees_rewrite_room(edit device, older) {
    @space.cancel_releases()
    fail Problem.full
  }
}
