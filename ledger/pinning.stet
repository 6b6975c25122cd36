// Sets and clears pins.

part of ledger

pub fn Ledger.set_pinned(
  edit self,
  edit device: any Device,
  name: Str,
  number: Int,
  is_pinned: Bool,
) {
  // It sets that one pin, and changes nothing else about any version.
  claim if succeeds {
    (old self).record(name, number) is some(was)
      and @record(name, number) == Record { ..was, is_pinned }
      and every other: Text {
        every n: Int {
          (other == name and n == number) or @record(other, n) == (old self).record(other, n)
        }
      }
  }

  var newest = @newest(edit device, name) else fail Problem.no_such_file
  if number == newest.record.number {
    newest.record.is_pinned = is_pinned
    loop {
      invariant @is_unchanged_from(old self)

      if not @can_write_records(0) { fail Problem.full }
      if @try_entry(edit device, name, :live(newest), []) { return }
    }
  } else {
    older = @history.get((newest.record.file, number)) else fail Problem.no_such_version
    changed = Superseded { ..older, record: Record { ..older.record, is_pinned } }
    loop {
      invariant @is_unchanged_from(old self)

      @find_dead(edit device)
      impact = @impact_of_pinning(older.record, is_pinned)
      if not impact.fits or @endangers_way_out(edit device, impact) { fail Problem.full }
      if @try_events(edit device, [:put(changed)]) { return }
    }
  }
}
