// Sets and clears pins.

part of ledger

pub fn Ledger.set_pinned(
  edit self,
  edit device: any Device,
  name: Str,
  number: Int,
  is_pinned: Bool,
) {
  // It sets that one pin, and changes nothing else about any version.
  claim if succeeds {
    (old self).record(name, number) is some(was)
      and @record(name, number) == Record { ..was, is_pinned }
      and every other: Text {
        every n: Int {
          (other == name and n == number) or @record(other, n) == (old self).record(other, n)
        }
      }
  }

  var newest = @newest(edit device, name) else fail Problem.no_such_file
  if number == newest.record.number {
    newest.record.is_pinned = is_pinned
    update = Update { named: Named { name, entry: :live(newest) } }
    @carry_out(edit device, :update(update), :pin_newest)
  } else {
    older = @history.get((newest.record.file, number)) else fail Problem.no_such_version
    changed = Superseded { ..older, record: Record { ..older.record, is_pinned } }
    @carry_out(edit device, :update(Update { older: changed }), :pin_older(older.record, is_pinned))
  }
}

// Looks for dead blocks, and then fails as full if the disk is too short to give an older version
// this pin.
fn Ledger.probe_and_check_pin(edit self, edit device: any Device, older: Record, is_pinned: Bool) {
  claim @is_only_releasing_since(old self)
  claim if succeeds or (fails problem and problem.is_refusal()) { @is_unchanged_from(old self) }

  @find_dead(edit device)
  impact = @impact_of_pinning(older, is_pinned)
  if not impact.fits or @endangers_way_out(edit device, impact) { fail Problem.full }
}
