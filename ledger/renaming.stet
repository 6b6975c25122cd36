// Moves a file to another name.

part of ledger

// The history knows a file by its id and not its name, so only the two entries change.
pub fn Ledger.rename(
  edit self,
  edit device: any Device,
  name: Str,
  new_name: Str,
) -> List<Version> {
  claim if succeeds { @has_renamed(old self, name, new_name) }
  claim @history.is_thinned_from(old @history, none)

  // It brings no number that the new name has reached, unless the file is coming straight back.
  claim if succeeds and (old @catalog).get(new_name) is some(former) {
    every number: Int {
      if @record(new_name, number) is some(moved) {
        number > former.last_number() or (former is :renamed(_) and former.file() == moved.file)
      }
    }
  }

  newest = @newest(edit device, name) else fail Problem.no_such_file
  check_name(new_name)
  if @newest(edit device, new_name) is not none { fail Problem.name_in_use }
  if @catalog.get(new_name) is some(former) {
    oldest_number = @history.oldest_number(newest.record.file) else newest.record.number
    if not former.has_numbers_for(newest.record, oldest_number) { fail Problem.numbers_used }

    // Either way that the numbers can fit, the name's last one doesn't fall.
    prove former.last_number() <= newest.record.number
  }

  vacated = Named { name, entry: :renamed(newest.vacancy()) }
  moved = Newest { ..newest, name_id: @catalog.id_for(new_name) }
  named = Named { name: new_name, entry: :live(moved) }
  blocks = @blocks_for_entry(edit device, named, is_rename: true) else fail Problem.full

  // Both entries go in one commit, so a power cut leaves the file under just one name.
  need = Need { blocks, slots: 0, spared: none }
  @carry_out(edit device, :update(Update { vacated, named }), :thin(need))
}
