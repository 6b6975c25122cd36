// Moves a file to another name.

part of ledger

// The history knows a file by its id and not its name, so only the two entries change.
pub fn Ledger.rename(
  edit self,
  edit device: any Device,
  name: Str,
  new_name: Str,
) -> List<Version> {
  claim if succeeds { @has_renamed(old self, name, new_name) }
  claim @history.is_thinned_from(old @history, none)

  // It brings no number that the new name has reached, unless the file is coming straight back.
  claim if succeeds and (old @catalog).get(new_name) is some(former) {
    every number: Int {
      if @record(new_name, number) is some(moved) {
        number > former.last_number() or (former is :renamed(_) and former.file() == moved.file)
      }
    }
  }

  newest = @newest(edit device, name) else fail Problem.no_such_file
  check_name(new_name)
  if @newest(edit device, new_name) is not none { fail Problem.name_in_use }
  if @catalog.get(new_name) is some(former) {
    oldest_number = @history.oldest_number(newest.record.file) else newest.record.number
    if not former.has_numbers_for(newest.record, oldest_number) { fail Problem.numbers_used }

    // Either way that the numbers can fit, the name's last one doesn't fall.
    prove former.last_number() <= newest.record.number
  }

  moved = Entry.live(Newest { ..newest, name_id: @catalog.id_for(new_name) })
  @superblock.directory.check_height(edit device, new_name, moved.bytes())

  // The old entry shrinks, which takes the blocks that are held back. They aren't free again until
  // the commit, so the new one needs its own path, a split at each level and a new root.
  need = Need { blocks: 2 * @superblock.directory.height + 1, slots: 0, spared: none }
  var thinning = Thinning {}
  loop {
    invariant @has_only_thinned(old self, need.spared, thinning)

    @make_room(edit device, need, edit thinning, proof_only(old self))
    if @try_rename(edit device, name, new_name, newest) { return thinning.taken }
  }
}

// Both entries go in one commit, so a power cut leaves the file under just one name.
fn Ledger.try_rename(
  edit self,
  edit device: any Device,
  name: Str,
  new_name: Str,
  newest: Newest,
) -> Bool {
  proved require @catalog.get(name) == Entry.live(newest)
  proved require if @catalog.get(new_name) is some(former) {
    former is not :live(_) and former.last_number() <= newest.record.number
  }

  claim if succeeds and result { @catalog.has_moved(old @catalog, name, new_name) }
  claim if succeeds and not result { @is_taken_back_to(old self) }
  claim every id: VersionId { @history.get(id) == (old @history).get(id) }
  claim if fails problem { not problem.is_refusal() }

  left = Entry.renamed(newest.vacancy())
  moved = Entry.live(Newest { ..newest, name_id: @catalog.id_for(new_name) })
  directory = @space.attempt(edit device, (edit disk, edit space) => {
    halfway = @superblock.directory.put(edit disk, edit space, name, left.bytes())
    halfway.put(edit disk, edit space, new_name, moved.bytes())
  }) else return false

  @catalog.put(name, left)
  @catalog.put(new_name, moved)
  @commit(edit device, Roots { directory, journal: @superblock.journal }, [])
  true
}
