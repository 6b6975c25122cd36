// The one path by which every change is written, committed, and started again if it has to be.

part of ledger

// A name, and the entry that it's given.
data Named { name: Str, entry: Entry }

// What one commit does to the records.
data Update {
  vacated: Named? = none,  // The name that a rename leaves.
  named: Named? = none,
  older: Superseded? = none,  // A version that joins the history, or changes there.
  removed: [Superseded] = [],
}

fn Update.events(self) -> List<Event> {
  claim @is_listed_in(result)

  var events = @removed.map(version => Event.remove(version.id()))
  if @older is some(version) { events.push(:put(version)) }
  events
}

// A new version's update depends on where its blocks are written, so each attempt works it out.
type Change = add(NewVersion) | update(Update)

// What a change has written. Nothing leads to it until the change is committed.
data Roots { directory: Directory, journal: Journal }

// How a change comes by its room.
type Preparation =
  | thin(Need)
  | pin_newest
  | pin_older(Record, Bool)       // The version as it is, and the pin that it's to have.
  | delete([Superseded], Record)  // The file's older versions, and its newest.

// Makes room for a change and commits it, or else refuses it. Returns what it thinned.
fn Ledger.carry_out(
  edit self,
  edit device: any Device,
  change: Change,
  preparation: Preparation,
) -> ignorable List<Version> {
  proved require @accepts(change)
  proved require if preparation is :thin(_) and change is :update(update) {
    update.older is none and update.removed.is_empty()
  }

  claim if succeeds { @has_entries_from(old self, change) }
  claim @has_entries_from(old self, change) or identical(@catalog, old @catalog)
  claim if fails problem and problem.is_refusal() { @is_unchanged_from(old self) }
  claim if preparation is :thin(need) {
    @history.is_thinned_from(old @history, need.spared)
      and (change is :add(_) or @history.is_only_thinned_from(old @history, need.spared))
  } else {
    fails or @has_history_from(old self, change)
  }

  var thinning = Thinning {}

  // This ends, since it only goes round again after another dead block has been put out of use.
  loop {
    invariant if preparation is :thin(need) {
      @has_only_thinned(old self, need.spared, thinning)
    } else {
      @is_unchanged_from(old self)
    }

    match preparation {
      :thin(need) => @make_room(edit device, need, edit thinning, proof_only(old self))
      :pin_newest => if not @can_write_records(0) { fail Problem.full }
      :pin_older(older, is_pinned) => @probe_and_check_pin(edit device, older, is_pinned)
      :delete(older, newest) => @release_or_refuse(edit device, older, newest)
    }

    if @try_commit(edit device, change) { return thinning.taken }
  }
}

// Returns false if it met dead blocks instead. All that it wrote or released is then taken back.
fn Ledger.try_commit(edit self, edit device: any Device, change: Change) -> Bool {
  proved require @accepts(change)

  // Even if it fails, each of the records has all of the change or none of it.
  claim @has_entries_from(old self, change)
      or ((fails or not result) and identical(@catalog, old @catalog)) by {
    cases change
  }

  claim @has_history_from(old self, change)
      or ((fails or not result) and identical(@history, old @history)) by {
    cases change
  }

  claim if succeeds and not result { @is_taken_back_to(old self) }
  claim if fails problem { not problem.is_refusal() }

  (update, events, roots) = @space.attempt(edit device, (edit disk, edit space) => {
    planned = match change {
      // allow(slow-guard): counting the draft's blocks costs far less than checksumming them did.
      :add(version) => version.update(@catalog, version.draft.write(edit disk, edit space))
      :update(given) => given
    }

    directory = planned.write_entries(edit disk, edit space, @superblock.directory)
    listed = planned.events()
    recorded = @superblock.journal.record(edit disk, edit space, @history, listed)
    (planned, listed, Roots { directory, journal: recorded })
  }) else return false

  @commit(edit device, update, events, roots)
  true
}

fn Update.write_entries(
  self,
  edit device: any Device,
  edit space: Space,
  current: Directory,
) -> Directory {
  claim space.has_only_added_since(old space)
  claim if fails Problem(problem) { not problem.is_refusal() }

  var directory = current
  for each in [@vacated, @named] {
    if each is some(named) {
      directory = directory.put(edit device, edit space, named.name, named.entry.bytes())
    }
  }

  directory
}

fn Ledger.commit(
  edit self,
  edit device: any Device,
  update: Update,
  events: [Event],
  roots: Roots,
) {
  proved require @accepts_update(update) and update.is_listed_in(events)

  claim update.explains_catalog(old @catalog, @catalog)
    and update.explains_history(old @history, @history)
  claim if fails problem { not problem.is_refusal() }

  // No block is freed until the superblock that doesn't need it has been written.
  claim if fails { @space.keeps_blocks_of(old @space) }
  claim if succeeds {
    every address: u32 { @space.releases(address) == 0 }
  }

  if update.vacated is some(vacated) { @catalog.put(vacated.name, vacated.entry) }
  if update.named is some(named) { @catalog.put(named.name, named.entry) }
  @history.apply_all(events)
  @superblock = @superblock.commit(edit device, roots.directory, roots.journal)
  @space.settle()
}
