// Writes a change, and commits it.

part of ledger

// Commits an entry and some events, and returns false if it met dead blocks instead.
fn Ledger.try_entry(
  edit self,
  edit device: any Device,
  name: Str,
  value: Entry,
  events: [Event],
) -> Bool {
  proved require @catalog.accepts(name, value) and value is not :renamed(_)
  proved require every event in events { event is :remove(_) }

  claim if succeeds and result {
    @catalog.is_after(old @catalog, name, value) and @history.is_after(old @history, events)
  }

  claim if succeeds and not result { @is_taken_back_to(old self) }
  claim identical(@catalog, old @catalog) or @catalog.is_after(old @catalog, name, value)
  claim if fails problem { not problem.is_refusal() }

  roots = @space.attempt(edit device, (edit disk, edit space) => {
    directory = @superblock.directory.put(edit disk, edit space, name, value.bytes())
    Roots {
      directory,
      journal: @superblock.journal.record(edit disk, edit space, @history, events),
    }
  }) else return false

  @commit_entry(edit device, roots, name, value, events)
  true
}

// The same, for events alone.
fn Ledger.try_events(edit self, edit device: any Device, events: [Event]) -> Bool {
  proved require every event in events { event is :remove(_) or @catalog.is_superseded(event.id()) }

  claim identical(@catalog, old @catalog)
  claim @history.is_after(old @history, events)
    or ((fails or not result) and identical(@history, old @history))
  claim if succeeds and not result { @is_taken_back_to(old self) }
  claim if fails problem { not problem.is_refusal() }

  recorded = @space.attempt(edit device, (edit disk, edit space) => {
    @superblock.journal.record(edit disk, edit space, @history, events)
  }) else return false

  @commit(edit device, Roots { directory: @superblock.directory, journal: recorded }, events)
  true
}

// What a change has written. Nothing leads to it until the change is committed.
data Roots { directory: Directory, journal: Journal }

fn Ledger.commit_entry(
  edit self,
  edit device: any Device,
  roots: Roots,
  name: Str,
  value: Entry,
  events: [Event],
) {
  proved require @catalog.accepts(name, value) and value is not :renamed(_)
  proved require every event in events {
    event is :remove(_) or event.id() == (value.file(), value.last_number() - 1)
  }

  claim @catalog.is_after(old @catalog, name, value)
  claim @history.is_after(old @history, events)
  claim if fails problem { not problem.is_refusal() }

  @catalog.put(name, value)
  @commit(edit device, roots, events)
}

fn Ledger.commit(edit self, edit device: any Device, roots: Roots, events: [Event]) {
  proved require every event in events { event is :remove(_) or @catalog.is_superseded(event.id()) }

  claim identical(@catalog, old @catalog) and @history.is_after(old @history, events)
  claim if fails problem { not problem.is_refusal() }

  // No block is freed until the superblock that doesn't need it has been written.
  claim if fails { @space.keeps_blocks_of(old @space) }
  claim if succeeds {
    every address: u32 { @space.releases(address) == 0 }
  }

  @history.apply_all(events)
  @superblock = @superblock.commit(edit device, roots.directory, roots.journal)
  @space.settle()
}
