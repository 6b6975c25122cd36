// Saving and restoring, which both give a name its next version.

part of ledger

pub data Saved {
  number: Int,
  new_blocks: Int,  // The data and index blocks that couldn't be shared with the predecessor.
  thinned: List<Version>,  // What was removed to make room, shortest-lived first.
}

pub fn Ledger.save(
  edit self,
  edit device: any Device,
  name: Str,
  bytes: [u8],
  now: Moment,
) -> Saved {
  claim if succeeds { @has_saved(old self, name, now, none, result.number) }
  claim @history.is_thinned_from(old @history, none)

  check_name(name)
  predecessor = @newest(edit device, name)
  draft = Draft.new(edit device, @space, bytes, predecessor?.record.content else content.empty)
  @add_version(edit device, name, predecessor, draft, now, none, none)
}

// The caller has to have checked that the source can be read.
pub fn Ledger.restore(
  edit self,
  edit device: any Device,
  name: Str,
  number: Int?,
  target: Str,
  now: Moment,
) -> Saved {
  claim if succeeds {
    @has_restored(old self, name, number else (old @catalog).last_number(name), target, now, result)
  }

  Newest { name_id, record: newest, .. } = @newest(edit device, name) else fail Problem.no_such_file
  wanted = number else newest.number
  found = if wanted == newest.number {
    some(newest)
  } else {
    @history.get((newest.file, wanted))?.record
  }

  source = found else fail Problem.no_such_version
  check_name(target)
  source.content.check_counted(edit device, @space)

  predecessor = @newest(edit device, target)
  var shared = source.content
  if predecessor?.record.content is some(replaced)
      and replaced.has_bytes_of(edit device, @space, source.content) {
    shared = replaced
  }

  draft = Draft.sharing(shared)
  @add_version(edit device, target, predecessor, draft, now, (name_id, wanted), source.id())
}

// Makes room for a draft, and commits it as a name's next version. A restore gives its `source`,
// and has that version `spared` from thinning.
fn Ledger.add_version(
  edit self,
  edit device: any Device,
  name: Str,
  predecessor: Newest?,
  draft: Draft,
  now: Moment,
  source: OriginId?,
  spared: VersionId?,
) -> Saved {
  proved require predecessor == @catalog.get(name)?.newest()

  claim if succeeds { @has_saved(old self, name, now, source, result.number) }
  claim @history.is_thinned_from(old @history, spared)
  claim if fails problem and problem.is_refusal() { @is_unchanged_from(old self) }
  claim if succeeds and draft.shared_content() is some(shared) {
    result.new_blocks == 0 and @record(name, result.number)?.content == shared
  }

  entry_blocks = @room_for_entry(edit device, name, draft, now, source)
  need = Need {
    blocks: draft.new_blocks() + entry_blocks,
    slots: predecessor?.record.slots() else 0,
    spared,
  }

  var thinning = Thinning {}
  loop {
    invariant @has_only_thinned(old self, need.spared, thinning)

    @make_room(edit device, need, edit thinning, proof_only(old self))
    if @try_version(edit device, name, predecessor, draft, now, source) is some(number) {
      return Saved { number, new_blocks: draft.new_blocks(), thinned: thinning.taken }
    }
  }
}

// Returns the new version's number, or none if it met dead blocks.
fn Ledger.try_version(
  edit self,
  edit device: any Device,
  name: Str,
  predecessor: Newest?,
  draft: Draft,
  now: Moment,
  source: OriginId?,
) -> Int? {
  proved require predecessor == @catalog.get(name)?.newest()

  claim if fails problem { not problem.is_refusal() }
  claim if succeeds and result is none { @is_unchanged_from(old self) }
  claim every id: VersionId {
    @history.get(id) == (old @history).get(id) or id == predecessor?.record.id()
  }

  claim if succeeds and result is some(number) {
    @has_saved(old self, name, now, source, number)
      and if draft.shared_content() is some(shared) { @record(name, number)?.content == shared }
  }

  (newest, events, roots) = try @space.attempt(edit device, (edit disk, edit space) => {
    // allow(slow-guard): counting the draft's blocks costs far less than checksumming them did.
    next = @catalog.next_version(name, now, draft.write(edit disk, edit space), source)
    var puts = List<Event>()
    if predecessor is some(replaced) { puts.push(:put(replaced.replaced_by(next.record))) }
    directory = @superblock.directory.put(edit disk, edit space, name, Entry.live(next).bytes())
    recorded = @superblock.journal.record(edit disk, edit space, @history, puts)
    (next, puts, Roots { directory, journal: recorded })
  })

  @commit_entry(edit device, roots, name, :live(newest), events)
  newest.record.number
}

// How many more blocks the directory needs for a save, counting one that's held back for a new
// root.
fn Ledger.room_for_entry(
  self,
  edit device: any Device,
  name: Str,
  draft: Draft,
  now: Moment,
  source: OriginId?,
) -> Int {
  // The entry of a name that no file has now grows, and may split a node at each level.
  some(:live(replaced)) = @catalog.get(name) else {
    first = Entry.live(@catalog.next_version(name, now, content.empty, source))
    @superblock.directory.check_height(edit device, name, first.bytes())
    return @superblock.directory.height + 2
  }

  // Any other only grows when a restore adds an origin, or an unchanged save adds the start of its
  // run. Neither has new blocks.
  shared = draft.shared_content() else return 0
  value = Entry.live(@catalog.next_version(name, now, shared, source)).bytes()
  if value.size <= Entry.live(replaced).bytes().size { return 0 }

  @superblock.directory.check_height(edit device, name, value)
  growth = @superblock.directory.growth(edit device, name, value)
  growth.blocks + growth.levels
}
