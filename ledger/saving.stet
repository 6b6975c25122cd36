// Saving and restoring, which both give a name its next version.

part of ledger

pub data Saved {
  number: Int,
  new_blocks: Int,  // The data and index blocks that couldn't be shared with the predecessor.
  thinned: List<Version>,  // What was removed to make room, shortest-lived first.
}

// The version that a restore copies.
data Source { name_id: u32, file: u32, number: Int }

fn Source.origin(self) -> OriginId { (@name_id, @number) }

fn Source.id(self) -> VersionId { (@file, @number) }

data NewVersion {
  name: Str,
  predecessor: Newest?,
  draft: Draft,
  now: Moment,
  source: Source? = none,
}

pub fn Ledger.save(
  edit self,
  edit device: any Device,
  name: Str,
  bytes: [u8],
  now: Moment,
) -> Saved {
  claim if succeeds { @has_saved(old self, name, now, none, result.number) }
  claim @history.is_thinned_from(old @history, none)

  check_name(name)
  predecessor = @newest(edit device, name)
  draft = Draft.new(edit device, @space, bytes, predecessor?.record.content else content.empty)
  @add_version(edit device, NewVersion { name, predecessor, draft, now })
}

// The caller has to have checked that the source can be read.
pub fn Ledger.restore(
  edit self,
  edit device: any Device,
  name: Str,
  number: Int?,
  target: Str,
  now: Moment,
) -> Saved {
  claim if succeeds {
    @has_restored(old self, name, number else (old @catalog).last_number(name), target, now, result)
  }

  Newest { name_id, record: newest, .. } = @newest(edit device, name) else fail Problem.no_such_file
  wanted = number else newest.number
  found = if wanted == newest.number {
    some(newest)
  } else {
    @history.get((newest.file, wanted))?.record
  }

  record = found else fail Problem.no_such_version
  check_name(target)
  record.content.check_counted(edit device, @space)

  predecessor = @newest(edit device, target)
  var shared = record.content
  if predecessor?.record.content is some(replaced)
      and replaced.has_bytes_of(edit device, @space, record.content) {
    shared = replaced
  }

  draft = Draft.sharing(shared)
  source = Source { name_id, file: record.file, number: wanted }
  @add_version(edit device, NewVersion { name: target, predecessor, draft, now, source })
}

// Makes room for a version, without thinning its source, and commits it.
fn Ledger.add_version(edit self, edit device: any Device, take version: NewVersion) -> Saved {
  proved require version.predecessor == @catalog.get(version.name)?.newest()

  claim if succeeds {
    @has_saved(old self, version.name, version.now, version.source?.origin(), result.number)
  }

  claim @history.is_thinned_from(old @history, version.source?.id())
  claim if fails problem and problem.is_refusal() { @is_unchanged_from(old self) }
  claim if succeeds and version.draft.shared_content() is some(shared) {
    result.new_blocks == 0 and @record(version.name, result.number)?.content == shared
  }

  entry_blocks = match version.longer_entry(@catalog) {
    some(longer) => @blocks_for_entry(edit device, longer) else fail Problem.full
    none => 0
  }

  (name, new_blocks) = (version.name, version.draft.new_blocks())
  need = Need {
    blocks: new_blocks + entry_blocks,
    slots: version.predecessor?.record.slots() else 0,
    spared: version.source?.id(),
  }

  thinned = @carry_out(edit device, :add(version), :thin(need))
  number = @catalog.get(name)?.last_number() else panic("a name is never forgotten")
  Saved { number, new_blocks, thinned }
}

// The name's entry, if the version's bytes turn out to be this content.
fn NewVersion.newest(self, catalog: Catalog, content: Content) -> Newest {
  catalog.next_version(@name, @now, content, @source?.origin())
}

// The version becomes its name's newest, and its predecessor goes in the history.
fn NewVersion.update(self, catalog: Catalog, content: Content) -> Update {
  from self

  next = @newest(catalog, content)
  older = @predecessor?.replaced_by(next.record)
  Update { named: Named { name: @name, entry: :live(next) }, older }
}

// Returns an entry of the size that the name's will be, if that's longer than it is now.
fn NewVersion.longer_entry(self, catalog: Catalog) -> Named? {
  from self

  replaced = @predecessor
    else return Named { name: @name, entry: :live(@newest(catalog, content.empty)) }

  // A file's entry only grows when a restore adds an origin, or an unchanged save adds the start of
  // its run. Neither has new blocks.
  entry = Entry.live(@newest(catalog, try @draft.shared_content()))
  if entry.bytes().size <= Entry.live(replaced).bytes().size { return none }
  Named { name: @name, entry }
}
