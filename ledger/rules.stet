// The terms that the ledger's claims are written in. None of this runs.

part of ledger

// A surviving version, whether or not it's the newest.
pub spec fn Ledger.record(self, name: Str, number: Int) -> Record? {
  known = try @catalog.get(name)
  if known is :renamed(_) { return none }
  if known is :live(newest) and newest.record.number == number { return newest.record }
  @history.get((known.file(), number))?.record
}

pub spec fn Ledger.keeps_pins_of(self, earlier: Ledger) -> Bool {
  every name: Text {
    every number: Int {
      if earlier.record(name, number) is some(was) and was.is_pinned {
        @record(name, number) == was
      }
    }
  }
}

// The name has a new newest version, whose number is the one returned and is one more than its
// last. The version that it replaced is in the history, and other names keep their newest versions.
// The new version starts a run, unless it has the same content as the one that it replaced.
// Its origin is its source, if it has one. If not, it only has an origin that it carries on with a
// run.
pub spec fn Ledger.has_saved(
  self,
  earlier: Ledger,
  name: Str,
  now: Moment,
  source: OriginId?,
  number: Int,
) -> Bool {
  number == earlier.catalog.last_number(name) + 1
    and @catalog.get(name) is some(:live(newest))
    and newest.record.number == number
    and newest.record.saved_at == now
    and not newest.record.is_pinned
    and every other: Text {
      other == name or @catalog.get(other) == earlier.catalog.get(other)
    }
    and if earlier.catalog.get(name) is some(:live(replaced)) {
      @history.get((replaced.record.file, replaced.record.number)) is some(older)
        and older.record == replaced.record
        and newest.record.file == replaced.record.file
        and if newest.record.content == replaced.record.content {
          older.lifetime == 0s
            and newest.run_started_at == replaced.run_started_at
            and newest.record.origin == (source else replaced.record.origin)
        } else {
          older.lifetime.micros() == max(now.micros() - replaced.run_started_at.micros(), 0)
            and newest.run_started_at == now
            and newest.record.origin == source
        }
    } else {
      newest.run_started_at == now
        and newest.record.origin == source
        and if earlier.catalog.get(name) is some(:deleted(vacancy)) {
          newest.record.file == vacancy.file
        }
    }
}

// The target has a new version, as from a save that spared the source. The source is just as it
// was. The new version has its size, and either its very blocks or those of the version that it
// replaced.
pub spec fn Ledger.has_restored(
  self,
  earlier: Ledger,
  name: Str,
  number: Int,
  target: Str,
  now: Moment,
  saved: Saved,
) -> Bool {
  earlier.record(name, number) is some(source)
    and earlier.catalog.get(name) is some(known)
    and @has_saved(earlier, target, now, (known.name_id(), number), saved.number)
    and @history.is_thinned_from(earlier.history, (source.file, number))
    and @record(name, number) == source
    and saved.new_blocks == 0
    and @record(target, saved.number) is some(restored)
    and restored.content.size == source.content.size
    and (restored.content == source.content
      or restored.content == earlier.catalog.get(target)?.newest()?.record.content)
}

// The file has moved with its versions. Thinning is all that has happened to those, or to any
// other.
pub spec fn Ledger.has_renamed(self, earlier: Ledger, name: Str, new_name: Str) -> Bool {
  @catalog.has_moved(earlier.catalog, name, new_name)
    and @history.is_thinned_from(earlier.history, none)
    and @has_versions_of(earlier, name, new_name)
    and every other: Text {
      other == name or other == new_name or @has_versions_of(earlier, other, other)
    }
}

// `new_name` has just the versions that `name` had, less any unpinned ones that were thinned.
spec fn Ledger.has_versions_of(self, earlier: Ledger, name: Str, new_name: Str) -> Bool {
  every number: Int {
    @record(new_name, number) == earlier.record(name, number)
      or (@record(new_name, number) is none and earlier.record(name, number)?.is_pinned == false)
  }
}

// What a change has to have been checked for, before it's carried out.
spec fn Ledger.accepts(self, change: Change) -> Bool {
  match change {
    :add(version) => version.predecessor == @catalog.get(version.name)?.newest()
    :update(update) => @accepts_update(update)
  }
}

// A version only joins the history if it's been replaced, before or by this update.
spec fn Ledger.accepts_update(self, update: Update) -> Bool {
  older = update.older else return update.suits(@catalog)
  is_being_replaced = update.named?.entry is some(:live(next))
    and older.id() == (next.record.file, next.record.number - 1)

  update.suits(@catalog)
    and update.vacated is none
    and update.removed.is_empty()
    and (is_being_replaced or @catalog.is_superseded(older.id()))
}

// The catalog can take its entries. If there are two, a file is leaving its name for one that has
// no file, and whose last number doesn't then fall.
spec fn Update.suits(self, catalog: Catalog) -> Bool {
  named = @named else return @vacated is none
  vacated = @vacated else return catalog.accepts(named.name, named.entry)
  catalog.get(vacated.name) is some(:live(newest))
    and vacated.entry == Entry.renamed(newest.vacancy())
    and named.entry == Entry.live(Newest { ..newest, name_id: named.entry.name_id() })
    and if catalog.get(named.name) is some(former) {
      former is not :live(_)
        and former.name_id() == named.entry.name_id()
        and former.last_number() <= newest.record.number
    } else {
      catalog.name_of(named.entry.name_id()) is none
    }
}

// Its entries are all that has changed between the two.
spec fn Update.explains_catalog(self, earlier: Catalog, later: Catalog) -> Bool {
  named = @named else return identical(later, earlier)
  vacated = @vacated else return later.is_after(earlier, named.name, named.entry)
  later.has_moved(earlier, vacated.name, named.name)
    and later.get(named.name) == named.entry
    and every id: VersionId { later.is_superseded(id) or not earlier.is_superseded(id) }
}

// The names have the entries that a change gives them.
spec fn Ledger.has_entries_from(self, earlier: Ledger, change: Change) -> Bool {
  match change {
    :add(version) => {
      number = earlier.catalog.last_number(version.name) + 1
      @has_saved(earlier, version.name, version.now, version.source?.origin(), number)
        and if version.draft.shared_content() is some(shared) {
          @record(version.name, number)?.content == shared
        }
    }
    :update(update) => update.explains_catalog(earlier.catalog, @catalog)
  }
}

// The history differs only in the versions that a change names.
spec fn Ledger.has_history_from(self, earlier: Ledger, change: Change) -> Bool {
  match change {
    :add(version) => every id: VersionId {
      @history.get(id) == earlier.history.get(id) or id == version.predecessor?.record.id()
    }
    :update(update) => update.explains_history(earlier.history, @history)
  }
}

// Its versions are all that has changed between the two.
spec fn Update.explains_history(self, earlier: History, later: History) -> Bool {
  every id: VersionId {
    if id == @older?.id() {
      later.get(id) == @older
    } else if @removed.any(version => version.id() == id) {
      later.get(id) is none
    } else {
      later.get(id) == earlier.get(id)
    }
  }
}

// These events are just what it does to the history.
spec fn Update.is_listed_in(self, events: [Event]) -> Bool {
  every event in events {
    match event {
      :put(version) => version == @older
      :remove(id) => @removed.any(version => version.id() == id)
    }
  }
    and every version in @removed { events.has(:remove(version.id())) }
    and if @older is some(version) { events.has(:put(version)) }
}

// Nothing has changed, except for dead blocks, and releases that can still be taken back.
spec fn Ledger.is_only_releasing_since(self, earlier: Ledger) -> Bool {
  identical(@superblock, earlier.superblock)
    and identical(@catalog, earlier.catalog)
    and identical(@history, earlier.history)
    and @space.has_only_retired_since(earlier.space)
}

// The same, but with no releases at all.
spec fn Ledger.is_taken_back_to(self, earlier: Ledger) -> Bool {
  @is_only_releasing_since(earlier) and every address: u32 { @space.releases(address) == 0 }
}

// There's been no commit, and no release is left over that a later one would settle.
pub spec fn Ledger.is_unchanged_from(self, earlier: Ledger) -> Bool {
  @is_only_releasing_since(earlier)
    and every address: u32 { @space.releases(address) <= earlier.space.releases(address) }
}

// Nothing but thinning has happened, and not even that unless it says so.
spec fn Ledger.has_only_thinned(
  self,
  earlier: Ledger,
  spared: VersionId?,
  thinning: Thinning,
) -> Bool {
  identical(@catalog, earlier.catalog)
    and @history.is_only_thinned_from(earlier.history, spared)
    and (thinning.has_committed or @is_unchanged_from(earlier))
}
