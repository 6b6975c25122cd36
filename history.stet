// The versions that a later save has replaced, and the order in which thinning takes them. A name's
// newest version is in the directory and never here, which keeps it out of thinning's reach.

import sorted { SortedMap }
import ./layout/record { Record, VersionId }

pub data Superseded { record: Record, lifetime: Duration }

pub fn Superseded.id(self) -> VersionId { @record.id() }

// Thinning takes the least rank first: the shortest-lived, and of those the earliest saved.
type Rank = (Duration, Moment, VersionId)

fn Superseded.rank(self) -> Rank { (@lifetime, @record.saved_at, @id()) }

// `put` adds a version, or replaces the one with its id.
pub type Event = put(Superseded) | remove(VersionId)

pub fn Event.id(self) -> VersionId {
  match self {
    :put(version) => version.id()
    :remove(id) => id
  }
}

// How many of the journal's slots an event takes.
pub fn Event.slots(self) -> Size {
  if self is :put(version) { version.record.slots() } else { 1 }
}

pub type History {
  pub readonly slots: Size = 0,  // How many of the journal's slots its versions take.
  versions: SortedMap<VersionId, Superseded>,
  queue: SortedMap<Rank, ()>,
}
  claim @slots == @versions.entries().sum(entry => entry.value.record.slots())
  claim @versions.is_valid() and @queue.is_valid()
  claim every entry in @versions.entries() { entry.key == entry.value.id() }

  // The queue has the rank of every version that isn't pinned, and nothing else.
  claim every entry in @versions.entries() {
    entry.value.record.is_pinned or @queue.has(entry.value.rank())
  }

  claim every entry in @queue.entries() {
    @versions.get(entry.key.2) is some(version)
      and version.rank() == entry.key
      and not version.record.is_pinned
  }

pub fn History.new() -> History {
  claim every id: VersionId { result.get(id) is none }

  History { versions: SortedMap.new(), queue: SortedMap.new() }
}

pub fn History.get(self, id: VersionId) -> Superseded? {
  claim if result is some(version) { version.id() == id }

  @versions.get(id)
}

pub fn History.all(self) -> List<Superseded> {
  claim every id: VersionId {
    if @get(id) is some(version) { result.has(version) }
  }

  @versions.values()
}

// Returns one file's versions, oldest first.
pub fn History.of_file(self, file: u32) -> List<Superseded> {
  claim every version in result {
    version.record.file == file and @get(version.id()) == version
  }

  claim every number: Int {
    if @get((file, number)) is some(version) { result.has(version) }
  }

  own = @versions.iter().at_least((file, 0)).at_most((file, Int.max_value()))
  prove every entry in @versions.entries() { entry.key.0 != file or own.entries().has(entry) }
  found = own.map((_, version) => version)
  prove found == own.entries().map(entry => entry.value)
  prove every entry in own.entries() { found.has(entry.value) }
  found
}

// Returns the lowest number of one file's versions, if it has any here.
pub fn History.oldest_number(self, file: u32) -> Int? {
  claim if result is some(oldest) { @get((file, oldest)) is not none }
  claim every number: Int {
    if @get((file, number)) is not none { result is some(oldest) and oldest <= number }
  }

  var rest = @versions.iter().at_least((file, 0))
  (found_file, number) = (try rest.next()).key
  if found_file == file { number } else { none }
}

pub fn History.apply(edit self, event: Event) {
  // An event changes the one version that it names.
  claim every id: VersionId {
    match event {
      :put(version) if version.id() == id => @get(id) == version
      :remove(removed) if removed == id => @get(id) is none
      else => @get(id) == (old self).get(id)
    }
  }

  replaced = match event {
    :put(version) => @versions.put(version.id(), version)
    :remove(id) => @versions.remove(id)
  }

  if replaced is some(version) {
    _ = @queue.remove(version.rank())
    @slots -= version.record.slots()
  }

  if event is :put(version) {
    if not version.record.is_pinned { _ = @queue.put(version.rank(), ()) }
    @slots += version.record.slots()
  }
}

pub fn History.apply_all(edit self, events: [Event]) {
  claim @is_after(old self, events)

  for event in events { @apply(event) }
}

// What `slots` would be after some events, which each name a different version.
pub fn History.slots_after(self, events: [Event]) -> Size {
  added = events.sum(event => if event is :put(_) { event.slots() } else { 0 })
  @slots + added - events.sum(event => @get(event.id())?.record.slots() else 0)
}

// Each version is as one of the events left it, or as it was if none of them names it.
pub spec fn History.is_after(self, earlier: History, events: [Event]) -> Bool {
  every id: VersionId {
    match @get(id) {
      some(version) => events.has(:put(version))
      none => events.has(:remove(id))
    } or (@get(id) == earlier.get(id) and every event in events { event.id() != id })
  }
}

// Returns the version that thinning takes after `previous`, or the first if that's none. `spared`
// is the source of the restore that needs the room.
pub fn History.next_to_thin(self, previous: Superseded?, spared: VersionId?) -> Superseded? {
  claim if result is some(next) { @is_eligible(next, spared) and next.goes_after(previous) }

  // It passes over no eligible version.
  claim every id: VersionId {
    if @get(id) is some(other) and @is_eligible(other, spared) and other.goes_after(previous) {
      result is some(next) and (other == next or other.goes_after(next))
    }
  }

  first = try @next_unpinned(previous)
  if first.id() == spared { @next_unpinned(first) } else { first }
}

fn History.next_unpinned(self, previous: Superseded?) -> Superseded? {
  claim if result is some(next) { @is_eligible(next, none) and next.goes_after(previous) }
  claim every id: VersionId {
    if @get(id) is some(other) and not other.record.is_pinned and other.goes_after(previous) {
      result is some(next) and (other == next or other.goes_after(next))
    }
  }

  var rest = @queue.iter()
  if previous is some(version) { rest = rest.greater_than(version.rank()) }
  (_, _, id) = (try rest.next()).key
  @get(id) else panic("the queue only ranks versions that exist")
}

pub spec fn History.is_eligible(self, version: Superseded, spared: VersionId?) -> Bool {
  @get(version.id()) == version and not version.record.is_pinned and version.id() != spared
}

// The order of thinning, as SPEC.md and NOTES.md give it.
pub spec fn Superseded.goes_after(self, previous: Superseded?) -> Bool {
  other = previous else return true
  if @lifetime != other.lifetime { return @lifetime > other.lifetime }
  if @record.saved_at != other.record.saved_at { return @record.saved_at > other.record.saved_at }
  if @record.file != other.record.file { return @record.file > other.record.file }
  @record.number > other.record.number
}

// These are the eligible versions that go no later than the last of them.
pub spec fn History.starts_thinning_with(self, chosen: [Superseded], spared: VersionId?) -> Bool {
  every version in chosen {
    @is_eligible(version, spared) and not version.goes_after(chosen.last())
  }
    and every id: VersionId {
      if @get(id) is some(other) and @is_eligible(other, spared) {
        chosen.has(other) or other.goes_after(chosen.last())
      }
    }
}

// Each of the earlier versions is just as it was, or else it's gone, it wasn't pinned or spared,
// and every eligible one that's left comes later in the order of thinning.
pub spec fn History.is_thinned_from(self, earlier: History, spared: VersionId?) -> Bool {
  every id: VersionId {
    if earlier.get(id) is some(taken) and @get(id) != taken {
      @get(id) is none and earlier.is_eligible(taken, spared) and every other_id: VersionId {
        if earlier.get(other_id) is some(kept) and @is_eligible(kept, spared) {
          kept.goes_after(taken)
        }
      }
    }
  }
}

// It has been thinned, and has gained nothing.
pub spec fn History.is_only_thinned_from(self, earlier: History, spared: VersionId?) -> Bool {
  @is_thinned_from(earlier, spared)
    and every id: VersionId { @get(id) is none or @get(id) == earlier.get(id) }
}

// Thinning in two rounds keeps the same order as in one.
pub proof fn thinned_twice(first: History, second: History, third: History, spared: VersionId?) {
  require second.is_only_thinned_from(first, spared), third.is_only_thinned_from(second, spared)

  claim third.is_only_thinned_from(first, spared)
}
