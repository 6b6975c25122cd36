// The versions that a later save has replaced, and the order in which thinning takes them. A name's
// newest version is in the directory and never here, which keeps it out of thinning's reach.

import sorted { SortedMap }
import ./layout/record { Record }

// A file, and a version number under it.
pub type VersionId = (u32, Int)

pub data Superseded { record: Record, lifetime: Duration }

// A version's lifetime runs from its save to the next, or is zero if the clock went backward.
pub fn Superseded.new(record: Record, replaced_at: Moment) -> Superseded {
  claim result.record == record
  claim result.lifetime.micros() == max(replaced_at.micros() - record.saved_at.micros(), 0)

  Superseded { record, lifetime: max(replaced_at - record.saved_at, 0s) }
}

pub fn Superseded.id(self) -> VersionId { (@record.file, @record.number) }

// Thinning takes the least rank first: the shortest-lived, and of those the earliest saved.
type Rank = (Duration, Moment, VersionId)

fn Superseded.rank(self) -> Rank { (@lifetime, @record.saved_at, @id()) }

// `put` adds a version, or replaces the one with its id.
pub type Event = put(Superseded) | remove(VersionId)

pub spec fn Event.id(self) -> VersionId {
  match self {
    :put(version) => version.id()
    :remove(id) => id
  }
}

pub type History { versions: SortedMap<VersionId, Superseded>, queue: SortedMap<Rank, ()> }
  claim @versions.is_valid() and @queue.is_valid()
  claim every entry in @versions.entries() { entry.key == entry.value.id() }

  // The queue has the rank of every version that isn't pinned, and nothing else.
  claim every entry in @versions.entries() {
    entry.value.record.is_pinned or @queue.has(entry.value.rank())
  }

  claim every entry in @queue.entries() {
    @versions.get(entry.key.2) is some(version)
      and version.rank() == entry.key
      and not version.record.is_pinned
  }

pub fn History.new() -> History {
  claim every id: VersionId { result.get(id) is none }

  History { versions: SortedMap.new(), queue: SortedMap.new() }
}

pub fn History.count(self) -> Size { @versions.size }

pub fn History.get(self, id: VersionId) -> Superseded? {
  claim if result is some(version) { version.id() == id }

  @versions.get(id)
}

pub fn History.all(self) -> List<Superseded> {
  claim every id: VersionId {
    if @get(id) is some(version) { result.has(version) }
  }

  @versions.values()
}

// Returns one file's versions, oldest first.
pub fn History.of_file(self, file: u32) -> List<Superseded> {
  @versions.iter().at_least((file, 0)).at_most((file, Int.max_value())).map((_, version) => version)
}

pub fn History.apply(edit self, event: Event) {
  // An event changes the one version that it names.
  claim every id: VersionId {
    match event {
      :put(version) if version.id() == id => @get(id) == version
      :remove(removed) if removed == id => @get(id) is none
      else => @get(id) == (old self).get(id)
    }
  }

  replaced = match event {
    :put(version) => @versions.put(version.id(), version)
    :remove(id) => @versions.remove(id)
  }

  if replaced is some(version) { _ = @queue.remove(version.rank()) }
  if event is :put(version) and not version.record.is_pinned { _ = @queue.put(version.rank(), ()) }
}

// Each version is as one of the events left it, or as it was if none of them names it.
pub spec fn History.is_after(self, earlier: History, events: [Event]) -> Bool {
  every id: VersionId {
    match @get(id) {
      some(version) => events.has(:put(version))
      none => events.has(:remove(id))
    } or (@get(id) == earlier.get(id) and every event in events { event.id() != id })
  }
}

// Offers versions to `makes_room` in thinning order, until it returns true. Returns all that were
// offered, or none if they ran out first.
pub fn History.choose_for_thinning<E>(
  self,
  makes_room: fn(Superseded) -> Bool fails E,
) -> List<Superseded>? fails E {
  // Only versions in the history are chosen, and never a pinned one.
  claim if succeeds and result is some(taken) {
    every version in taken {
      @get(version.id()) == version and not version.record.is_pinned
    }
  }

  // No version is taken while a shorter-lived one could have gone in its place.
  claim if succeeds and result is some(taken) {
    every i in 0..taken.size {
      every id: VersionId {
        if @get(id) is some(other)
            and not other.record.is_pinned
            and other.lifetime < taken[i].lifetime {
          taken[..i].has(other)
        }
      }
    }
  }

  var chosen = List<Superseded>()
  for entry in @queue.iter() {
    invariant chosen.size <= @queue.entries().size
      and _rest.entries() == @queue.entries()[chosen.size..]
    invariant every i in 0..chosen.size { @get(@queue.entries()[i].key.2) == chosen[i] }

    version = @get(entry.key.2) else panic("the queue only ranks versions that exist")
    chosen.push(version)
    if makes_room(version) { return chosen }
  }

  none
}
