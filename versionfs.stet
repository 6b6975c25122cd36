// A file system in which every save becomes a numbered version.
//
//     var volume = Volume.format(SimulatedDisk.new(1024))
//     volume.save("gear.dwg", "24 teeth", now)
//     volume.save("gear.dwg", "25 teeth", now + 1m)
//     newest = volume.read("gear.dwg")
//     first = volume.read("gear.dwg", 1)
//
// Every change is durable by the time its call returns.

pub module

import ./disk/device
import ./disk/simulated
import ./layout/blocks
import ./layout/content { Content }
import ./layout/directory { Directory }
import ./layout/entry { Entry }
import ./layout/journal { Journal }
import ./layout/record { Record }
import ./layout/space { Space }
import ./layout/superblock { Superblock }
import ./ledger { Ledger }
import ./problem
import ./version { describe }

pub const block_size = device.block_size
pub const max_name_size = directory.max_name_size
pub trait Device = device.Device
pub type DeviceFault = device.DeviceFault
pub type Origin = version.Origin
pub type Problem = problem.Problem
pub type Saved = ledger.Saved
pub type SimulatedDisk = simulated.SimulatedDisk
pub type Version = version.Version

// Apart from the superblock, a block is only written while it's free, to allocate it or to try it.
// It's only freed by a commit, or by taking back the attempt that allocated it.
claim never uses blocks.write except [
  Space.store_with_checksum,
  Space.find_dead,
  superblock.write_copy,
]

claim never uses Space.settle except [Ledger.commit, Space.attempt]

// A version's blocks are only given up by thinning or deleting it.
claim never uses Content.release except [Ledger.release_one, Ledger.release_or_refuse]

// A file system, which owns its device until it's unmounted.
pub unique type Volume<D: Device> {
  pub readonly device: D,
  state: State,
  dead: List<u32> = [],  // The dead blocks that the last ledger to be dropped knew of.
}
  // No call takes a name's numbers back.
  claim every pub method {
    if old @state is :loaded(earlier) and @state is :loaded(later) {
      every name: Text {
        later.catalog.last_number(name) >= earlier.catalog.last_number(name)
      }
    }
  }

  // No other call loses or alters a pinned version. A rename claims that it moves it.
  claim every pub method except [pin, unpin, rename] {
    if old @state is :loaded(earlier) and @state is :loaded(later) { later.keeps_pins_of(earlier) }
  }

// How much of the device is known. The ledger grows with the history, so it's only loaded by the
// first call that needs more than newest versions. A fault in such a call leaves nothing known.
type State = unknown | mounted(Directory) | loaded(Ledger)

// Makes an empty file system, in place of whatever the device held.
pub fn Volume.format(take device: D) -> Volume<D> fails Problem {
  var volume = Volume { device, state: :unknown }
  volume.state = :mounted(superblock.format(edit volume.device).directory)
  volume
}

// Opens an existing file system, which takes two reads. It only writes to mend a superblock.
pub fn Volume.mount(take device: D) -> Volume<D> fails Problem {
  var volume = Volume { device, state: :unknown }
  _ = volume.directory()
  volume
}

pub fn Volume.unmount(take self) -> D { @device }

// Stores bytes as the next version of a name, starting from 1. If space is short, it first thins
// the history of any file. If that wouldn't make enough room, it fails with `:full` and thins
// nothing. If dead blocks stop it after it has thinned, it fails with `:damaged`.
pub fn Volume.save(edit self, name: Str, bytes: [u8], now: Moment) -> ignorable Saved
    fails Problem {
  claim if succeeds {
    @state is :loaded(later) and later.catalog.last_number(name) == result.number
  }

  claim if succeeds and old @state is :loaded(earlier) {
    @state is :loaded(later)
      and later.has_saved(earlier, name, now, none, result.number)
      and later.history.is_thinned_from(earlier.history, none)
  }

  claim if fails :full and old @state is :loaded(earlier) {
    @state is :loaded(later) and later.is_unchanged_from(earlier)
  }

  @with_ledger((edit loaded, edit disk) => loaded.save(edit disk, name, bytes, now))
}

// Gives `target` its next version, which has the bytes of a version of `name`, and shares their
// blocks. That source is the newest if there's no number, and with no target it goes back under its
// own name. It thins as a save does, but never takes the source.
pub fn Volume.restore(
  edit self,
  name: Str,
  now: Moment,
  number: Int? = none,
  target: Str? = none,
) -> ignorable Saved fails Problem {
  claim if succeeds and old @state is :loaded(earlier) {
    @state is :loaded(later)
      and later.has_restored(
        earlier,
        name,
        number else earlier.catalog.last_number(name),
        target else name,
        now,
        result,
      )
  }

  claim if fails problem and problem.is_refusal() and old @state is :loaded(earlier) {
    @state is :loaded(later) and later.is_unchanged_from(earlier)
  }

  (source, _) = @find(name, number)
  target_name = target else name
  ledger.check_name(target_name)

  // Damage that's found here leaves the ledger loaded, as in a read. Loading it again would give
  // away the blocks under a damaged index, though the damage may pass.
  source.content.check_readable(edit @device)
  @with_ledger(
    (edit loaded, edit disk) => loaded.restore(edit disk, name, number, target_name, now)
  )
}

// Says what a version was restored from, or what the newest was if there's no number. A saved
// version has no origin, unless it's an unchanged save of one that has.
pub fn Volume.origin(edit self, name: Str, number: Int? = none) -> Origin? fails Problem {
  (found, _) = @find(name, number)
  (name_id, source_number) = try found.origin
  @with_ledger((edit loaded, edit _) => {
    source_name = loaded.catalog.name_of(name_id) else panic("a name is never forgotten")
    some(Origin { name: source_name, number: source_number })
  })
}

// Returns the bytes of a version, or of the newest if there's no number.
pub fn Volume.read(edit self, name: Str, number: Int? = none) -> List<u8> fails Problem {
  // Reading the newest version never loads the history.
  claim if number is none and old @state is not :loaded(_) { @state is not :loaded(_) }

  (found, _) = @find(name, number)
  found.content.read(edit @device, 0, found.content.size)
}

// Returns `size` bytes of a version from `offset` on, or fewer if it ends before that.
pub fn Volume.read_range(edit self, name: Str, number: Int, offset: Size, size: Size) -> List<u8>
    fails Problem {
  (found, _) = @find(name, number)
  end = min(offset + size, found.content.size)
  found.content.read(edit @device, min(offset, end), end)
}

// Describes a version, or the newest if there's no number.
pub fn Volume.version(edit self, name: Str, number: Int? = none) -> Version fails Problem {
  (found, lifetime) = @find(name, number)
  describe(name, found, lifetime)
}

// Describes the surviving versions of a name, oldest first.
pub fn Volume.versions(edit self, name: Str) -> List<Version> fails Problem {
  newest = @newest(name)
  older = @with_ledger((edit loaded, edit _) => loaded.history.of_file(newest.file))
  older.map(each => describe(name, each.record, each.lifetime)) + [describe(name, newest, none)]
}

// Protects a version from thinning. Pins aren't counted, so one `unpin` undoes any number.
pub fn Volume.pin(edit self, name: Str, number: Int) fails Problem {
  claim if succeeds {
    @state is :loaded(later) and later.record(name, number)?.is_pinned == true
  }

  @with_ledger((edit loaded, edit disk) => loaded.set_pinned(edit disk, name, number, true))
}

pub fn Volume.unpin(edit self, name: Str, number: Int) fails Problem {
  @with_ledger((edit loaded, edit disk) => loaded.set_pinned(edit disk, name, number, false))
}

// Removes every version of a name, unless one is pinned. If the name is saved again, its numbers
// carry on from where they stopped.
pub fn Volume.delete(edit self, name: Str) fails Problem {
  @with_ledger((edit loaded, edit disk) => loaded.delete(edit disk, name))
}

// Moves every surviving version of a file to a name that no file has now, and changes nothing else
// about them. It thins as a save does, and returns what it thinned under the names from before. It
// fails with `:numbers_used` if the new name's numbers would fall, or be given to a second drawing.
pub fn Volume.rename(edit self, name: Str, new_name: Str) -> ignorable List<Version> fails Problem {
  claim if succeeds and old @state is :loaded(earlier) {
    @state is :loaded(later) and later.has_renamed(earlier, name, new_name)
  }

  claim if fails problem and problem.is_refusal() and old @state is :loaded(earlier) {
    @state is :loaded(later) and later.is_unchanged_from(earlier)
  }

  @with_ledger((edit loaded, edit disk) => loaded.rename(edit disk, name, new_name))
}

// Lists the files, in byte order.
pub fn Volume.names(edit self) -> List<Text> fails Problem {
  var names = List<Text>()
  @directory().each(edit @device, Entry.decode, (name, found) => {
    if found is :live(_) { names.push(name) }
  })

  names
}

// How many blocks are left for saves. It's negative while the disk is short.
pub fn Volume.free_blocks(edit self) -> Int fails Problem {
  @with_ledger((edit loaded, edit _) => loaded.free_blocks())
}

// Returns a version's record, and its lifetime unless it's the newest.
fn Volume.find(edit self, name: Str, number: Int?) -> (Record, Duration?) {
  newest = @newest(name)
  wanted = number else newest.number
  if wanted == newest.number { return (newest, none) }

  found = @with_ledger((edit loaded, edit _) => loaded.history.get((newest.file, wanted)))
  older = found else fail Problem.no_such_version
  (older.record, older.lifetime)
}

fn Volume.newest(edit self, name: Str) -> Record {
  claim never uses Journal.chain

  current = @directory()
  entry.find_newest(edit @device, current, name)
}

fn Volume.directory(edit self) -> Directory {
  match @state {
    :loaded(loaded) => loaded.superblock.directory
    :mounted(current) => current
    :unknown => {
      current = superblock.load(edit @device).directory
      @state = :mounted(current)
      current
    }
  }
}

fn Volume.with_ledger<D: Device, R: Owned>(
  edit self,
  work: fn(edit Ledger, edit D) -> R fails Problem,
) -> R {
  var loaded = match replace(edit @state, :unknown) {
    :loaded(kept) => kept
    :mounted(_) | :unknown => Ledger.load(edit @device, @dead)
  }

  answer = work(edit loaded, edit @device) catch failure {
    if failure.is_refusal() { @state = :loaded(loaded) } else { @dead = loaded.dead_blocks() }
    fail failure
  }

  @state = :loaded(loaded)
  answer
}
