// Makes changes to a volume. The ledger is what has to be in memory for that: the catalog, the
// history, and which blocks are in use.
//
// Each change checks what it's been asked, and hands the rest to `carry_out`. That makes room,
// writes to free blocks and commits, and starts again if it meets dead blocks. If a change fails
// with anything but a refusal, the ledger may no longer match the device, and has to be dropped.

import ./catalog { Catalog }
import ./disk/device { Device }
import ./history { Event, History, Superseded, thinned_twice }
import ./layout/blocks { Pointer }
import ./layout/content { Content, Draft }
import ./layout/directory { Directory, max_name_size }
import ./layout/entry { Entry, Newest }
import ./layout/forecast { Forecast }
import ./layout/journal { Journal }
import ./layout/record { OriginId, Record, VersionId, max_slots }
import ./layout/space { Space }
import ./layout/superblock { Superblock }
import ./problem { Problem }
import ./version { Version, describe }

// Each of these is a change that a caller can ask for.
part ledger/saving, ledger/renaming, ledger/pinning, ledger/deleting

// These find room for a change, and take it to the device.
part ledger/room, ledger/thinning, ledger/way_out, ledger/committing

// These read the ledger from the device, and define the terms that its claims use.
part ledger/loading, ledger/rules

pub type Ledger {
  pub readonly superblock: Superblock,
  pub readonly catalog: Catalog,
  pub readonly history: History,
  space: Space,
}
  // The history, which is all that thinning can reach, never has a name's newest version.
  claim every id: VersionId { @history.get(id) is none or @catalog.is_superseded(id) }

  // A change that's refused, such as a save that can't fit, costs nothing.
  claim every pub method {
    if fails problem and problem.is_refusal() { @is_unchanged_from(old self) }
  }

  // No change takes a name's numbers back, whether it succeeds or fails.
  claim every method {
    every name: Text {
      @catalog.last_number(name) >= (old @catalog).last_number(name)
    }
  }

  // A name keeps its id, so an origin always gives the name that it did at first.
  claim every method {
    every name: Text {
      if (old @catalog).get(name) is some(known) {
        @catalog.get(name)?.name_id() == known.name_id()
      }
    }
  }

  // Nothing loses or alters a pinned version, until it's unpinned. A rename claims that it moves
  // it.
  claim every pub method except [set_pinned, rename] {
    if succeeds { @keeps_pins_of(old self) }
  }

  // Only a save or a restore can start a run, so a pin doesn't. A rename claims that it moves one.
  claim every pub method except [save, restore, rename] {
    every name: Text {
      if @catalog.get(name) is some(:live(newest)) {
        newest.run_started_at == (old @catalog).get(name)?.newest()?.run_started_at
      }
    }
  }

pub fn check_name(name: Str) {
  if not 1 <= name.size <= max_name_size { fail Problem.bad_name }
}

// Returns a name's newest version. Reading it from the directory finds any damage there before
// something is thinned, and checks that the device has what the next mount will need.
fn Ledger.newest(self, edit device: any Device, name: Str) -> Newest? {
  claim if succeeds { result == @catalog.get(name)?.newest() }

  found = @superblock.directory.find(edit device, name, Entry.decode)
  if found != @catalog.get(name) { fail Problem.damaged(@superblock.directory.root.address) }
  found?.newest()
}
