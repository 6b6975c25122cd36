// Builds the ledger from what's on the device.

part of ledger

// Reads the directory, the journal and every index block. It only reads the files' data if their
// blocks don't add up. `dead` has the dead blocks that have been met since the mount.
pub fn Ledger.load(edit device: any Device, dead: [u32] = []) -> Ledger {
  current = superblock.load(edit device)
  var catalog = Catalog.new(), contents = List<Content>()
  directory_blocks = current.directory.each(edit device, Entry.decode, (name, found) => {
    if not catalog.accepts(name, found) { fail Problem.damaged(current.directory.root.address) }
    catalog.put(name, found)
    if found is :live(newest) { contents.push(newest.record.content) }
  })

  replayed = current.journal.replay(edit device)
  for version in replayed.all() {
    if not catalog.is_superseded(version.id()) {
      fail Problem.damaged(current.journal.last.address)
    }

    contents.push(version.record.content)
  }

  structure = directory_blocks + current.journal.chain(edit device)
  space = Space.new(device.block_count())
  var ledger = Ledger { superblock: current, catalog, history: replayed, space }
  adds_up = {
    count_references(edit device, edit ledger.space, structure, contents)
    ledger.free_blocks() >= 0
  } catch :damaged(_) {
    false
  }

  // The blocks under a damaged index count as free. If it reads well again, it may lead to blocks
  // that have since been reused or held back.
  if not adds_up {
    ledger.space = Space.new(device.block_count())
    content.write_off_stale_indexes(edit device, edit ledger.space, contents)
    count_references(edit device, edit ledger.space, structure, contents)
  }

  for address in dead { ledger.space.retire(address) }
  ledger
}

pub fn Ledger.dead_blocks(self) -> [u32] { @space.dead() }

fn count_references(
  edit device: any Device,
  edit space: Space,
  structure: [Pointer],
  contents: [Content],
) {
  for pointer in structure { space.refer(pointer) }
  for each in contents { each.refer(edit device, edit space) }
}
