// What counting has to remember about index blocks that are damaged, or once were.

part of space

type DamagedIndexes {
  written_off: Set<u32> = Set(),
  second_checksums: Map<u32, u32> = Map(),  // For the blocks that `reconcile` has found.
}

fn DamagedIndexes.allows(self, pointer: Pointer) -> Bool {
  @second_checksums.get(pointer.address) == pointer.checksum
}

// A block starts afresh once it's been freed.
fn DamagedIndexes.forget(edit self, address: u32) {
  @written_off.swap_remove(address)
  @second_checksums.swap_remove(address)
}

// Notes that the pointers in a block aren't counted, since it's damaged or out of date. They
// mustn't be shared or released from then on, even if the block reads well later.
pub fn Space.write_off(edit self, address: u32) { @damaged.written_off.add(address) }

pub fn Space.is_written_off(self, address: u32) -> Bool { @damaged.written_off.has(address) }

// Lets `refer` accept a pointer that disagrees with the one that was counted, if both are right.
// That happens when a block under a damaged index is reused for the very same bytes, and the index,
// which has their legacy checksum, then reads well again.
pub fn Space.reconcile(edit self, edit device: any Device, pointer: Pointer) {
  usage = @usage.get(pointer.address) else return
  counted = Pointer { ..pointer, checksum: usage.checksum }
  if usage.references == 0 or counted == pointer { return }
  if blocks.is_sound(edit device, counted) and blocks.is_sound(edit device, pointer) {
    @damaged.second_checksums[pointer.address] = pointer.checksum
  }
}
