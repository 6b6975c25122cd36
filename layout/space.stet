// Counts the pointers to each block, and hands out the blocks that have none. The counts are only
// kept in memory, so a power cut can't leak a block.
//
// A block that's released isn't free until `settle`. Up to then the superblock on the device may
// still lead to it, so it mustn't be overwritten.

import ../disk/device { Device, block_size }
import ../problem { Problem }
import ./blocks { Pointer, first_address }

data Usage { references: u32 = 0, releases: u32 = 0, checksum: u32 = 0 }

pub type Space {
  pub readonly free_count: Int,
  pub readonly freeing_count: Int = 0,  // How many more blocks `settle` would free.
  usage: List<Usage>,
  candidates: List<u32>,     // Every free block, among others that have since been referred to.
  released: List<u32> = [],  // The blocks that have releases.
  written_off: Set<u32> = Set(),
}

// Returns the space of an empty device.
pub fn Space.new(block_count: u32) -> Space {
  var candidates = List<u32>()
  for address in reverse first_address..block_count { candidates.push(address) }
  Space { free_count: candidates.size, usage: List.filled(block_count, Usage {}), candidates }
}

// Counts one more pointer to a block, and returns true if it's the first.
pub fn Space.refer(edit self, pointer: Pointer) -> ignorable Bool {
  address = pointer.address
  if not first_address <= address < @usage.size { fail Problem.damaged(address) }

  edit usage = @usage[address]
  is_first = usage.references == 0

  // Two pointers disagree if a block that was written off reads well at a later mount, after what
  // it led to was reused. Counting them as one could leave the real owner's other blocks uncounted.
  if not is_first and usage.checksum != pointer.checksum { fail Problem.damaged(address) }

  usage.checksum = pointer.checksum
  usage.references += 1
  if is_first { @free_count -= 1 }
  is_first
}

// Gives up one pointer to a block, and returns true if it was the last.
pub fn Space.release(edit self, address: u32) -> ignorable Bool {
  edit usage = @usage[address]
  if usage.releases == usage.references { panic("a block was released too often") }
  if usage.releases == 0 { @released.push(address) }

  usage.releases += 1
  is_last = usage.releases == usage.references
  if is_last { @freeing_count += 1 }
  is_last
}

// Makes the releases final.
pub fn Space.settle(edit self) {
  while @released.pop() is some(address) {
    references = @usage[address].references - @usage[address].releases
    @usage[address] = Usage { references, checksum: @usage[address].checksum }
    if references == 0 {
      @candidates.push(address)
      @written_off.swap_remove(address)
    }
  }

  @free_count += @freeing_count
  @freeing_count = 0
}

// Takes the releases back.
pub fn Space.cancel_releases(edit self) {
  while @released.pop() is some(address) { @usage[address].releases = 0 }
  @freeing_count = 0
}

// Notes that a block is damaged, so that the pointers in it may not have been counted. They
// mustn't be shared or released from then on, even if the block reads well later.
pub fn Space.write_off(edit self, address: u32) { @written_off.add(address) }

pub fn Space.is_written_off(self, address: u32) -> Bool { @written_off.has(address) }

// Picks a free block for contents with this checksum, and counts one pointer to it.
pub fn Space.allocate(edit self, checksum: u32) -> Pointer {
  while @candidates.pop() is some(address) {
    if @usage[address].references > 0 { continue }
    @usage[address] = Usage { references: 1, checksum }
    @free_count -= 1
    return Pointer { address, checksum }
  }

  panic("a change began without the room that it needs")
}

// Writes a block to a free address.
pub fn Space.store(edit self, edit device: any Device, block: [u8]) -> Pointer {
  require block.size == block_size

  pointer = @allocate(blocks.checksum(block))
  blocks.write(edit device, pointer.address, block)
  pointer
}
