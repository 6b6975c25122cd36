// Counts the pointers to each block, and hands out the blocks that have none. The counts are only
// kept in memory, so a power cut can't leak a block.
//
// A block that's released isn't free until `settle`. Up to then the superblock on the device may
// still lead to it, so it mustn't be overwritten.
//
// A block that doesn't keep what's written to it is dead. It's given a reference that's never
// released, so it isn't handed out again.

import ../disk/device { Device, block_size }
import ../problem { Problem }
import ./blocks { Pointer, first_address }

data Usage { references: u32 = 0, releases: u32 = 0, checksum: u32 = 0 }

spec fn Usage.is_free(self) -> Bool { @references == 0 }

spec fn Usage.is_freeing(self) -> Bool { 0 < @releases and @releases == @references }

pub type Space {
  pub readonly free_count: Int,
  pub readonly freeing_count: Int = 0,  // How many more blocks `settle` would free.
  pub readonly dead: List<u32> = [],    // In the order that they were met.
  usage: List<Usage>,
  candidates: List<u32>,     // Every free block, among others that have since been referred to.
  released: List<u32> = [],  // The blocks that have releases.
  added: List<u32> = [],     // The pointers that have been counted since `attempt` began.
  alive: Set<u32> = Set(),   // The free blocks that `find_dead` has passed.
  written_off: Set<u32> = Set(),
  second_checksums: Map<u32, u32> = Map(),  // For the blocks that `reconcile` has found.
}
  claim @usage.size < 1 << 32
  claim every each in @usage { each.releases <= each.references }

  // The counts are exact. The superblock's copies have no references, but are never handed out.
  claim @free_count == @usage.count(each => each.is_free()) - min(@usage.size, first_address)
  claim @freeing_count == @usage.count(each => each.is_freeing())
  claim every address, each in @usage { address >= first_address or each.is_free() }

  // The lists miss no block that's free, and none that has releases.
  claim every address in @candidates { first_address <= address < @usage.size }
  claim every address in @released { first_address <= address < @usage.size }
  claim every address: u32 {
    if @usage.get(address) is some(each) {
      (address < first_address or not each.is_free() or @candidates.has(address))
        and (each.releases == 0 or @released.has(address))
    }
  }

  // Only `settle` lowers a count, so until then no block that was in use can be handed out. The
  // callers of `attempt` claim that it only takes back what they added.
  claim every method except [settle, attempt, take_back] { @keeps_blocks_of(old self) }

  // Whatever a change counts can be taken back.
  claim every method except [refer, settle, attempt, take_back] { @has_only_added_since(old self) }

pub spec fn Space.keeps_blocks_of(self, earlier: Space) -> Bool {
  every address: u32 { @references(address) >= earlier.references(address) }
}

pub spec fn Space.counts_more_than(self, earlier: Space, pointer: Pointer) -> Bool {
  @references(pointer.address) > earlier.references(pointer.address)
}

pub spec fn Space.has_references_of(self, earlier: Space) -> Bool {
  every address: u32 { @references(address) == earlier.references(address) }
}

// The counts are as they were, except for those of dead blocks.
pub spec fn Space.has_only_retired_since(self, earlier: Space) -> Bool {
  every address: u32 {
    @dead.has(address)
      or (not earlier.dead.has(address) and @references(address) == earlier.references(address))
  }
}

// The same would be so, if the pointers in `added` were taken back.
pub spec fn Space.has_only_added_since(self, earlier: Space) -> Bool {
  every address: u32 {
    @lasting(address) >= earlier.lasting(address)
      and (@dead.has(address)
        or (not earlier.dead.has(address) and @lasting(address) == earlier.lasting(address)))
  }
}

spec fn Space.lasting(self, address: u32) -> Int {
  @references(address) - @added.count(each => each == address)
}

// How many pointers to a block have been counted, including those whose release isn't settled.
pub spec fn Space.references(self, address: u32) -> Int { @usage.get(address)?.references else 0 }

// How many of those have been released.
pub spec fn Space.releases(self, address: u32) -> Int { @usage.get(address)?.releases else 0 }

// Returns the space of an empty device.
pub fn Space.new(block_count: u32) -> Space {
  claim result.free_count == max(block_count - first_address, 0)
  claim every address: u32 { result.references(address) == 0 }

  var candidates = List<u32>()
  for address in reverse first_address..block_count { candidates.push(address) }
  Space { free_count: candidates.size, usage: List.filled(block_count, Usage {}), candidates }
}

// Counts one more pointer to a block, and returns true if it's the first.
pub fn Space.refer(edit self, pointer: Pointer) -> ignorable Bool {
  // Reviving a block that's about to be freed would throw off `freeing_count`.
  require @released.is_empty()

  claim if succeeds { result == ((old self).references(pointer.address) == 0) }
  claim every other: u32 {
    added = if succeeds and other == pointer.address { 1 } else { 0 }
    @references(other) == (old self).references(other) + added
      and @releases(other) == (old self).releases(other)
  }

  address = pointer.address
  if not first_address <= address < @usage.size { fail Problem.damaged(address) }

  edit usage = @usage[address]
  is_first = usage.references == 0

  // Two pointers disagree if a block that was written off reads well at a later mount, after what
  // it led to was reused. Counting them as one could leave the real owner's other blocks uncounted.
  if is_first {
    usage.checksum = pointer.checksum
  } else if usage.checksum != pointer.checksum
      and @second_checksums.get(address) != pointer.checksum {
    fail Problem.damaged(address)
  }

  usage.references += 1
  if is_first { @free_count -= 1 }
  is_first
}

// Counts a pointer that's being written, to a block that's in use.
pub fn Space.share(edit self, pointer: Pointer) {
  @refer(pointer)
  @added.push(pointer.address)
}

// Lets `refer` accept a pointer that disagrees with the one that was counted, if both are right.
// That happens when a block under a damaged index is reused for the very same bytes, and the index,
// which has their legacy checksum, then reads well again.
pub fn Space.reconcile(edit self, edit device: any Device, pointer: Pointer) {
  usage = @usage.get(pointer.address) else return
  counted = Pointer { ..pointer, checksum: usage.checksum }
  if usage.references == 0 or counted == pointer { return }
  if blocks.is_sound(edit device, counted) and blocks.is_sound(edit device, pointer) {
    @second_checksums[pointer.address] = pointer.checksum
  }
}

// Gives up one pointer to a block, and returns true if it was the last.
pub fn Space.release(edit self, address: u32) -> ignorable Bool {
  claim result == (@releases(address) == @references(address))
  claim every other: u32 {
    added = if other == address { 1 } else { 0 }
    @references(other) == (old self).references(other)
      and @releases(other) == (old self).releases(other) + added
  }

  edit usage = @usage[address]
  if usage.releases == usage.references { panic("a block was released too often") }
  if usage.releases == 0 { @released.push(address) }

  usage.releases += 1
  is_last = usage.releases == usage.references
  if is_last { @freeing_count += 1 }
  is_last
}

// Makes the releases final.
pub fn Space.settle(edit self) {
  claim every address: u32 {
    @references(address) == (old self).references(address) - (old self).releases(address)
      and @releases(address) == 0
  }

  claim @free_count == old @free_count + old @freeing_count

  while @released.pop() is some(address) {
    invariant @usage.count(each => each.is_free()) + @usage.count(each => each.is_freeing())
      == old @usage.count(each => each.is_free()) + old @freeing_count
    invariant @usage.size == old @usage.size and every i, each in @usage {
      each.references - each.releases == (old @usage)[i].references - (old @usage)[i].releases
    }

    references = @usage[address].references - @usage[address].releases
    @usage[address] = Usage { references, checksum: @usage[address].checksum }
    if references == 0 {
      @candidates.push(address)
      @written_off.swap_remove(address)
      @second_checksums.swap_remove(address)
    }
  }

  @free_count += @freeing_count
  @freeing_count = 0
}

// Takes the releases back.
pub fn Space.cancel_releases(edit self) {
  claim every address: u32 {
    @references(address) == (old self).references(address) and @releases(address) == 0
  }

  claim @free_count == old @free_count

  while @released.pop() is some(address) { @usage[address].releases = 0 }
  @freeing_count = 0
}

// Notes that the pointers in a block aren't counted, since it's damaged or out of date. They
// mustn't be shared or released from then on, even if the block reads well later.
pub fn Space.write_off(edit self, address: u32) { @written_off.add(address) }

pub fn Space.is_written_off(self, address: u32) -> Bool { @written_off.has(address) }

// Picks a free block for contents with this checksum, and counts one pointer to it.
pub fn Space.allocate(edit self, checksum: u32) -> Pointer {
  require @free_count > 0, "a change began without the room that it needs"

  claim never panics

  // It never picks a superblock, a block that's in use, or one whose release isn't settled.
  claim result.address >= first_address and (old self).references(result.address) == 0
  claim every other: u32 {
    added = if other == result.address { 1 } else { 0 }
    @references(other) == (old self).references(other) + added
      and @releases(other) == (old self).releases(other)
  }

  claim @free_count == old @free_count - 1 and result.checksum == checksum

  // The count says that some block is free, and the loop can't get past that one.
  prove @usage[first_address..].count(each => each.is_free()) > 0

  while @candidates.pop() is some(address) {
    if @usage[address].references > 0 { continue }
    @usage[address] = Usage { references: 1, checksum }
    @free_count -= 1
    @added.push(address)
    @alive.swap_remove(address)
    return Pointer { address, checksum }
  }

  never
}

// Stops handing out a block that's known to be dead.
pub fn Space.retire(edit self, address: u32) {
  require address >= first_address

  claim @references(address) > 0 and @has_only_retired_since(old self)

  if @usage[address].references == 0 {
    @usage[address].references = 1
    @free_count -= 1
  }

  @dead.push(address)
}

// Retires free blocks that are dead, until `count` are known not to be, or none are left to try.
pub fn Space.find_dead(edit self, edit device: any Device, count: Int) {
  claim @has_only_retired_since(old self)
  claim every address: u32 { @releases(address) == (old self).releases(address) }

  for position in reverse 0..@candidates.size {
    if @alive.size >= count { return }
    address = @candidates[position]
    if @usage[address].references > 0 or @alive.has(address) { continue }
    if blocks.is_dead(edit device, address) { @retire(address) } else { @alive.add(address) }
  }
}

// How many of the blocks that `settle` would free can't be dead. This reads them all.
pub fn Space.surely_freeing(self, edit device: any Device) -> Int {
  claim if fails problem { not problem.is_refusal() }

  @released.count(address => {
    @usage[address].releases == @usage[address].references
      and not blocks.is_blank(edit device, address)
  })
}

// Writes a block to a free address that keeps it. It fails if dead blocks have used up the room.
pub fn Space.store(edit self, edit device: any Device, block: [u8]) -> Pointer {
  require block.size == block_size

  @store_with_checksum(edit device, block, blocks.checksum(block))
}

// The same, for a block whose checksum is already known.
pub fn Space.store_with_checksum(
  edit self,
  edit device: any Device,
  block: [u8],
  checksum: u32,
) -> Pointer {
  require block.size == block_size

  claim if succeeds {
    (old self).references(result.address) == 0 and @references(result.address) == 1
  }

  loop {
    if @free_count == 0 and @dead.last() is some(address) { fail Problem.damaged(address) }
    pointer = @allocate(checksum)
    if blocks.write(edit device, pointer.address, block) { return pointer }
    @dead.push(pointer.address)
    _ = @added.pop()
  }
}

// Writes a change's blocks. If it meets dead ones, there may not be the room that it was counting
// on. Its pointers and all releases are then taken back, and this returns none.
pub fn Space.attempt<D: Device, R>(
  edit self,
  edit device: D,
  write: fn(edit D, edit Space) -> R fails Problem,
) -> R? {
  known = @dead.size
  @added.clear()
  written = some(write(edit device, edit self)) catch problem {
    if problem is :damaged(address) and @dead[known..].has(address) { none } else { fail problem }
  }

  if @dead.size == known { return written }
  @take_back()
  none
}

fn Space.take_back(edit self) {
  claim @dead == old @dead
  claim every address: u32 {
    @references(address) == (old self).lasting(address) and @releases(address) == 0
  }

  @cancel_releases()
  added = @added.take()
  for position, address in added {
    invariant @dead == old @dead and every other: u32 {
      @references(other) == (old self).references(other)
        and @releases(other) == added[..position].count(each => each == other)
    }

    @release(address)
  }

  @settle()
}
