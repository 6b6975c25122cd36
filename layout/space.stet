// Counts the pointers to each block, and hands out the blocks that have none. The counts are only
// kept in memory, so a power cut can't leak a block.
//
// A block that's released isn't free until `settle`. Up to then the superblock on the device may
// still lead to it, so it mustn't be overwritten.

import ../disk/device { Device, block_size }
import ../problem { Problem }
import ./blocks { Pointer, first_address }

part space/writing, space/dead_blocks, space/damaged_indexes

data Usage { references: u32 = 0, releases: u32 = 0, checksum: u32 = 0 }

spec fn Usage.is_free(self) -> Bool { @references == 0 }

spec fn Usage.is_freeing(self) -> Bool { 0 < @releases and @releases == @references }

pub type Space {
  pub readonly free_count: Int,
  pub readonly freeing_count: Int = 0,  // How many more blocks `settle` would free.
  usage: List<Usage>,
  candidates: List<u32>,     // Every free block, among others that have since been referred to.
  released: List<u32> = [],  // The blocks that have releases.

  // Each of these belongs to one of the parts.
  added: List<u32> = [],  // The pointers that have been counted since `attempt` began.
  health: Health = Health {},
  damaged: DamagedIndexes = DamagedIndexes {},
}
  claim @usage.size < 1 << 32
  claim every each in @usage { each.releases <= each.references }

  // The counts are exact. The superblock's copies have no references, but are never handed out.
  claim @free_count == @usage.count(each => each.is_free()) - min(@usage.size, first_address)
  claim @freeing_count == @usage.count(each => each.is_freeing())
  claim every address, each in @usage { address >= first_address or each.is_free() }

  // The lists miss no block that's free, and none that has releases.
  claim every address in @candidates { first_address <= address < @usage.size }
  claim every address in @released { first_address <= address < @usage.size }
  claim every address: u32 {
    if @usage.get(address) is some(each) {
      (address < first_address or not each.is_free() or @candidates.has(address))
        and (each.releases == 0 or @released.has(address))
    }
  }

  // Only `settle` lowers a count, so until then no block that was in use can be handed out. The
  // callers of `attempt` claim that it only takes back what they added.
  claim every method except [settle, attempt, take_back] { @keeps_blocks_of(old self) }

  // Whatever a change counts can be taken back.
  claim every method except [refer, settle, attempt, take_back] { @has_only_added_since(old self) }

pub spec fn Space.keeps_blocks_of(self, earlier: Space) -> Bool {
  every address: u32 { @references(address) >= earlier.references(address) }
}

pub spec fn Space.counts_more_than(self, earlier: Space, pointer: Pointer) -> Bool {
  @references(pointer.address) > earlier.references(pointer.address)
}

pub spec fn Space.has_references_of(self, earlier: Space) -> Bool {
  every address: u32 { @references(address) == earlier.references(address) }
}

// How many pointers to a block have been counted, including those whose release isn't settled.
pub spec fn Space.references(self, address: u32) -> Int { @usage.get(address)?.references else 0 }

// How many of those have been released.
pub spec fn Space.releases(self, address: u32) -> Int { @usage.get(address)?.releases else 0 }

// Returns the space of an empty device.
pub fn Space.new(block_count: u32) -> Space {
  claim result.free_count == max(block_count - first_address, 0)
  claim every address: u32 { result.references(address) == 0 }

  var candidates = List<u32>()
  for address in reverse first_address..block_count { candidates.push(address) }
  Space { free_count: candidates.size, usage: List.filled(block_count, Usage {}), candidates }
}

// Counts one more pointer to a block, and returns true if it's the first.
pub fn Space.refer(edit self, pointer: Pointer) -> ignorable Bool {
  // Reviving a block that's about to be freed would throw off `freeing_count`.
  require @released.is_empty()

  claim if succeeds { result == ((old self).references(pointer.address) == 0) }
  claim every other: u32 {
    added = if succeeds and other == pointer.address { 1 } else { 0 }
    @references(other) == (old self).references(other) + added
      and @releases(other) == (old self).releases(other)
  }

  address = pointer.address
  if not first_address <= address < @usage.size { fail Problem.damaged(address) }

  edit usage = @usage[address]
  is_first = usage.references == 0

  // Two pointers disagree if a block that was written off reads well at a later mount, after what
  // it led to was reused. Counting them as one could leave the real owner's other blocks uncounted.
  if is_first {
    usage.checksum = pointer.checksum
  } else if usage.checksum != pointer.checksum and not @damaged.allows(pointer) {
    fail Problem.damaged(address)
  }

  usage.references += 1
  if is_first { @free_count -= 1 }
  is_first
}

// Gives up one pointer to a block, and returns true if it was the last.
pub fn Space.release(edit self, address: u32) -> ignorable Bool {
  claim result == (@releases(address) == @references(address))
  claim every other: u32 {
    added = if other == address { 1 } else { 0 }
    @references(other) == (old self).references(other)
      and @releases(other) == (old self).releases(other) + added
  }

  edit usage = @usage[address]
  if usage.releases == usage.references { panic("a block was released too often") }
  if usage.releases == 0 { @released.push(address) }

  usage.releases += 1
  is_last = usage.releases == usage.references
  if is_last { @freeing_count += 1 }
  is_last
}

// Makes the releases final.
pub fn Space.settle(edit self) {
  claim every address: u32 {
    @references(address) == (old self).references(address) - (old self).releases(address)
      and @releases(address) == 0
  }

  claim @free_count == old @free_count + old @freeing_count

  while @released.pop() is some(address) {
    invariant @usage.count(each => each.is_free()) + @usage.count(each => each.is_freeing())
      == old @usage.count(each => each.is_free()) + old @freeing_count
    invariant @usage.size == old @usage.size and every i, each in @usage {
      each.references - each.releases == (old @usage)[i].references - (old @usage)[i].releases
    }

    references = @usage[address].references - @usage[address].releases
    @usage[address] = Usage { references, checksum: @usage[address].checksum }
    if references == 0 {
      @candidates.push(address)
      @damaged.forget(address)
    }
  }

  @free_count += @freeing_count
  @freeing_count = 0
}

// Takes the releases back.
pub fn Space.cancel_releases(edit self) {
  claim every address: u32 {
    @references(address) == (old self).references(address) and @releases(address) == 0
  }

  claim @free_count == old @free_count

  while @released.pop() is some(address) { @usage[address].releases = 0 }
  @freeing_count = 0
}

// Returns the free block that `allocate` will pick, and leaves it at the end of the candidates.
fn Space.next_free(edit self) -> u32 {
  require @free_count > 0, "a change began without the room that it needs"

  claim never panics
  claim @is_next(result) and identical(self, Space { ..old self, candidates: @candidates })
  claim if old @candidates.last() is some(last) and (old self).is_next(last) { result == last }

  // The count says that some block is free, and the loop can't get past that one.
  prove @usage[first_address..].count(each => each.is_free()) > 0

  while @candidates.last() is some(address) {
    if @usage[address].references == 0 { return address }
    _ = @candidates.pop()
  }

  never
}

spec fn Space.is_next(self, address: u32) -> Bool {
  @candidates.last() == address and @references(address) == 0
}

// Picks a free block for contents with this checksum, and counts one pointer to it.
pub fn Space.allocate(edit self, checksum: u32) -> Pointer {
  require @free_count > 0, "a change began without the room that it needs"

  claim never panics

  // It never picks a superblock, a block that's in use, or one whose release isn't settled.
  claim result.address >= first_address and (old self).references(result.address) == 0
  claim every other: u32 {
    added = if other == result.address { 1 } else { 0 }
    @references(other) == (old self).references(other) + added
      and @releases(other) == (old self).releases(other)
  }

  claim @free_count == old @free_count - 1 and result.checksum == checksum
  claim every address: u32 {
    if (old self).is_next(address) { result.address == address }
  }

  address = @next_free()
  _ = @candidates.pop()
  @usage[address] = Usage { references: 1, checksum }
  @free_count -= 1
  @added.push(address)
  @health.alive.swap_remove(address)
  Pointer { address, checksum }
}
