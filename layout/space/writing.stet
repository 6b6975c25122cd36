// Writes a change's blocks, in an attempt that's taken back if it meets dead ones.

part of space

// Dead blocks have used up the room that a change was counting on. Only `attempt` should see this.
pub data OutOfRoom { last_dead: u32 }

// If the attempt were taken back, the counts would be as they were, except for those of dead
// blocks.
pub spec fn Space.has_only_added_since(self, earlier: Space) -> Bool {
  every address: u32 {
    @references_if_taken_back(address) >= earlier.references_if_taken_back(address)
      and (@health.dead.has(address)
        or (not earlier.health.dead.has(address)
          and @references_if_taken_back(address) == earlier.references_if_taken_back(address)))
  }
}

// A block's count, leaving out the pointers that the current attempt has added.
spec fn Space.references_if_taken_back(self, address: u32) -> Int {
  @references(address) - @added.count(each => each == address)
}

// Counts a pointer that's being written, to a block that's in use.
pub fn Space.share(edit self, pointer: Pointer) {
  @refer(pointer)
  @added.push(pointer.address)
}

// Writes a block to a free address that keeps it, and retires any dead ones on the way.
pub fn Space.store(edit self, edit device: any Device, block: [u8]) -> Pointer {
  require block.size == block_size

  @store_with_checksum(edit device, block, blocks.checksum(block))
}

// The same, for a block whose checksum is already known.
pub fn Space.store_with_checksum(
  edit self,
  edit device: any Device,
  block: [u8],
  checksum: u32,
) -> Pointer {
  require block.size == block_size

  claim if succeeds {
    (old self).references(result.address) == 0 and @references(result.address) == 1
  }

  // This ends, since each pass retires a free block.
  loop {
    if @free_count == 0 and @health.dead.last() is some(last_dead) { fail OutOfRoom { last_dead } }
    address = @next_free()
    if blocks.write(edit device, address, block) {
      pointer = @allocate(checksum)
      prove pointer.address == address  // The pointer is to the block that was written.
      return pointer
    }

    @retire(address)
  }
}

// Writes a change's blocks. If it meets dead ones, there may not be the room that it was counting
// on. Its pointers and all releases are then taken back, and this returns none.
pub fn Space.attempt<D: Device, R>(
  edit self,
  edit device: D,
  write: fn(edit D, edit Space) -> R fails Problem | OutOfRoom,
) -> R? {
  known = @health.dead.size
  @added.clear()
  written = some(write(edit device, edit self)) catch OutOfRoom(shortage) {
    // If it has met no more dead blocks, starting again would end the same way.
    if @health.dead.size == known { fail Problem.damaged(shortage.last_dead) }
    none
  }

  if @health.dead.size == known { return written }
  @take_back()
  none
}

fn Space.take_back(edit self) {
  claim @health.dead == old @health.dead
  claim every address: u32 {
    @references(address) == (old self).references_if_taken_back(address) and @releases(address) == 0
  }

  @cancel_releases()
  added = @added.take()
  for position, address in added {
    invariant @health.dead == old @health.dead and every other: u32 {
      @references(other) == (old self).references(other)
        and @releases(other) == added[..position].count(each => each == other)
    }

    @release(address)
  }

  @settle()
}
