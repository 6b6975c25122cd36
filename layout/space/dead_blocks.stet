// A block that doesn't keep what's written to it is dead. It's retired, by giving it a reference
// that's never released, so it isn't handed out again.

part of space

type Health {
  dead: List<u32> = [],     // In the order that they were met.
  alive: Set<u32> = Set(),  // The free blocks that `find_dead` has passed.
}

pub fn Space.dead(self) -> [u32] { @health.dead }

// The counts are as they were, except for those of dead blocks.
pub spec fn Space.has_only_retired_since(self, earlier: Space) -> Bool {
  every address: u32 {
    @health.dead.has(address)
      or (not earlier.health.dead.has(address)
        and @references(address) == earlier.references(address))
  }
}

// Stops handing out a block that's known to be dead. Nothing else marks one as dead.
pub fn Space.retire(edit self, address: u32) {
  require address >= first_address

  claim @references(address) > 0 and @has_only_retired_since(old self)

  if @usage[address].references == 0 {
    @usage[address].references = 1
    @free_count -= 1
  }

  @health.alive.swap_remove(address)
  @health.dead.push(address)
}

// Retires free blocks that are dead, until `count` are known not to be, or none are left to try.
pub fn Space.find_dead(edit self, edit device: any Device, count: Int) {
  claim @has_only_retired_since(old self)
  claim every address: u32 { @releases(address) == (old self).releases(address) }

  for position in reverse 0..@candidates.size {
    if @health.alive.size >= count { return }
    address = @candidates[position]
    if @usage[address].references > 0 or @health.alive.has(address) { continue }
    if blocks.is_dead(edit device, address) { @retire(address) } else { @health.alive.add(address) }
  }
}

// How many of the blocks that `settle` would free can't be dead. This reads them all.
pub fn Space.surely_freeing(self, edit device: any Device) -> Int {
  claim if fails problem { not problem.is_refusal() }

  @released.count(address => {
    @usage[address].releases == @usage[address].references
      and not blocks.is_blank(edit device, address)
  })
}
