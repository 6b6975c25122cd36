// A device on which some blocks read as zeros, whatever is written to them.

import versionfs { Device, SimulatedDisk, Volume, block_size }

pub data DeadDisk {
  disk: SimulatedDisk,
  dead: Set<u32> = Set(),
  met: Set<u32> = Set(),  // Those that have lost a write since the mount, other than superblocks.
}

pub DeadDisk is Device {
  fn block_count(self) -> u32 { @disk.block_count() }

  fn read_block(edit self, address: u32, edit block: [u8]) {
    @disk.read_block(address, edit block)
    if @dead.has(address) { block.fill(0) }
  }

  fn write_block(edit self, address: u32, block: [u8]) {
    if address >= 2 and @dead.has(address) and block.any(byte => byte != 0) { @met.add(address) }
    @disk.write_block(address, block)
  }

  fn flush(edit self) { @disk.flush() }
}

// Mounts a copy of a disk, on which these blocks are dead too.
pub fn with_dead(device: DeadDisk, addresses: [u32]) -> Volume<DeadDisk> {
  Volume.mount(DeadDisk { disk: device.disk, dead: device.dead.union(Set.of(addresses)) })
}

// Returns the blocks that start with these bytes, whether or not they're still in use.
pub fn DeadDisk.holding(self, bytes: [u8]) -> List<u32> {
  addresses = List.filled_by(@block_count(), address => u32(address))
  addresses.filter(address => @disk.image.chunk(address, block_size).starts_with(bytes))
}
