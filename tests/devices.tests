// Fake devices, which each misbehave in one way.

import versionfs { Device, DeviceFault, SimulatedDisk, Volume, block_size }

// A device on which some blocks read as zeros, whatever is written to them.
pub data DeadDisk {
  disk: SimulatedDisk,
  dead: Set<u32> = Set(),
  met: Set<u32> = Set(),  // Those that have lost a write since the mount, other than superblocks.
}

pub DeadDisk is Device {
  fn block_count(self) -> u32 { @disk.block_count() }

  fn read_block(edit self, address: u32, edit block: [u8]) {
    @disk.read_block(address, edit block)
    if @dead.has(address) { block.fill(0) }
  }

  fn write_block(edit self, address: u32, block: [u8]) {
    if address >= 2 and @dead.has(address) and block.any(byte => byte != 0) { @met.add(address) }
    @disk.write_block(address, block)
  }

  fn flush(edit self) { @disk.flush() }
}

// Mounts a copy of a disk, on which just these blocks are dead.
pub fn with_dead(disk: SimulatedDisk, addresses: [u32]) -> Volume<DeadDisk> {
  Volume.mount(DeadDisk { disk, dead: Set.of(addresses) })
}

// Returns the blocks that start with these bytes, whether or not they're still in use.
pub fn DeadDisk.holding(self, bytes: [u8]) -> List<u32> {
  addresses = List.filled_by(@block_count(), address => u32(address))
  addresses.filter(address => @disk.image.chunk(address, block_size).starts_with(bytes))
}

// Mounts a copy of this disk, which has met none of its dead blocks yet.
pub fn DeadDisk.mounted_again(self) -> Volume<DeadDisk> { with_dead(@disk, @dead.keys()) }

// A device that fails one call, and then works again. A write that fails has still been done.
pub data FlakyDisk { disk: SimulatedDisk, calls_until_fault: Int }

fn FlakyDisk.count_call(edit self) {
  @calls_until_fault -= 1
  if @calls_until_fault == 0 { fail DeviceFault { reason: "a loose cable" } }
}

pub FlakyDisk is Device {
  fn block_count(self) -> u32 { @disk.block_count() }

  fn read_block(edit self, address: u32, edit block: [u8]) {
    @count_call()
    @disk.read_block(address, edit block)
  }

  fn write_block(edit self, address: u32, block: [u8]) {
    @disk.write_block(address, block)
    @count_call()
  }

  fn flush(edit self) {
    @count_call()
    @disk.flush()
  }
}

// A device that gives the wrong bytes for one read, though what it holds is sound.
pub data GarblingDisk { disk: SimulatedDisk, reads_until_garbled: Int }

pub GarblingDisk is Device {
  fn block_count(self) -> u32 { @disk.block_count() }

  fn read_block(edit self, address: u32, edit block: [u8]) {
    @disk.read_block(address, edit block)
    @reads_until_garbled -= 1
    if @reads_until_garbled == 0 { block[0] ^= 0xff }
  }

  fn write_block(edit self, address: u32, block: [u8]) { @disk.write_block(address, block) }

  fn flush(edit self) { @disk.flush() }
}

// A device on which a block becomes damaged after some number of reads.
pub data RottingDisk { disk: SimulatedDisk, address: u32, reads_until_damage: Int }

pub RottingDisk is Device {
  fn block_count(self) -> u32 { @disk.block_count() }

  fn read_block(edit self, address: u32, edit block: [u8]) {
    @disk.read_block(address, edit block)
    @reads_until_damage -= 1
    if @reads_until_damage == 0 { @disk.damage(@address) }
  }

  fn write_block(edit self, address: u32, block: [u8]) { @disk.write_block(address, block) }

  fn flush(edit self) { @disk.flush() }
}

// Returns a volume that has loaded its history, just before a block was damaged.
pub fn damaged_after_loading(disk: SimulatedDisk, address: u32) -> Volume<RottingDisk> {
  var calm = Volume.mount(copy disk)
  _ = calm.free_blocks()
  reads_until_damage = calm.device.reads - disk.reads

  var volume = Volume.mount(RottingDisk { disk, address, reads_until_damage })
  _ = volume.free_blocks()
  volume
}
