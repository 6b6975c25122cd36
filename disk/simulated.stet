// A block device in memory, which counts its reads and writes, and can lose power or rot.

import random
import ./device { Device, DeviceFault, block_size }

pub type SimulatedDisk {
  pub readonly image: List<u8>,  // Every block, in order.
  pub readonly reads: Int = 0,
  pub readonly writes: Int = 0,
  power: Power = :on,
  unflushed: List<Overwritten> = [],  // This is only kept while a power cut is coming.
}

type Power = on | failing(PowerCut) | off
data PowerCut { steps_left: Size, seed: u64 }
data Overwritten { address: u32, before: List<u8> }

// Returns a disk full of zeros.
pub fn SimulatedDisk.new(block_count: u32) -> SimulatedDisk {
  SimulatedDisk { image: List.filled(Int(block_count) * block_size, u8(0)) }
}

// Returns a disk with another's `image`, or none if no number of blocks has that size.
pub fn SimulatedDisk.from_image(take image: List<u8>) -> SimulatedDisk? {
  if image.size % block_size != 0 or u32.of(image.size / block_size) is none { return none }
  SimulatedDisk { image }
}

// Lets `steps` more writes and flushes succeed, and cuts the power during the next. The seed
// decides whether each unflushed write from now on is then kept, lost or torn.
pub fn SimulatedDisk.cut_power_after(edit self, steps: Size, seed: u64 = 0) {
  @power = :failing(PowerCut { steps_left: steps, seed })
}

// Turns the disk back on, or calls off a power cut that hasn't come yet.
pub fn SimulatedDisk.restore_power(edit self) {
  @power = :on
  @unflushed.clear()
}

// Inverts one byte of a block. Doing it again puts the byte back.
pub fn SimulatedDisk.damage(edit self, address: u32, offset: Size = 0) {
  require offset < block_size, (Int(address) + 1) * block_size <= @image.size

  @image[Int(address) * block_size + offset] ^= 0xff
}

pub SimulatedDisk is Device {
  fn block_count(self) -> u32 { u32(@image.size / block_size) }

  fn read_block(edit self, address: u32, edit block: [u8]) {
    @check_power()
    block.copy_from(@image.chunk(address, block_size))
    @reads += 1
  }

  fn write_block(edit self, address: u32, block: [u8]) {
    @check_power()
    if @power is :failing(_) {
      @unflushed.push(Overwritten { address, before: @image.chunk(address, block_size) })
    }

    @image.chunk(address, block_size).copy_from(block)
    @writes += 1
    @count_down()
  }

  fn flush(edit self) {
    @check_power()
    @count_down()
    @unflushed.clear()
  }
}

fn SimulatedDisk.check_power(self) {
  if @power is :off { fail DeviceFault { reason: "the power is off" } }
}

fn SimulatedDisk.count_down(edit self) {
  :failing(cut) = @power else return
  if cut.steps_left > 0 { return @cut_power_after(cut.steps_left - 1, cut.seed) }

  var rng = random.new(cut.seed)
  while @unflushed.pop() is some(write) {
    kept = [0, rng.below(64), rng.below(block_size), block_size][rng.below(4)]
    @image.chunk(write.address, block_size)[kept..].copy_from(write.before[kept..])
  }

  @power = :off
  @check_power()
}
