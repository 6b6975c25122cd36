import random
import ../disk/simulated { SimulatedDisk }

test "a damaged block is refused" (offset: u16) {
  var disk = SimulatedDisk.new(3)
  pointer = Pointer { address: 2, checksum: checksum(blank()) }
  expect read(edit disk, pointer) == blank()
  disk.damage(2, offset % block_size)
  expect read(edit disk, pointer) fails :damaged(2)
}

test "a pointer can't lead to a superblock or off the disk" {
  var disk = SimulatedDisk.new(3)
  pointer = Pointer { address: each(0, 1, 3), checksum: checksum(blank()) }
  expect read(edit disk, pointer) fails :damaged(_)
}

// The crc package only proves its 64-bit code for one polynomial, and every processor has to agree.
test "the checksum is the same as when it's worked out a bit at a time" (seed: u64) {
  var rng = random.new(seed), register = ~u64(0)
  bytes = rng.bytes(block_size - each(0, 4))
  for byte in bytes {
    register ^= u64(byte)
    for _ in 0..8 {
      register = (register >> 1) ^ if (register & 1) == 1 { 0xa405_b2bc_5e63_a482 } else { 0 }
    }
  }

  expect checksum(bytes) == u32.wrap(splitmix.mix(register))
}
