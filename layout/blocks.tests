import ../disk/simulated { SimulatedDisk }

test "a damaged block is refused" (offset: u16) {
  var disk = SimulatedDisk.new(3)
  pointer = Pointer { address: 2, checksum: checksum(blank()) }
  expect read(edit disk, pointer) == blank()
  disk.damage(2, offset % block_size)
  expect read(edit disk, pointer) fails :damaged(2)
}

test "a pointer can't lead to a superblock or off the disk" {
  var disk = SimulatedDisk.new(3)
  pointer = Pointer { address: each(0, 1, 3), checksum: checksum(blank()) }
  expect read(edit disk, pointer) fails :damaged(_)
}
