fn filled(byte: u8) -> List<u8> { List.filled(block_size, byte) }

fn block_at(edit disk: SimulatedDisk, address: u32) -> List<u8> {
  var block = filled(0)
  disk.read_block(address, edit block)
  block
}

test "a block reads back, and its neighbors are left alone" {
  var disk = SimulatedDisk.new(3)
  disk.write_block(1, filled(7))
  expect block_at(edit disk, 1) == filled(7)
  expect disk.image == filled(0) + filled(7) + filled(0)
  expect (disk.block_count(), disk.reads, disk.writes) == (3, 1, 1)
}

test "an image has to be whole blocks" {
  var disk = SimulatedDisk.from_image(filled(1) + filled(2)) else panic("it's two blocks")
  expect block_at(edit disk, 1) == filled(2)
  expect SimulatedDisk.from_image([1, 2, 3]) is none
}

test "damage changes one byte" {
  var disk = SimulatedDisk.new(2)
  disk.damage(1, 5)
  expect disk.image[block_size + 5] == 0xff and disk.image.count(byte => byte != 0) == 1
}

test "a power cut spares what was flushed, and keeps, loses or tears the rest" {
  var outcomes = Set<(u8, u8)>()
  for seed in 0..32 {
    var disk = SimulatedDisk.new(2)
    disk.cut_power_after(3, u64(seed))
    disk.write_block(0, filled(1))
    disk.flush()
    disk.write_block(1, filled(2))
    expect disk.flush() fails DeviceFault { .. }
    expect block_at(edit disk, 0) fails DeviceFault { .. }

    disk.restore_power()
    expect block_at(edit disk, 0) == filled(1)
    block = block_at(edit disk, 1)
    outcomes.add((block[0], block[block_size - 1]))
  }

  expect outcomes.keys().sorted() == [(0, 0), (2, 0), (2, 2)]
}
