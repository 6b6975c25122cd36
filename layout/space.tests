import ../disk/simulated { SimulatedDisk }

fn at(address: u32) -> Pointer { Pointer { address, checksum: 0 } }

test "a block that's referred to isn't handed out" {
  var space = Space.new(5)
  expect space.refer(at(3))
  expect [space.allocate(0).address, space.allocate(0).address] == [2, 4]
  expect space.free_count == 0
  expect space.refer(at(each(1, 5))) fails :damaged(_)
}

test "a shared block is free once its last release is settled" {
  var space = Space.new(3)
  address = space.allocate(0).address
  expect not space.refer(at(address))
  expect not space.release(address)
  space.settle()

  expect space.release(address)
  expect (space.free_count, space.freeing_count) == (0, 1)
  space.settle()
  expect (space.free_count, space.freeing_count) == (1, 0)
  expect space.allocate(0).address == address
}

test "a released block isn't reused, so the release can be canceled" {
  var space = Space.new(4)
  address = space.allocate(0).address
  space.release(address)
  expect space.allocate(0).address != address

  space.cancel_releases()
  space.settle()
  expect space.free_count == 0
  expect space.release(address)
}

test "a block that was written off starts afresh once it's freed" {
  var space = Space.new(3)
  address = space.allocate(0).address
  space.write_off(address)
  space.release(address)
  expect space.is_written_off(address)
  space.settle()
  expect not space.is_written_off(space.allocate(0).address)
}

test "two pointers may only differ if the block has both of their checksums" {
  var disk = SimulatedDisk.new(3), space = Space.new(3)
  current = space.store(edit disk, blocks.blank())
  legacy = Pointer { ..current, checksum: blocks.legacy_checksum(blocks.blank()) }
  for pointer in [legacy, at(2)] { space.reconcile(edit disk, pointer) }
  expect not space.refer(legacy) and not space.refer(current)
  expect space.refer(at(2)) fails :damaged(2)

  // Once the block has been freed, that no longer holds.
  for _ in 0..3 { space.release(2) }
  space.settle()
  _ = space.allocate(0)
  expect space.refer(legacy) fails :damaged(2)
}
