test "a block that's referred to isn't handed out" {
  var space = Space.new(5)
  expect space.refer(3)
  expect [space.allocate(), space.allocate()] == [2, 4]
  expect space.free_count == 0
  expect space.refer(each(1, 5)) fails :damaged(_)
}

test "a shared block is free once its last release is settled" {
  var space = Space.new(3)
  address = space.allocate()
  expect not space.refer(address)
  expect not space.release(address)
  space.settle()

  expect space.release(address)
  expect (space.free_count, space.freeing_count) == (0, 1)
  space.settle()
  expect (space.free_count, space.freeing_count) == (1, 0)
  expect space.allocate() == address
}

test "a released block isn't reused, so the release can be canceled" {
  var space = Space.new(4)
  address = space.allocate()
  space.release(address)
  expect space.allocate() != address

  space.cancel_releases()
  space.settle()
  expect space.free_count == 0
  expect space.release(address)
}

test "a block that was written off starts afresh once it's freed" {
  var space = Space.new(3)
  address = space.allocate()
  space.write_off(address)
  space.release(address)
  expect space.is_written_off(address)
  space.settle()
  expect not space.is_written_off(space.allocate())
}
