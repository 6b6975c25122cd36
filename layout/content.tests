import random
import ../disk/simulated { SimulatedDisk }

type Rig { disk: SimulatedDisk, space: Space }

fn Rig.new(block_count: u32) -> Rig {
  Rig { disk: SimulatedDisk.new(block_count), space: Space.new(block_count) }
}

// Returns the content and how many blocks it took, which has to be what its draft said.
fn Rig.save(edit self, bytes: [u8], predecessor: Content = empty) -> (Content, Int) {
  planned = Draft.new(edit @disk, @space, bytes, predecessor)
  free_before = @space.free_count
  content = planned.write(edit @disk, edit @space)
  expect free_before - @space.free_count == planned.new_blocks()
  (content, planned.new_blocks())
}

fn Rig.read(edit self, content: Content) -> List<u8> { content.read(edit @disk, 0, content.size) }

fn Rig.remove(edit self, content: Content) {
  content.release(edit @disk, edit @space)
  @space.settle()
}

fn noise(size: Size) -> List<u8> {
  var rng = random.new(1)
  rng.bytes(size)
}

const full_index = fanout * block_size

test "a file can grow or shrink across any level, and either version can outlive the other" {
  sizes = [0, 1, block_size, block_size + 1, full_index, full_index + 1]
  bytes = noise(full_index + 1)
  var rig = Rig.new(1100)
  for first_size in sizes {
    for second_size in sizes {
      for keeps_first in [true, false] {
        (first, _) = rig.save(bytes[..first_size])
        (second, _) = rig.save(bytes[..second_size], first)
        (kept, removed) = if keeps_first { (first, second) } else { (second, first) }
        rig.remove(removed)

        var recounted = Space.new(1100)
        kept.refer(edit rig.disk, edit recounted)
        expect recounted.free_count == rig.space.free_count
        expect rig.read(kept) == bytes[..if keeps_first { first_size } else { second_size }]

        rig.remove(kept)
        expect rig.space.free_count == 1098
      }
    }
  }
}

test "a save takes only its changed blocks, and the index blocks above them" {
  var rig = Rig.new(600), bytes = noise(full_index + block_size)
  (first, first_cost) = rig.save(bytes)
  expect first_cost == 513 + 3
  expect rig.save(bytes, first) == (first, 0)
  expect rig.save(bytes[..full_index], first).1 == 0

  bytes[5000] ^= 1
  (second, second_cost) = rig.save(bytes, first)
  expect second_cost == 3
  expect rig.read(second) == bytes
}

test "any range reads back" (a: u16, b: u16) {
  var rig = Rig.new(20)
  bytes = noise(65535)
  (content, _) = rig.save(bytes)
  expect content.read(edit rig.disk, min(a, b), max(a, b)) == bytes[min(a, b)..max(a, b)]
}

test "a range that spans two index blocks reads only what leads to it" {
  var rig = Rig.new(600)
  bytes = noise(full_index + 9)
  (content, _) = rig.save(bytes)
  reads_before = rig.disk.reads
  expect content.read(edit rig.disk, full_index - 3, bytes.size) == bytes[full_index - 3..]
  expect rig.disk.reads - reads_before == 5
}

test "different blocks with the same checksum aren't shared" {
  var rig = Rig.new(4), twin = blocks.blank()
  twin[..9].copy_from([0x05, 0x49, 0xc7, 0xbc, 0x78, 0x65, 0x0b, 0x48, 0x01])  // Our polynomial.
  expect blocks.checksum(twin) == blocks.checksum(blocks.blank())

  (first, _) = rig.save(blocks.blank())
  (second, _) = rig.save(twin, first)
  expect rig.read(second) == twin
}

test "a block with a legacy checksum is shared, but not with different bytes that have it too" {
  var rig = Rig.new(4), twin = blocks.blank()
  twin[..5].copy_from([0xf1, 0x76, 0xec, 0x05, 0x01])  // This is CRC-32C's polynomial.
  checksum = blocks.legacy_checksum(blocks.blank())
  expect blocks.legacy_checksum(twin) == checksum

  root = rig.space.store_with_checksum(edit rig.disk, blocks.blank(), checksum)
  first = Content { size: block_size, root }
  expect rig.save(blocks.blank(), first) == (first, 0)

  (second, _) = rig.save(twin, first)
  expect rig.read(second) == twin and second.root.checksum == blocks.checksum(twin)
}

test "a save doesn't inherit its predecessor's damage" {
  var rig = Rig.new(10)
  bytes = noise(block_size + 1)
  (first, _) = rig.save(bytes)
  address: u32 = each(2, 3, 4)
  rig.disk.damage(address, each(0, block_size - 1))
  expect rig.read(first) fails :damaged(_)

  (second, _) = rig.save(bytes, first)
  expect rig.read(second) == bytes
}

test "an index block that was damaged when it was counted is never trusted again" {
  var rig = Rig.new(10)
  bytes = noise(2 * block_size)
  (first, _) = rig.save(bytes)
  rig.space = Space.new(10)
  rig.disk.damage(first.root.address)
  first.refer(edit rig.disk, edit rig.space)
  rig.disk.damage(first.root.address)

  (second, cost) = rig.save(bytes, first)
  rig.remove(first)
  expect cost == 3 and rig.space.free_count == 5
  expect rig.read(second) == bytes
}

test "a size that the disk can't hold is refused before memory is taken for it" {
  var rig = Rig.new(3)
  expect rig.read(Content { size: 1 << 44, root: nowhere }) fails :damaged(_)
}

test "contents are compared by their size and bytes, whichever blocks they're in" {
  var rig = Rig.new(1600), bytes = noise(each(1, block_size, block_size + 1, full_index + 1))
  (first, _) = rig.save(bytes)
  predecessor = each(empty, first)
  (twin, _) = rig.save(bytes, predecessor)
  expect twin.has_bytes_of(edit rig.disk, rig.space, first)

  match each(0, 1, 2) {
    0 => bytes[0] ^= 1
    1 => bytes[bytes.size - 1] ^= 1
    else => bytes.push(0)
  }

  (changed, _) = rig.save(bytes, predecessor)
  expect not changed.has_bytes_of(edit rig.disk, rig.space, first)
  expect not empty.has_bytes_of(edit rig.disk, rig.space, first)
}

test "damage to any block stops a content from being readable, or the same as another" {
  var rig = Rig.new(1100)
  bytes = noise(full_index + 1)
  (first, _) = rig.save(bytes)
  (second, _) = rig.save(bytes)
  address: u32 = each(2, 513, 514, 515, 516, 517)  // The indexes are 514, 516 and 517.
  expect first.check_readable(edit rig.disk) succeeds

  rig.disk.damage(address, block_size - 1)
  expect first.check_readable(edit rig.disk) fails Problem.damaged(address)
  expect not first.has_bytes_of(edit rig.disk, rig.space, second)
}

test "a content isn't counted, or the same as another, if an index at any level is written off" {
  var rig = Rig.new(1100)
  bytes = noise(full_index + 1)
  (first, _) = rig.save(bytes)
  (second, _) = rig.save(bytes)
  rig.space.write_off(each(514, 516, 517))
  expect first.check_counted(edit rig.disk, rig.space) fails :damaged(_)
  expect second.check_counted(edit rig.disk, rig.space) succeeds
  expect not first.has_bytes_of(edit rig.disk, rig.space, second)
}
